// Follows one party of travelers along a route that a test chooses, through the public functions.

import ./populations { Projection, rate_scale }
import ./scenario { Country, Region, Route, Scenario }

pub const party = 10

// Marks the month in which the party dies.
pub const dies = -1

pub data Leg { region: Int, months: Int }

pub fn stay(region: Int, months: Int) -> Leg { Leg { region, months } }

// Runs a party that lives in region 0 to the end of its legs. `countries` has each region's
// country.
//
// Each month of the journey is an age group, with a rate of 100% for what the party does then.
pub fn journey(thresholds: [Int], countries: [Int], legs: [Leg]) -> Projection {
  places = legs.flat_map(leg => List.filled(leg.months, leg.region))
  zeros = places.map(_ => 0)
  var regions = countries.map(country => {
    Region { country, people: zeros, birth_rates: zeros, death_rates: zeros }
  })

  regions[0].people[0] = party

  var routes = Map<(Int, Int), Route>(), from = 0
  for month, to in places {
    if to == dies {
      regions[from].death_rates[month] = rate_scale
    } else if to != from {
      edit route = routes.get_or_insert((from, to), Route { from, to, move_rates: zeros })
      route.move_rates[month] = rate_scale
      from = to
    }
  }

  var projection = Projection.new(Scenario {
    age_groups: List.filled_by(places.size, month => Int(month)),
    countries: thresholds.map(threshold => Country { threshold }),
    regions,
    routes: routes.values(),
  })

  for _ in places { projection.advance_month() }
  projection
}
