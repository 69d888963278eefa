// Helpers that build a test's scenario, and run it.

import ./books { Account }
import ./populations { Projection, rate_scale }
import ./scenario { Country, Region, Route, Scenario }

pub const percent = rate_scale / 100

// Returns a region in which nobody is born or dies. `people` is by age group.
pub fn region(people: [Int], country: Int = 0) -> Region {
  Region { country, people, birth_rates: people.map(_ => 0), death_rates: people.map(_ => 0) }
}

// Returns a route for a scenario that has one age group.
pub fn route(from: Int, to: Int, rate: Int, return_rates: [Int] = []) -> Route {
  Route { from, to, move_rates: [rate], return_rates }
}

// Makes a country for each threshold, and puts a region in each, in order. Any further regions go
// in the last. The age groups begin `months_apart`.
pub fn scenario_of(
  take regions: List<Region>,
  routes: [Route] = [],
  thresholds: [Int] = [0],
  months_apart: Int = 12,
) -> Scenario {
  for at, edit each in regions { each.country = min(at, thresholds.size - 1) }
  Scenario {
    age_groups: List.filled_by(regions[0].people.size, at => at * months_apart),
    countries: thresholds.map(threshold => Country { threshold }),
    regions,
    routes,
  }
}

// The rates of a route out of a hub.
pub data Spoke { move_rates: List<Int>, return_rates: List<Int> = [] }

// Makes `center` region 0, and leads each spoke to an empty region that has the same birth and
// death rates. The countries and ages are as in `scenario_of`.
pub fn hub(
  center: Region,
  spokes: [Spoke],
  thresholds: [Int] = [0],
  months_apart: Int = 12,
) -> Scenario {
  empty = Region { ..center, people: center.people.map(_ => 0) }
  routes = List.filled_by(spokes.size, at => {
    Spoke { move_rates, return_rates } = spokes[at]
    Route { from: 0, to: at + 1, move_rates, return_rates }
  })

  scenario_of([center] + List.filled(spokes.size, empty), routes, thresholds, months_apart)
}

pub fn advance(edit projection: Projection, months: Int) {
  for _ in 0..months { projection.advance_month() }
}

// Runs twelve months, and returns each region's actual account.
pub fn run_year(edit projection: Projection) -> List<Account> {
  advance(edit projection, 12)
  projection.year().regions.map(accounts => accounts.actual)
}

// This is by region, and then by age group.
pub fn actual_people(projection: Projection) -> List<Int> {
  projection.populations().map(row => row.actual)
}
