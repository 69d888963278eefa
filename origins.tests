// Rates don't depend on where people came from or how long they've stayed, so nor may their fates.

import ./populations { Projection, Year }
import ./revisions { CountryThreshold, Revision }
import ./scenario { Country, Region, Route, Scenario }

// Returns empty regions that are each a country, with a threshold of 12.
fn countries(count: Size, take age_groups: List<Int> = [0]) -> Scenario {
  zeros = age_groups.map(_ => 0)
  Scenario {
    age_groups,
    countries: List.filled(count, Country { threshold: 12 }),
    regions: List.filled_by(count, country => {
      Region { country, people: zeros, birth_rates: zeros, death_rates: zeros }
    }),
  }
}

fn add_route(edit scenario: Scenario, from: Int, to: Int, rate: Int) {
  scenario.routes.push(Route { from, to, move_rates: scenario.age_groups.map(_ => rate) })
}

fn fifty_years(scenario: Scenario, revision: Revision = Revision {}) -> List<Year> {
  var projection = Projection.new(scenario), years = List<Year>()
  projection.revise(revision)
  for month in 1..=600 {
    projection.advance_month()
    if month % 12 == 0 { years.push(projection.year()) }
  }

  years
}

test "a small country's migrants move on wherever it's listed, by however many routes" {
  set_time_limit(120s)
  (small, routes) = (each(0, 1, 2), each(25, 5, 1))
  var scenario = countries(29)
  scenario.countries[3].threshold = 3
  for origin in 0..3 {
    scenario.regions[origin].people = [if origin == small { 100_000 } else { 50_000_000 }]
    add_route(edit scenario, origin, 3, if origin == small { 50_000 } else { 500_000 })
  }

  for to in 4..4 + routes { add_route(edit scenario, 3, to, 25_000_000 / routes) }

  gaps = fifty_years(scenario)
    .flat_map(year => year.gaps)
    .filter(gap => gap.from == small and gap.to == 3)
  expect 496 <= gaps.sum(gap => gap.arrivals.moved_on) <= 636
  expect 2122 <= gaps.sum(gap => gap.departures.counted) <= 2272
}

test "people on long stays move on, whatever an unconnected country's threshold is" {
  set_time_limit(120s)
  var scenario = countries(28)
  scenario.regions[0].people = [10_000_000]
  scenario.regions[1].people = [1_000_000]
  scenario.countries[1].threshold = 24
  add_route(edit scenario, 0, 1, 100)
  for to in 2..=26 { add_route(edit scenario, 1, to, 1_000_000) }

  revision = Revision { thresholds: [CountryThreshold { country: 27, threshold: 60 }] }
  (plain, revised) = (fifty_years(scenario), fifty_years(scenario, revision))
  arrivals = plain.map(year => year.regions[1].recorded.arrivals)
  expect 38 <= arrivals[..10].sum() <= 70
  expect 282 <= arrivals.sum() <= 362
  expect revised.map(year => year.regions[1].recorded.arrivals) == arrivals
  expect revised.flat_map(year => year.regions.map(region => region.actual))
    == plain.flat_map(year => year.regions.map(region => region.actual))
}
