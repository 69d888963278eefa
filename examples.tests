// Small worked examples, in which several rules meet. The owner gave their figures.

import ./builders {
  Spoke, actual_people, advance, hub, percent, region, route, run_year, scenario_of,
}
import ./populations { Projection }
import ./revisions { Revision, RouteRates }
import ./scenario { Scenario }

// Makes regions that are each a country with a threshold of 12. Region 0 has 1,000 people, who all
// leave for region 1.
fn exodus(regions: Size, return_rates: [Int] = []) -> Scenario {
  scenario_of(
    [region([1000])] + List.filled(regions - 1, region([0])),
    [route(0, 1, 100 * percent, return_rates)],
    List.filled(regions, 12),
  )
}

fn recorded_people(projection: Projection) -> List<Int> {
  projection.year().regions.map(accounts => accounts.recorded.closing)
}

test "babies are recorded where they're born, before their parents are" {
  var scenario = exodus(2)
  scenario.regions[1].birth_rates = [10 * percent]
  var projection = Projection.new(scenario)
  advance(edit projection, 2)

  host = projection.year().regions[1]
  expect host.actual.births == 100 and host.recorded.births == 100
  expect actual_people(projection) == [0, 1100] and recorded_people(projection) == [1000, 100]
}

test "a month takes deaths, then returns, and then moves" {
  var scenario = exodus(3, [50 * percent])
  scenario.regions[1].death_rates = [10 * percent]
  scenario.routes.push(route(1, 2, 20 * percent))
  var projection = Projection.new(scenario)
  advance(edit projection, 2)

  expect actual_people(projection) == [450, 360, 90]
  expect projection.year().regions.map(accounts => accounts.actual.deaths) == [0, 100, 0]
  expect projection.year().regions.map(accounts => accounts.recorded.deaths) == [100, 0, 0]
}

test "people who move on and come back begin a new stay, with no way back to their first home" {
  var scenario = exodus(3, [0, 0, 100 * percent])
  scenario.routes.push(route(1, 2, 100 * percent, [100 * percent]))
  var projection = Projection.new(scenario)
  advance(edit projection, 2)
  expect actual_people(projection) == [0, 0, 1000]

  projection.revise(Revision { move_rates: [RouteRates { route: 1, rates: [0] }] })
  for month in 3..=24 {
    projection.advance_month()
    expect actual_people(projection) == [0, 1000, 0]
    expect recorded_people(projection) == if month <= 13 { [1000, 0, 0] } else { [0, 1000, 0] }
  }
}

test "a country with no regions has no gap, but its threshold keeps newcomers listed" {
  var scenario = exodus(2)
  scenario.regions[1].country = 0
  scenario.countries[0].threshold = 3
  scenario.countries[1].threshold = 24
  var projection = Projection.new(scenario)
  for month in 1..=24 {
    projection.advance_month()
    expect recorded_people(projection) == if month <= 2 { [1000, 0] } else { [0, 1000] }
    expect projection.year().gaps.is_empty()
    expect projection.newcomers().sum(row => row.people) == if month <= 23 { 1000 } else { 0 }
  }
}

test "a rounded opening can differ from the last year's rounded closing" {
  routes = [1, 2].map(to => route(0, to, 4 * percent / 10))
  var projection =
    Projection.new(scenario_of(List.filled(3, region([10_000])), routes, [12, 12, 12]))
  projection.advance_month()
  projection.revise(Revision { move_rates: [0, 1].map(at => RouteRates { route: at, rates: [0] }) })
  advance(edit projection, 11)
  expect actual_people(projection) == [9920, 10_040, 10_040]

  first = projection.rounded_year(100).regions
  expect first.map(accounts => accounts.actual.closing) == [9900, 10_100, 10_000]
  expect first.map(accounts => accounts.recorded.closing) == [9900, 10_100, 10_000]

  projection.advance_month()
  second = projection.rounded_year(100).regions
  expect second.map(accounts => accounts.actual.opening) == [9900, 10_000, 10_000]
  expect second.map(accounts => accounts.recorded.opening) == [9900, 10_000, 10_000]
}

// Other lots would be as fair, but they'd change the figures that users have already published.
test "the lots fall one fixed way for a small region with four busy routes" {
  spokes = [3, 7, 11, 19].map(rate => {
    Spoke { move_rates: [rate * percent], return_rates: [30 * percent, 60 * percent] }
  })

  var projection = Projection.new(hub(region([50]), spokes, List.filled(5, 12)))
  accounts = run_year(edit projection)
  expect accounts.map(account => account.arrivals) == [74, 8, 19, 31, 52]
  expect accounts.map(account => account.departures) == [110, 5, 14, 20, 35]
  expect accounts.map(account => account.closing) == [14, 3, 5, 11, 17]
}
