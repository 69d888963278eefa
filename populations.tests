// The basic calls, on scenarios that are small enough to work out by hand.

import ./books { Account }
import ./builders { actual_people, advance, percent, region, route, scenario_of }
import ./scenario { Region, Route }

test "people pass through the age groups, and stay in the last" {
  var projection = Projection.new(scenario_of([region([120, 0, 7])]))

  advance(edit projection, 1)
  expect actual_people(projection) == [110, 10, 7]
  advance(edit projection, 12)
  expect actual_people(projection) == [0, 110, 17]
  advance(edit projection, 100)
  expect actual_people(projection) == [0, 0, 127]
}

test "births and deaths come from the people who began the month" {
  town = Region {
    country: 0,
    people: [0, 1000],
    birth_rates: [0, 10 * percent],
    death_rates: [100 * percent, 50 * percent],
  }

  var projection = Projection.new(scenario_of([town]))
  advance(edit projection, 1)
  expect actual_people(projection) == [100, 500]
  advance(edit projection, 1)
  expect actual_people(projection) == [50, 250]
  expect projection.year().regions[0].actual
    == Account { opening: 1000, births: 150, deaths: 850, closing: 300 }
}

test "a year opens with what the last one closed with" {
  town = Region { ..region([1000]), death_rates: [1 * percent] }
  var projection = Projection.new(scenario_of([town]))
  expect projection.year() is Year { number: 1, months: 0, .. }

  advance(edit projection, 12)
  expect projection.year() is Year { number: 1, months: 12, .. }
  expect projection.year().regions[0].actual == Account { opening: 1000, deaths: 114, closing: 886 }

  advance(edit projection, 1)
  expect projection.year() is Year { number: 2, months: 1, .. }
  expect projection.year().regions[0].actual == Account { opening: 886, deaths: 8, closing: 878 }
}

test "a population that outgrows the counts is refused, and left as it was" {
  town = Region { ..region([max_people]), birth_rates: [100 * percent] }
  var projection = Projection.new(scenario_of([town]))
  advance(edit projection, 1)
  year = projection.year()
  expect projection.advance_month() fails :too_many_people
  expect projection.year() == year and actual_people(projection) == [2 * max_people]
}

// Starts regions that have one age group, and no births or deaths.
fn start(people: [Int], routes: [Route]) -> Projection {
  Projection.new(scenario_of(people.map(each => region([each])), routes))
}

test "each route takes its share of the region" {
  var projection = start([1000, 0, 0], [route(0, 1, 10 * percent), route(0, 2, 30 * percent)])
  advance(edit projection, 1)
  expect actual_people(projection) == [600, 100, 300]
  expect projection.year().regions.map(accounts => accounts.actual) == [
    Account { opening: 1000, departures: 400, closing: 600 },
    Account { arrivals: 100, closing: 100 },
    Account { arrivals: 300, closing: 300 },
  ]
}

test "one person isn't sent along two routes that would each round up" {
  var projection = start([1, 0, 0], [route(0, 1, 50 * percent), route(0, 2, 50 * percent)])
  advance(edit projection, 1)
  expect actual_people(projection) == [0, 1, 0]
}

test "nobody moves twice in a month" {
  var projection = start([5, 0, 0], [route(0, 1, 100 * percent), route(1, 2, 100 * percent)])
  advance(edit projection, 1)
  expect actual_people(projection) == [0, 5, 0]
}

test "a route that takes less than a person a month still takes its share" {
  var projection = start([1000, 0], [route(0, 1, percent / 100)])
  advance(edit projection, 100)
  expect actual_people(projection) == [990, 10]
}

test "people go back at the rate for the length of their stay" {
  var projection = start([1000, 0], [route(0, 1, 10 * percent, [0, 50 * percent])])
  advance(edit projection, 2)
  expect projection.newcomers() == [
    Newcomers { region: 1, origin: 0, months_since_arrival: 1, people: 90 },
    Newcomers { region: 1, origin: 0, months_since_arrival: 2, people: 100 },
  ]

  advance(edit projection, 1)
  expect actual_people(projection) == [810 - 81 + 50, 190 + 81 - 50]
}

test "people go back to their own origin" {
  back = 100 * percent
  var projection = start([3, 5, 0], [route(0, 2, back, [back]), route(1, 2, back, [back])])
  advance(edit projection, 2)
  expect actual_people(projection) == [3, 5, 0]
}

test "going back isn't a trip that has a return of its own" {
  routes = [route(0, 1, 10 * percent, [100 * percent]), route(1, 0, 0, [100 * percent])]
  var projection = start([100, 0], routes)
  advance(edit projection, 3)
  expect actual_people(projection) == [91, 9]
}

test "the largest population can move every month of a year" {
  var projection = start([max_people, 0], [route(0, 1, 100 * percent), route(1, 0, 100 * percent)])
  advance(edit projection, 12)
  flow = 6 * max_people
  expect projection.year().regions[1].recorded == Account { arrivals: flow, departures: flow }
}

test "a scenario with no regions runs, and has nothing to report" {
  var projection = Projection.new(Scenario { age_groups: [0], countries: [], regions: [] })
  advance(edit projection, 13)
  expect projection.populations().is_empty() and projection.newcomers().is_empty()
  expect projection.year() == Year { number: 2, months: 1, regions: [], gaps: [] }
}

test "routes whose rates add up to 100% leave nobody behind" {
  people = each(1, 2, 7, 1000)
  third = rate_scale / 3
  routes = [route(0, 1, 0), route(0, 2, third), route(0, 3, third), route(0, 4, third + 1)]
  var projection = start([people, 0, 0, 0, 0], routes)
  advance(edit projection, 1)
  expect actual_people(projection)[..2] == [0, 0]
  expect actual_people(projection)[2..].all(arrived => people / 3 <= arrived <= people / 3 + 1)
}

test "people who keep moving inside a country don't make each year slower than the last" {
  var projection = start([1_000_000, 0], [route(0, 1, 20 * percent), route(1, 0, 20 * percent)])
  advance(edit projection, 120)

  // Each region has its settled people, and newcomers of 1 to 11 months.
  expect projection.state.groups.size == 24
}
