// Thin flows, each of which is owed much less than a person a month by any one age group.

import ./books { Account }
import ./populations { Projection }
import ./revisions { RouteRates }
import ./scenario { Country, Region }

const single_years = 101

fn at_every_age(number: Int) -> List<Int> { List.filled(single_years, number) }

// Returns a region with the same number of people in each of its first few years of age.
fn region(people: Int = 0, years: Int = single_years) -> Region {
  Region {
    country: 0,
    people: List.filled_by(single_years, age => if age < years { people } else { 0 }),
    birth_rates: at_every_age(0),
    death_rates: at_every_age(0),
  }
}

// Starts a projection in which each region is its own country.
fn start(take regions: List<Region>, routes: [Route] = [], months_apart: Int = 12) -> Projection {
  for at, edit each in regions { each.country = at }
  Projection.new(Scenario {
    age_groups: List.filled_by(regions[0].people.size, at => at * months_apart),
    countries: regions.map(each => Country { threshold: if each.country == 0 { 12 } else { 3 } }),
    regions,
    routes,
  })
}

// Runs a year, and returns each region's actual account.
fn run_year(edit projection: Projection) -> List<Account> {
  for _ in 0..12 { projection.advance_month() }
  projection.year().regions.map(accounts => accounts.actual)
}

test "a thin route has its moves every year" {
  route = Route { from: 0, to: 1, move_rates: at_every_age(4000) }
  var projection = start([region(5000), region()], [route])
  for _ in 0..10 { expect 22 <= run_year(edit projection)[1].arrivals <= 27 }
}

test "a small region has its deaths every year" {
  var projection = start([Region { ..region(200, 60), death_rates: at_every_age(100_000) }])
  for _ in 0..10 { expect 12 <= run_year(edit projection)[0].deaths <= 17 }
}

test "a small region has its births every year" {
  var projection = start([Region { ..region(200, 60), birth_rates: at_every_age(100_000) }])
  for _ in 0..10 { expect 12 <= run_year(edit projection)[0].births <= 17 }
}

test "a few people don't escape death by passing through the age groups" {
  var village = Region { ..region(), death_rates: at_every_age(2_000_000) }
  village.people[20] = 20
  var projection = start([village])
  for _ in 0..49 { _ = run_year(edit projection) }
  expect 3 <= run_year(edit projection)[0].closing <= 9
}

test "a few people don't escape returning by passing through the months of a stay" {
  empty = Region { country: 0, people: [0, 0], birth_rates: [0, 0], death_rates: [0, 0] }
  return_rates = List.filled(36, rate_scale / 50)
  route = Route { from: 0, to: 1, move_rates: [rate_scale, 0], return_rates }
  var projection = start([Region { ..empty, people: [20, 0] }, empty], [route], months_apart: 1)
  for _ in 0..37 { projection.advance_month() }
  expect 8 <= projection.year().regions[0].actual.closing <= 13
}

test "a few deaths a year are spread over the age groups" {
  var projection = start([Region { ..region(1000, 100), death_rates: at_every_age(10_000) }])
  for _ in 0..10 { expect 9 <= run_year(edit projection)[0].deaths <= 15 }
  expect projection.populations()[10..100].all(row => row.actual >= 996)
}

test "thin routes out of one region each have their own moves every year" {
  var regions: List<Region> = [region(5000)], routes = List<Route>()
  for rate in [1000, 2000, 4000, 40_000] {
    routes.push(Route { from: 0, to: regions.size, move_rates: at_every_age(rate) })
    regions.push(region())
  }

  var projection = start(regions, routes)
  for _ in 0..5 {
    moves = run_year(edit projection).map(account => account.arrivals)
    expect 4 <= moves[1] <= 9 and 10 <= moves[2] <= 15
    expect 22 <= moves[3] <= 27 and 239 <= moves[4] <= 245
  }
}

test "routes with the same thin rate don't all take someone at once" {
  var regions: List<Region> = [region(1000)], routes = List<Route>()
  for to in 1..=20 {
    routes.push(Route { from: 0, to, move_rates: at_every_age(200) })
    regions.push(region())
  }

  // Each route is due 0.24 moves a year, which makes 4.8 in all.
  var projection = start(regions, routes)
  for _ in 0..10 { expect 2 <= run_year(edit projection)[0].departures <= 7 }
  expect projection.populations()[10..100].all(row => row.actual >= 996)
}

// Starts 505 people in a region that has 200 routes to one other country, all at the same rate.
fn start_small_region(ages: Size, rate: Int) -> Projection {
  zeros = List.filled(ages, 0)
  abroad = Region { country: 1, people: zeros, birth_rates: zeros, death_rates: zeros }
  home = Region { ..abroad, country: 0, people: List.filled(ages, 505 / ages) }
  move_rates = List.filled(ages, rate)
  Projection.new(Scenario {
    age_groups: List.filled_by(ages, at => at * 12),
    countries: [Country { threshold: 12 }, Country { threshold: 3 }],
    regions: [home] + List.filled(200, abroad),
    routes: List.filled_by(200, at => Route { from: 0, to: at + 1, move_rates }),
  })
}

test "a small region with many routes loses its people steadily" {
  set_time_limit(120s)
  var projection = start_small_region(each(single_years, 1), 50_000), people: List<Int> = [505]
  for month in 1..=180 {
    projection.advance_month()
    people.push(projection.year().regions[0].actual.closing)
    expect people[month - 1] - people[month] <= 15
  }

  expect 52 <= people[0] - people[12] <= 62
  expect 87 <= people[166] <= 104
}

test "its routes each follow their rates, and so do all of them together" {
  rate = 478_000
  var projection = start_small_region(single_years, rate), people = 505, due = 0
  for _ in 0..18 {
    due += people * rate
    projection.advance_month()
    closings = projection.year().regions.map(accounts => accounts.actual.closing)
    people = closings[0]
    expect closings[1..].all(arrived => (arrived * rate_scale - due).abs() <= 3 * rate_scale)
    expect ((505 - people) * rate_scale - 200 * due).abs() <= 5 * rate_scale
  }

  expect 74 <= people <= 91
}

// Runs equal routes out of a large region, and closes each once it has taken someone. Returns the
// furthest that a route was from what's due, and the same for all of them together.
fn close_routes_once_taken(count: Size, rate: Int) -> (Int, Int) {
  empty = Region { country: 0, people: [0], birth_rates: [0], death_rates: [0] }
  routes = List.filled_by(count, at => Route { from: 0, to: at + 1, move_rates: [rate] })
  var people = 1_000_000, owed = List.filled(count, 0), worst = (0, 0)
  var projection = start([Region { ..empty, people: [people] }] + List.filled(count, empty), routes)
  var open = List.filled_by(count, route => route)
  while not open.is_empty() {
    projection.advance_month()
    rows = projection.populations()
    for route in open {
      arrived = rows[route + 1].actual
      owed[route] += people * rate - arrived * rate_scale
      worst.0 = max(worst.0, owed[route].abs())
      if arrived > 0 {
        projection.revise(Revision { move_rates: [RouteRates { route, rates: [0] }] })
      }
    }

    worst.1 = max(worst.1, owed.sum().abs())
    open.retain(route => rows[route + 1].actual == 0)
    people = rows[0].actual
  }

  worst
}

// With enough routes, the last reach their bounds together. This is the limit that README.md gives.
test "both bounds hold if revisions close 50 routes as they're taken, and each route's with 200" {
  rate = each(10, 100, 300, 700)
  (few, many) = (close_routes_once_taken(50, rate), close_routes_once_taken(200, rate))
  expect few.0 <= 3 * rate_scale and few.1 <= 5 * rate_scale
  expect many.0 <= 3 * rate_scale and many.1 <= 12 * rate_scale
}
