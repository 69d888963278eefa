// Thin flows, each of which is owed much less than a person a month by any one age group.

import ./builders { Spoke, advance, hub, region, run_year }
import ./populations { Projection }
import ./revisions { RouteRates }
import ./scenario { Country, Region }

const single_years = 101

fn at_every_age(number: Int) -> List<Int> { List.filled(single_years, number) }

// Returns the same number for each of the first few years of age, and 0 for the rest.
fn up_to_age(years: Int, number: Int) -> List<Int> {
  List.filled_by(single_years, age => if age < years { number } else { 0 })
}

// Starts a hub in which each region is its own country.
fn start(center: Region, spokes: [Spoke] = [], months_apart: Int = 12) -> Projection {
  Projection.new(hub(center, spokes, [12] + spokes.map(_ => 3), months_apart))
}

test "a thin route has its moves every year" {
  var projection = start(region(at_every_age(5000)), [Spoke { move_rates: at_every_age(4000) }])
  for _ in 0..10 { expect 22 <= run_year(edit projection)[1].arrivals <= 27 }
}

test "a small region has its deaths every year" {
  town = Region { ..region(up_to_age(60, 200)), death_rates: at_every_age(100_000) }
  var projection = start(town)
  for _ in 0..10 { expect 12 <= run_year(edit projection)[0].deaths <= 17 }
}

test "a small region has its births every year" {
  town = Region { ..region(up_to_age(60, 200)), birth_rates: at_every_age(100_000) }
  var projection = start(town)
  for _ in 0..10 { expect 12 <= run_year(edit projection)[0].births <= 17 }
}

test "a few people don't escape death by passing through the age groups" {
  var village = Region { ..region(at_every_age(0)), death_rates: at_every_age(2_000_000) }
  village.people[20] = 20
  var projection = start(village)
  for _ in 0..49 { _ = run_year(edit projection) }
  expect 3 <= run_year(edit projection)[0].closing <= 9
}

test "a few people don't escape returning by passing through the months of a stay" {
  spoke = Spoke { move_rates: [rate_scale, 0], return_rates: List.filled(36, rate_scale / 50) }
  var projection = start(region([20, 0]), [spoke], months_apart: 1)
  advance(edit projection, 37)
  expect 8 <= projection.year().regions[0].actual.closing <= 13
}

test "a few deaths a year are spread over the age groups" {
  town = Region { ..region(up_to_age(100, 1000)), death_rates: at_every_age(10_000) }
  var projection = start(town)
  for _ in 0..10 { expect 9 <= run_year(edit projection)[0].deaths <= 15 }
  expect projection.populations()[10..100].all(row => row.actual >= 996)
}

test "thin routes out of one region each have their own moves every year" {
  spokes = [1000, 2000, 4000, 40_000].map(rate => Spoke { move_rates: at_every_age(rate) })
  var projection = start(region(at_every_age(5000)), spokes)
  for _ in 0..5 {
    moves = run_year(edit projection).map(account => account.arrivals)
    expect 4 <= moves[1] <= 9 and 10 <= moves[2] <= 15
    expect 22 <= moves[3] <= 27 and 239 <= moves[4] <= 245
  }
}

test "routes with the same thin rate don't all take someone at once" {
  // Each route is due 0.24 moves a year, which makes 4.8 in all.
  spokes = List.filled(20, Spoke { move_rates: at_every_age(200) })
  var projection = start(region(at_every_age(1000)), spokes)
  for _ in 0..10 { expect 2 <= run_year(edit projection)[0].departures <= 7 }
  expect projection.populations()[10..100].all(row => row.actual >= 996)
}

// Starts 505 people in a region that has 200 routes to one other country, all at the same rate.
fn start_small_region(ages: Size, rate: Int) -> Projection {
  spokes = List.filled(200, Spoke { move_rates: List.filled(ages, rate) })
  Projection.new(hub(region(List.filled(ages, 505 / ages)), spokes, [12, 3]))
}

test "a small region with many routes loses its people steadily" {
  set_time_limit(120s)
  var projection = start_small_region(each(single_years, 1), 50_000), people: List<Int> = [505]
  for month in 1..=180 {
    projection.advance_month()
    people.push(projection.year().regions[0].actual.closing)
    expect people[month - 1] - people[month] <= 15
  }

  expect 52 <= people[0] - people[12] <= 62
  expect 87 <= people[166] <= 104
}

test "its routes each follow their rates, and so do all of them together" {
  rate = 478_000
  var projection = start_small_region(single_years, rate), people = 505, due = 0
  for _ in 0..18 {
    due += people * rate
    projection.advance_month()
    closings = projection.year().regions.map(accounts => accounts.actual.closing)
    people = closings[0]
    expect closings[1..].all(arrived => (arrived * rate_scale - due).abs() <= 3 * rate_scale)
    expect ((505 - people) * rate_scale - 200 * due).abs() <= 5 * rate_scale
  }

  expect 74 <= people <= 91
}

// Runs equal routes out of a large region, and closes each once it has taken someone. Returns the
// furthest that a route was from what's due, and the same for all of them together.
fn close_routes_once_taken(count: Size, rate: Int) -> (Int, Int) {
  var people = 1_000_000, owed = List.filled(count, 0), worst = (0, 0)
  spokes = List.filled(count, Spoke { move_rates: [rate] })
  var projection = Projection.new(hub(region([people]), spokes, [12] + List.filled(count, 3)))
  var open = List.filled_by(count, route => route)
  while not open.is_empty() {
    projection.advance_month()
    rows = projection.populations()
    for route in open {
      arrived = rows[route + 1].actual
      owed[route] += people * rate - arrived * rate_scale
      worst.0 = max(worst.0, owed[route].abs())
      if arrived > 0 {
        projection.revise(Revision { move_rates: [RouteRates { route, rates: [0] }] })
      }
    }

    worst.1 = max(worst.1, owed.sum().abs())
    open.retain(route => rows[route + 1].actual == 0)
    people = rows[0].actual
  }

  worst
}

// With enough routes, the last reach their bounds together. This is the limit that README.md gives.
test "both bounds hold if revisions close 50 routes as they're taken, and each route's with 200" {
  rate = each(10, 100, 300, 700)
  (few, many) = (close_routes_once_taken(50, rate), close_routes_once_taken(200, rate))
  expect few.0 <= 3 * rate_scale and few.1 <= 5 * rate_scale
  expect many.0 <= 3 * rate_scale and many.1 <= 12 * rate_scale
}
