// Routes that draw on the same people. Each has to keep within 3 people of what's due, and all of a
// region's within 5 together.

import ./audit { expect_rates_followed, expect_schedule_followed }
import ./builders { Spoke, advance, hub, percent, region, route, scenario_of }
import ./populations { Projection, rate_scale }
import ./random_scenarios { busy_hub, competing, many_routes }
import ./revisions { Revision, RouteRates }
import ./scenario { Region, Route, max_people }
import ./schedules { closures, random_schedule }

test "the bounds hold where routes compete for half of a region every month" (seed: u32) {
  set_time_limit(120s)
  crowd = [10, 1000, 3 * rate_scale][seed % 3]
  expect_rates_followed(competing(seed, crowd, 50 * percent), 15)
}

test "the bounds hold where routes compete for nearly all of a region, or all" (seed: u32) {
  set_time_limit(120s)
  crowd = [10, 1000, 3 * rate_scale, max_people / 500][seed % 4]
  leaving = [90 * percent, rate_scale - percent / 10, rate_scale][seed % 3]
  expect_rates_followed(competing(seed, crowd, leaving), 15)
}

test "the bounds hold where a dozen routes compete for years" (seed: u32) {
  set_time_limit(120s)
  crowd = [10, 1000, 3 * rate_scale][seed % 3]
  staying = [50 * percent, 40 * percent, 10 * percent, percent, percent / 100, 1, 0][seed % 7]
  expect_rates_followed(busy_hub(seed, crowd, rate_scale - staying), 60)
}

test "the bounds hold across revisions of routes that compete" (seed: u32) {
  set_time_limit(120s)
  crowd = [10, 1000, 3 * rate_scale][seed % 3]
  leaving = [50 * percent, 90 * percent, rate_scale - 1, rate_scale][seed % 4]
  scenario = competing(seed, crowd, leaving)
  expect_schedule_followed(scenario, random_schedule(seed, scenario, 15))
}

test "the bounds hold across years of revisions of a dozen routes" (seed: u32) {
  set_time_limit(120s)
  crowd = [10, 1000, 3 * rate_scale][seed % 3]
  staying = [50 * percent, 10 * percent, percent, 1, 0][seed % 5]
  scenario = busy_hub(seed, crowd, rate_scale - staying)
  expect_schedule_followed(scenario, random_schedule(seed, scenario, 60))
}

test "the bounds hold for a small region with many routes, as those open and close" (seed: u32) {
  set_time_limit(120s)
  scenario = many_routes(seed)
  expect_schedule_followed(scenario, closures(seed, scenario, 36))
}

test "the bounds hold for a small region whose many routes trade their rates" (seed: u32) {
  set_time_limit(120s)
  scenario = many_routes(seed)
  expect_schedule_followed(scenario, random_schedule(seed, scenario, 26))
}

// With 2 people a month, the first two routes sometimes take both, and the third has to catch up.
test "a route that loses the last people of a group to others makes it up later" {
  ages = 200
  spokes = [25, 25, each(49, 50)].map(rate => Spoke {
    move_rates: List.filled_by(ages + 1, age => if age == ages - 1 { rate * percent } else { 0 }),
  })

  center = region(List.filled(ages + 1, each(1, 2)))
  expect_rates_followed(hub(center, spokes, months_apart: 1), ages)
}

// Each age group is one person, whom the first route nearly always takes before the second looks.
test "a thin route gets its share of what a busy one leaves" {
  ages = 400
  people = List.filled_by(ages, age => Int(age < 100))
  busy = Spoke { move_rates: List.filled(ages, 99 * percent), return_rates: [100 * percent] }
  thin = Spoke { move_rates: List.filled(ages, percent / 20) }
  expect_rates_followed(hub(region(people), [busy, thin], months_apart: 1), 300)
}

// Sixths can't be written exactly, so these rates add up to just under 100%.
test "the last of several equal routes gets its share of a large region" {
  rate = each(rate_scale, rate_scale - percent / 100) / 6
  var routes = List<Route>()
  for from in 0..7 {
    for step in 1..7 { routes.push(route(from, (from + step) % 7, rate)) }
  }

  regions = List.filled_by(7, at => region([1_000_000 * (at + 1)]))
  expect_rates_followed(scenario_of(regions, routes), 120)
}

test "200 routes that take half of a region between them each get their share" {
  set_time_limit(120s)
  turnover = List.filled(2, percent / 2)
  center = Region { ..region([30, 30]), birth_rates: turnover, death_rates: turnover }
  spoke = Spoke {
    move_rates: List.filled(2, 50 * percent / 200),
    return_rates: [50 * percent, 100 * percent],
  }

  expect_rates_followed(hub(center, List.filled(200, spoke), months_apart: 1), 600)
}

test "busy routes with the same rate don't all take someone at once" {
  spokes = List.filled(20, Spoke { move_rates: [3 * percent] })
  var projection = Projection.new(hub(region([50]), spokes))
  advance(edit projection, 1)
  expect 27 <= projection.year().regions[0].actual.departures <= 33
}

// Starts 505 people in a region that has 200 routes to one other country, all at the same rate.
fn start_small_region(ages: Size, rate: Int) -> Projection {
  spokes = List.filled(200, Spoke { move_rates: List.filled(ages, rate) })
  Projection.new(hub(region(List.filled(ages, 505 / ages)), spokes, [12, 3]))
}

test "a small region with many routes loses its people steadily" {
  set_time_limit(120s)
  var projection = start_small_region(each(101, 1), 50_000), people: List<Int> = [505]
  for month in 1..=180 {
    projection.advance_month()
    people.push(projection.year().regions[0].actual.closing)
    expect people[month - 1] - people[month] <= 15
  }

  expect 52 <= people[0] - people[12] <= 62
  expect 87 <= people[166] <= 104
}

test "a small region's many routes follow their rates, both singly and together" {
  rate = 478_000
  var projection = start_small_region(101, rate), people = 505, due = 0
  for _ in 0..18 {
    due += people * rate
    projection.advance_month()
    closings = projection.year().regions.map(accounts => accounts.actual.closing)
    people = closings[0]
    expect closings[1..].all(arrived => (arrived * rate_scale - due).abs() <= 3 * rate_scale)
    expect ((505 - people) * rate_scale - 200 * due).abs() <= 5 * rate_scale
  }

  expect 74 <= people <= 91
}

// Runs equal routes out of a large region, and closes each once it has taken someone. Returns the
// furthest that a route was from what's due, and the same for all of them together.
fn close_routes_once_taken(count: Size, rate: Int) -> (Int, Int) {
  var people = 1_000_000, owed = List.filled(count, 0), worst = (0, 0)
  spokes = List.filled(count, Spoke { move_rates: [rate] })
  var projection = Projection.new(hub(region([people]), spokes, [12] + List.filled(count, 3)))
  var open = List.filled_by(count, route => route)
  while not open.is_empty() {
    projection.advance_month()
    rows = projection.populations()
    for route in open {
      arrived = rows[route + 1].actual
      owed[route] += people * rate - arrived * rate_scale
      worst.0 = max(worst.0, owed[route].abs())
      if arrived > 0 {
        projection.revise(Revision { move_rates: [RouteRates { route, rates: [0] }] })
      }
    }

    worst.1 = max(worst.1, owed.sum().abs())
    open.retain(route => rows[route + 1].actual == 0)
    people = rows[0].actual
  }

  worst
}

// With enough routes, the last reach their bounds together. This is the limit that README.md gives.
test "both bounds hold if revisions close 50 routes as they're taken, and each route's with 200" {
  rate = each(10, 100, 300, 700)
  (few, many) = (close_routes_once_taken(50, rate), close_routes_once_taken(200, rate))
  expect few.0 <= 3 * rate_scale and few.1 <= 5 * rate_scale
  expect many.0 <= 3 * rate_scale and many.1 <= 12 * rate_scale
}
