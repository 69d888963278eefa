// Thin flows, each of which is owed much less than a person a month by any one age group.

import ./builders { Spoke, advance, hub, percent, region, run_year, scenario_of }
import ./populations { Projection, rate_scale }
import ./scenario { Region }

const single_years = 101

fn at_every_age(number: Int) -> List<Int> { List.filled(single_years, number) }

// Returns the same number for each of the first few years of age, and 0 for the rest.
fn up_to_age(years: Int, number: Int) -> List<Int> {
  List.filled_by(single_years, age => if age < years { number } else { 0 })
}

// Starts a hub in which each region is its own country.
fn start(center: Region, spokes: [Spoke] = [], months_apart: Int = 12) -> Projection {
  Projection.new(hub(center, spokes, [12] + spokes.map(_ => 3), months_apart))
}

test "a thin route has its moves every year" {
  var projection = start(region(at_every_age(5000)), [Spoke { move_rates: at_every_age(4000) }])
  for _ in 0..10 { expect 22 <= run_year(edit projection)[1].arrivals <= 27 }
}

test "a small region has its deaths every year" {
  town = Region { ..region(up_to_age(60, 200)), death_rates: at_every_age(100_000) }
  var projection = start(town)
  for _ in 0..10 { expect 12 <= run_year(edit projection)[0].deaths <= 17 }
}

test "a small region has its births every year" {
  town = Region { ..region(up_to_age(60, 200)), birth_rates: at_every_age(100_000) }
  var projection = start(town)
  for _ in 0..10 { expect 12 <= run_year(edit projection)[0].births <= 17 }
}

test "a few people don't escape death by passing through the age groups" {
  var village = Region { ..region(at_every_age(0)), death_rates: at_every_age(2_000_000) }
  village.people[20] = 20
  var projection = start(village)
  for _ in 0..49 { _ = run_year(edit projection) }
  expect 3 <= run_year(edit projection)[0].closing <= 9
}

test "a few people don't escape returning by passing through the months of a stay" {
  spoke = Spoke { move_rates: [rate_scale, 0], return_rates: List.filled(36, rate_scale / 50) }
  var projection = start(region([20, 0]), [spoke], months_apart: 1)
  advance(edit projection, 37)
  expect 8 <= projection.year().regions[0].actual.closing <= 13
}

test "a few deaths a year are spread over the age groups" {
  town = Region { ..region(up_to_age(100, 1000)), death_rates: at_every_age(10_000) }
  var projection = start(town)
  for _ in 0..10 { expect 9 <= run_year(edit projection)[0].deaths <= 15 }
  expect projection.populations()[10..100].all(row => row.actual >= 996)
}

test "thin routes out of one region each have their own moves every year" {
  spokes = [1000, 2000, 4000, 40_000].map(rate => Spoke { move_rates: at_every_age(rate) })
  var projection = start(region(at_every_age(5000)), spokes)
  for _ in 0..5 {
    moves = run_year(edit projection).map(account => account.arrivals)
    expect 4 <= moves[1] <= 9 and 10 <= moves[2] <= 15
    expect 22 <= moves[3] <= 27 and 239 <= moves[4] <= 245
  }
}

test "routes with the same thin rate don't all take someone at once" {
  // Each route is due 0.24 moves a year, which makes 4.8 in all.
  spokes = List.filled(20, Spoke { move_rates: at_every_age(200) })
  var projection = start(region(at_every_age(1000)), spokes)
  for _ in 0..10 { expect 2 <= run_year(edit projection)[0].departures <= 7 }
  expect projection.populations()[10..100].all(row => row.actual >= 996)
}

test "a few deaths in a wide age group don't all fall at one end of it" {
  town = Region { ..region([1200, 0]), death_rates: [percent / 20, 0] }
  regions = List.filled(50, town)
  var projection = Projection.new(scenario_of(regions, months_apart: 1200))
  advance(edit projection, 120)

  // Everyone now aged 10 to 100 was at risk all along, and 5.8% of them should have died. Lots
  // decide which, so this goes by the towns' average.
  for decade in 1..10 {
    alive = projection.state.groups.count(group => group.age / 120 == decade)
    expect 111 * regions.size <= alive <= 115 * regions.size
  }
}
