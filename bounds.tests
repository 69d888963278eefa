// Long runs, in which every flow, age group and month of a stay has to keep within 3 people of
// what's due. Those about routes that share a region's people are in competing_routes.tests.

import ./audit { expect_rates_followed, expect_schedule_followed }
import ./builders { Spoke, actual_people, hub, percent, region, scenario_of }
import ./draws { watch_month }
import ./populations { Projection, rate_scale }
import ./random_scenarios { few_travelers, finely_divided }
import ./revisions { RegionRates, Revision }
import ./scenario { Region, Route, max_people }
import ./schedules { random_schedule }

test "every flow, age group and month of a stay is within 3 people of what's due" (seed: u32) {
  set_time_limit(120s)
  expect_rates_followed(finely_divided(seed), 36)
}

test "the bounds hold in a population of thousands, of billions, or near the limit" (seed: u32) {
  set_time_limit(120s)
  crowd = [5000, 3 * rate_scale, max_people / 500][seed % 3]
  expect_rates_followed(finely_divided(seed, crowd), 15)
}

test "the bounds hold for a handful of people, over fifty years" (seed: u32) {
  set_time_limit(120s)
  expect_rates_followed(few_travelers(seed), 600)
}

test "the bounds hold across revisions, however finely the ages are divided" (seed: u32) {
  set_time_limit(120s)
  scenario = finely_divided(seed, [200, 200, 5000, max_people / 500][seed % 4])
  expect_schedule_followed(scenario, random_schedule(seed, scenario, 26))
}

test "the bounds hold across fifty years of revisions for a handful of people" (seed: u32) {
  set_time_limit(120s)
  scenario = few_travelers(seed)
  expect_schedule_followed(scenario, random_schedule(seed, scenario, 600))
}

// This is the limit that README.md gives. Those that are left open fall further and further behind,
// since the total can't get far enough ahead to take someone from each of them.
test "the total comes first if revisions close each age group once it's been taken from" {
  scenario = scenario_of([region(List.filled(101, 12_000))])
  var projection = Projection.new(scenario), is_open = List.filled(101, true)
  var owed = List.filled(101, 0), worst = 0
  due = each(30, 100, 250) * percent
  while is_open.has(true) {
    people = actual_people(projection)
    share = due / is_open.count(open => open)
    rates = List.filled_by(101, at => if is_open[at] { share / max(people[at], 1) } else { 0 })
    projection.revise(Revision { birth_rates: [RegionRates { region: 0, rates }] })
    for at, rate in rates { owed[at] += people[at] * rate }
    for parents in watch_month(edit projection).parents {
      owed[parents.age_group] -= parents.babies * rate_scale
      is_open[parents.age_group] = false
    }

    expect owed.sum().abs() <= 3 * rate_scale
    for parts in owed { worst = max(worst, parts.abs()) }
  }

  expect worst <= 470 * percent
}

// Only one month of the stay has anyone in it at a time, so the months never meet to be compared.
test "parties that set out once a year don't always return in the same month" {
  ages = 12 * 30
  people = List.filled_by(ages + 1, age => if age % 12 == 11 { 10 } else { 0 })
  move_rates = List.filled_by(ages + 1, age => if age == ages - 1 { rate_scale } else { 0 })
  return_rates = List.filled(each(2, 4, 10), each(1, 3, 5) * percent)
  scenario = hub(region(people), [Spoke { move_rates, return_rates }], months_apart: 1)
  expect_rates_followed(scenario, ages)
}

// Most of the settled, and nearly all the newcomers, end up in the last age group. Its pool of the
// settled is then in the fullest age group and the fullest month of a stay at once.
test "a crowded age group doesn't pay for the rounding of the others" {
  set_time_limit(120s)
  ages = 40
  rates = List.filled(ages, each(1, 5) * percent / 2)
  town = Region {
    ..region(List.filled(ages, 500)),
    birth_rates: List.filled(ages, percent / 2),
    death_rates: rates,
  }

  inward = Route { from: 0, to: 1, move_rates: List.filled(ages, each(1, 2) * percent / 5) }
  scenario = scenario_of([region(List.filled(ages, 500)), town], [inward], months_apart: 1)
  expect_rates_followed(scenario, 240)
}

test "a month in which nearly everyone goes back isn't passed over for the later ones" {
  return_rates = List.filled_by(14, month => 90 * percent / (month + 1))
  center = region([each(5, 10, 20, 50, 100, 200)])
  spoke = Spoke { move_rates: [each(1, 2, 5, 10) * percent], return_rates }
  expect_rates_followed(hub(center, [spoke]), 600)
}

test "someone who has just come back isn't passed over for setting out again" {
  move_rates = [10, 20, 30, 40, 50].map(rate => rate * percent)
  spoke = Spoke { move_rates, return_rates: [rate_scale] }
  expect_rates_followed(hub(region([1, 0, 0, 0, 0]), [spoke], months_apart: 60), 600)
}
