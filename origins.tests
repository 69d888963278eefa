// Rates don't depend on where people came from or how long they've stayed, so nor may their fates.

import random
import ./builders { region, scenario_of }
import ./populations { Newcomers, Projection, Year, rate_scale }
import ./revisions { CountryThreshold, Revision }
import ./scenario { Region, Route, Scenario }

// Returns empty regions that are each a country, with a threshold of 12.
fn countries(count: Size, ages: Size = 1, months_apart: Int = 12) -> Scenario {
  regions = List.filled(count, region(List.filled(ages, 0)))
  scenario_of(regions, [], List.filled(count, 12), months_apart)
}

fn add_route(edit scenario: Scenario, from: Int, to: Int, rate: Int) {
  scenario.routes.push(Route { from, to, move_rates: scenario.age_groups.map(_ => rate) })
}

fn fifty_years(scenario: Scenario, revision: Revision = Revision {}) -> List<Year> {
  var projection = Projection.new(scenario), years = List<Year>()
  projection.revise(revision)
  for month in 1..=600 {
    projection.advance_month()
    if month % 12 == 0 { years.push(projection.year()) }
  }

  years
}

test "a small country's migrants move on wherever it's listed, by however many routes" {
  set_time_limit(120s)
  (small, routes) = (each(0, 1, 2), each(25, 5, 1))
  var scenario = countries(29)
  scenario.countries[3].threshold = 3
  for origin in 0..3 {
    scenario.regions[origin].people = [if origin == small { 100_000 } else { 50_000_000 }]
    add_route(edit scenario, origin, 3, if origin == small { 50_000 } else { 500_000 })
  }

  for to in 4..4 + routes { add_route(edit scenario, 3, to, 25_000_000 / routes) }

  gaps = fifty_years(scenario)
    .flat_map(year => year.gaps)
    .filter(gap => gap.from == small and gap.to == 3)
  expect 496 <= gaps.sum(gap => gap.arrivals.moved_on) <= 636
  expect 2122 <= gaps.sum(gap => gap.departures.counted) <= 2272
}

test "people on long stays move on, whatever an unconnected country's threshold is" {
  set_time_limit(120s)
  var scenario = countries(28)
  scenario.regions[0].people = [10_000_000]
  scenario.regions[1].people = [1_000_000]
  scenario.countries[1].threshold = 24
  add_route(edit scenario, 0, 1, 100)
  for to in 2..=26 { add_route(edit scenario, 1, to, 1_000_000) }

  revision = Revision { thresholds: [CountryThreshold { country: 27, threshold: 60 }] }
  (plain, revised) = (fifty_years(scenario), fifty_years(scenario, revision))
  arrivals = plain.map(year => year.regions[1].recorded.arrivals)
  expect 38 <= arrivals[..10].sum() <= 70
  expect 282 <= arrivals.sum() <= 362
  expect revised.map(year => year.regions[1].recorded.arrivals) == arrivals
  expect revised.flat_map(year => year.regions.map(region => region.actual))
    == plain.flat_map(year => year.regions.map(region => region.actual))
}

// Stays are followed for this many months.
const followed = 24

// Those of one origin who left a region or died there, and what was due, in parts of a person.
data Losses { people: Int = 0, due: Int = 0 }

// Runs a scenario in which `rate` of a host's people leave or die each month. Expects each origin
// to lose its share in the first year of a stay, and again after that.
fn expect_fair_shares(take scenario: Scenario, host: Size, rate: Int, months: Int) {
  scenario.countries[host].threshold = followed + 1
  var projection = Projection.new(scenario), present = List<Newcomers>()
  var losses = Map<(Size, Bool), Losses>()
  for _ in 0..months {
    for row in present.filter(each => each.months_since_arrival < followed) {
      edit own = losses.get_or_insert((row.origin, row.months_since_arrival >= 12), Losses {})
      own.people += row.people
      own.due += row.people * rate
    }

    projection.advance_month()
    present = projection.newcomers().filter(row => row.region == host)
    for row in present.filter(each => each.months_since_arrival > 1) {
      losses[(row.origin, row.months_since_arrival > 12)].people -= row.people
    }
  }

  // Drawing lots has a standard deviation of at most the square root of what's due.
  for _, own in losses {
    due = own.due / rate_scale
    expect (own.people - due).abs() <= 5 * (due + 1).isqrt() + 3
  }
}

test "no origin or length of stay is favored or passed over, in deaths or moves" (seed: u32) {
  set_time_limit(120s)
  var rng = random.new(seed)
  (origins, routes) = (2 + rng.below(3), [0, 1, 3, 12][rng.below(4)])
  (ages, width) = [(1, 1), (1, 1), (2, 3), (4, 1)][rng.below(4)]
  rate = [6, 24, 60, 120][rng.below(4)] * rate_scale / 1000
  var scenario = countries(origins + 1 + routes, ages, width)
  for origin in 0..origins {
    scenario.regions[origin].people.fill([300, 1000, 5000, 2_000_000][rng.below(4)] * 10)
    add_route(edit scenario, origin, origins, 100_000)
  }

  scenario.regions[origins].people.fill([0, 1_000_000][rng.below(2)])
  add_losses(edit scenario, origins, rate)
  expect_fair_shares(scenario, origins, rate, 120)
}

// Has people leave a host for all the regions after it, or die there if there are none. Those who
// leave are of no more interest, so they die at once.
fn add_losses(edit scenario: Scenario, host: Size, rate: Int) {
  routes = scenario.regions.size - host - 1
  if routes == 0 { scenario.regions[host].death_rates.fill(rate) }
  for to in host + 1..scenario.regions.size {
    add_route(edit scenario, host, to, rate / routes)
    scenario.regions[to].death_rates.fill(rate_scale)
  }
}

// One origin sends one person every month, so the other's are always in a pool of two. A lean
// that's too slight to show in a short run does in this one.
test "an origin whose people always have company isn't favored or passed over" {
  set_time_limit(120s)
  (routes, rate) = (each(0, 3), each(24, 90, 180) * rate_scale / 1000)
  var scenario = countries(3 + routes)
  for origin, people in [400_000_000, 1_000_000_000] {
    scenario.regions[origin].people = [people]
    add_route(edit scenario, origin, 2, 1)
  }

  add_losses(edit scenario, 2, rate)
  expect_fair_shares(scenario, 2, rate, 24_000)
}

// Rounding mustn't favor small groups of newcomers, or pass them over.
test "newcomers die at the same rate as everyone else" {
  rate = rate_scale / 1000
  town = Region { ..region([each(777_777, 1_000_000), 0]), death_rates: [rate, rate] }
  route = Route { from: 0, to: 1, move_rates: [3 * rate, 3 * rate] }
  var projection = Projection.new(scenario_of([town, town], [route], [12, 1], months_apart: 1200))
  var at_risk = 0, died = 0
  for _ in 0..60 {
    at_risk += projection.year().gaps.sum(gap => gap.arrivals.waiting_at_closing)
    projection.advance_month()
    if projection.year().months == 12 {
      died += projection.year().gaps.sum(gap => gap.arrivals.died)
    }
  }

  // When newcomers shared a remainder with the settled, these were 14% apart.
  expect (died - at_risk / 1000).abs() <= 1 and died > 1000
}
