// Tries the rules in NOTES.md on random scenarios whose rates need rounding.

import random
import ./books { Account }
import ./gaps { Gap, Tally }
import ./populations { Projection, Year, rate_scale }
import ./random_scenarios { random_scenario }
import ./revisions { Revision, RouteRates }
import ./scenario { Country, Problem, Region, Route, Scenario }
import ./schedules { apply, everything_in, random_schedule }

fn expect_balanced(account: Account, last_year: Account, people: Int) {
  expect account.opening == last_year.closing and account.closing == people
  expect account.opening + account.births + account.arrivals - account.deaths - account.departures
    == account.closing
}

fn expect_explained(tally: Tally, matched: Int) {
  reasons = [
    tally.waiting_at_closing,
    tally.returned_early,
    tally.moved_on,
    tally.died,
    tally.already_resident,
    tally.other_origin,
  ]

  expect reasons.all(people => people >= 0)
  expect tally.counted + tally.waiting_at_opening == matched + reasons.sum()
}

test "accounts balance, and gaps are explained in full" (seed: u32) {
  var rng = random.new(seed)
  scenario = random_scenario(edit rng, each(4, 100))
  var projection = Projection.new(scenario), last_year = projection.year()
  for _ in 0..27 {
    projection.advance_month()
    year = projection.year()
    rows = projection.populations()
    expect rows.all(row => row.actual >= 0 and row.recorded >= 0)

    for region, accounts in year.regions {
      own = rows.filter(row => row.region == region)
      last = last_year.regions[region]
      expect_balanced(accounts.actual, last.actual, own.sum(row => row.actual))
      expect_balanced(accounts.recorded, last.recorded, own.sum(row => row.recorded))
    }

    for gap in year.gaps {
      expect_explained(gap.departures, gap.matched)
      expect_explained(gap.arrivals, gap.matched)
    }

    // Country 0 is just region 0, so its gaps have to hold all that region's migration.
    recorded = year.regions[0].recorded
    expect total(year, gap => Int(gap.from == 0) * gap.departures.counted) == recorded.departures
    expect total(year, gap => Int(gap.to == 0) * gap.arrivals.counted) == recorded.arrivals

    if year.months == 12 { last_year = year }
  }
}

fn total(year: Year, people: fn(Gap) -> Int) -> Int { year.gaps.sum(people) }

test "moves alone leave the total as it was" (seed: u32) {
  var rng = random.new(seed), scenario = random_scenario(edit rng, each(2, 100))
  for edit region in scenario.regions {
    region.birth_rates.fill(0)
    region.death_rates.fill(0)
  }

  people = scenario.regions.sum(region => region.people.sum())
  var projection = Projection.new(scenario)
  for _ in 0..15 {
    projection.advance_month()
    expect projection.populations().sum(row => row.actual) == people
  }
}

fn expect_same_tables(one: Projection, other: Projection) {
  expect one.populations() == other.populations() and one.newcomers() == other.newcomers()
  expect one.year() == other.year()
}

test "a revision that's refused, repeated or undone changes no figure" (seed: u32) {
  var rng = random.new(seed), scenario = random_scenario(edit rng, 100)
  var plain = Projection.new(scenario), teased = Projection.new(scenario)
  detours = random_schedule(~seed, scenario, 27)
  for month, revision in random_schedule(seed, scenario, 27) {
    teased.revise(detours[month])
    expect_same_tables(teased, plain)
    teased.revise(everything_in(scenario))

    apply(edit scenario, revision)
    plain.revise(revision)
    teased.revise(revision)
    teased.revise(everything_in(scenario))

    var refused = copy detours[month]
    refused.thresholds.extend(everything_in(scenario).thresholds.flat_map(each => [each, each]))
    expect teased.revise(refused) fails :country_revised_twice(_)

    plain.advance_month()
    teased.advance_month()
    expect_same_tables(teased, plain)
  }
}

fn is_accepted(step: fn() fails Problem) -> Bool {
  step() catch _ { return false }
  true
}

test "move rates are refused just when a scenario that had them would be" (seed: u32) {
  var rng = random.new(seed), scenario = random_scenario(edit rng, 4)
  var projection = Projection.new(scenario)
  for _ in 0..50 {
    var revision = Revision {}
    for route in 0..scenario.routes.size {
      rates = scenario.age_groups.map(_ => rng.below(4) * rate_scale / 5 + Int(rng.below(20) == 0))
      if rng.below(4) == 0 { revision.move_rates.push(RouteRates { route, rates }) }
    }

    rng.shuffle(edit revision.move_rates)
    var revised = scenario
    apply(edit revised, revision)
    is_taken = is_accepted(() => projection.revise(revision))
    expect is_taken == is_accepted(() => revised.check())
    if is_taken { scenario = revised }
  }
}

test "with one threshold for all, everyone is recorded once and there's no gap" (seed: u32) {
  var rng = random.new(seed), scenario = random_scenario(edit rng, 100)
  scenario.countries.fill(Country { threshold: rng.below(15) })
  var projection = Projection.new(scenario)
  for _ in 0..15 {
    projection.advance_month()
    expect projection.populations().sum(row => row.actual - row.recorded) == 0
    expect projection.year().gaps.all(gap => gap.departures.counted == gap.arrivals.counted)
  }
}
