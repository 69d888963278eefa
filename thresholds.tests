// A country's threshold changes what it records, and nothing else.

import random
import ./builders { actual_people, percent }
import ./populations { Projection }
import ./random_scenarios {
  all_or_nothing, competing, finely_divided, random_countries, random_scenario,
}
import ./revisions { Revision }
import ./scenario { Country, Scenario }
import ./schedules { no_revisions, random_schedule }

// Runs a scenario beside a copy that has the thresholds of `countries`, and never revises them.
// After each month, the two have to agree about everything that actually happened.
fn expect_nobody_moved(scenario: Scenario, countries: [Country], schedule: [Revision]) {
  var one = Projection.new(scenario), other = Projection.new(Scenario { ..scenario, countries })
  for revision in schedule {
    one.revise(revision)
    other.revise(Revision { ..revision, thresholds: [] })
    one.advance_month()
    other.advance_month()
    expect actual_people(one) == actual_people(other)
    expect one.year().regions.map(row => row.actual) == other.year().regions.map(row => row.actual)
  }
}

test "other thresholds move nobody" (seed: u32) {
  var rng = random.new(seed)
  scenario = random_scenario(edit rng, each(4, 100))
  expect_nobody_moved(scenario, random_countries(edit rng), no_revisions(27))
}

test "other thresholds move nobody, however finely the ages are divided" (seed: u32) {
  set_time_limit(120s)
  countries = [0, 14, 40].map(threshold => Country { threshold })
  expect_nobody_moved(finely_divided(seed), countries, no_revisions(36))
}

test "other thresholds move nobody where routes compete" (seed: u32) {
  set_time_limit(120s)
  scenario = competing(seed, [10, 1000][seed % 2], [90, 99, 100][seed % 3] * percent)
  countries = [5, 14, 40].map(threshold => Country { threshold })
  expect_nobody_moved(scenario, countries, no_revisions(18))
}

test "revised thresholds move nobody while the rates are revised too" (seed: u32) {
  var rng = random.new(seed)
  scenario = random_scenario(edit rng, each(4, 100))
  expect_nobody_moved(scenario, scenario.countries, random_schedule(seed, scenario, 39))
}

test "revised thresholds move nobody, with fine ages or with routes that compete" (seed: u32) {
  set_time_limit(120s)
  scenario = if seed % 2 == 0 { finely_divided(seed) } else { competing(seed, 1000, 99 * percent) }
  schedule =
    random_schedule(seed, scenario, 20).map(each => Revision { thresholds: each.thresholds })
  expect_nobody_moved(scenario, scenario.countries, schedule)
}

test "without rounding, one country's thresholds don't change another's records" (seed: u32) {
  set_time_limit(120s)
  var scenario = all_or_nothing(seed)
  if seed % 2 == 0 { scenario.countries.fill(scenario.countries[0]) }
  var one = Projection.new(scenario), other = Projection.new(scenario)
  for revision in random_schedule(seed, scenario, 27) {
    one.revise(revision)
    other.revise(Revision {
      ..revision,
      thresholds: revision.thresholds.filter(each => each.country != 2),
    })

    one.advance_month()
    other.advance_month()

    // Country 2 has just the last region.
    expect one.year().regions[..4] == other.year().regions[..4]
    expect one.populations().filter(row => row.region < 4)
      == other.populations().filter(row => row.region < 4)
  }
}
