// Rounds the years of real runs, through the public call.

import random
import ./books { Account, RegionAccounts }
import ./builders { advance, region, route, scenario_of }
import ./full_search { expect_fewest_strays }
import ./gaps { Gap, Tally }
import ./multiples { Unit }
import ./populations { Projection, Year, rate_scale }
import ./random_scenarios { random_scenario, random_unit }
import ./rounded_accounts { round_accounts }
import ./rounding_checks { expect_gaps_rounded, expect_regions_rounded }
import ./scenario { Country, Region, Scenario, max_people }
import ./schedules { everything_in, random_schedule }

const per_1000 = rate_scale / 1000

// Alda, and a route from it to Borea. Alda's birth, death and move rates are for month 1 only.
data Case {
  people: List<Int> = [10_000, 5000],
  births: Int = 0,
  deaths: Int = 0,
  moves: Int = 0,
  returns: List<Int> = [],
}

fn Case.scenario(self) -> Scenario {
  alda = Region { ..region([@people[0]]), birth_rates: [@births], death_rates: [@deaths] }
  scenario_of([alda, region([@people[1]])], [route(0, 1, @moves, @returns)], [12, 3])
}

fn Case.run(self, months: Int = 12) -> Projection {
  var projection = Projection.new(@scenario())
  for _ in 0..months {
    projection.advance_month()
    projection.revise(everything_in(Case { returns: @returns }.scenario()))
  }

  projection
}

fn both(account: Account) -> RegionAccounts {
  RegionAccounts { actual: account, recorded: account }
}

fn steady(people: Int) -> RegionAccounts { both(Account { opening: people, closing: people }) }

fn first_year(
  take regions: List<RegionAccounts>,
  take gaps: List<Gap> = [],
  months: Int = 12,
) -> Year {
  Year { number: 1, months, regions, gaps }
}

test "populations are rounded to any unit, even before the first month" {
  months = each(0, 12)
  projection = Case { people: [12_349, 5050] }.run(months)
  for (unit, alda, borea) in [(100, 12_300, 5100), (1000, 12_000, 5000), (7, 12_348, 5047)] {
    expect projection.rounded_year(unit) == first_year([steady(alda), steady(borea)], [], months)
  }
}

test "births and deaths are rounded" {
  alda = Account { opening: 10_000, births: 300, deaths: 100, closing: 10_200 }
  expect Case { births: 31 * per_1000, deaths: 12 * per_1000 }.run().rounded_year(100)
    == first_year([both(alda), steady(5000)])
}

test "moves and their gap are rounded, for the year so far" {
  moving = Case { moves: 123 * per_1000 }
  alda = Account { opening: 10_000, departures: 1200, closing: 8800 }
  borea = both(Account { opening: 5000, arrivals: 1200, closing: 6200 })
  counted = Tally { counted: 1200 }
  gap = Gap { from: 0, to: 1, moves: 1200, matched: 1200, departures: counted, arrivals: counted }
  expect moving.run().rounded_year(100) == first_year([both(alda), borea], [gap])

  waiting = Gap {
    from: 0,
    to: 1,
    moves: 1200,
    arrivals: Tally { ..counted, waiting_at_closing: 1200 },
  }

  expect moving.run(6).rounded_year(100)
    == first_year([RegionAccounts { ..steady(10_000), actual: alda }, borea], [waiting], 6)
}

test "early returns are rounded, in both directions" {
  projection = Case { moves: 200 * per_1000, returns: [0, 0, 0, 0, 210 * per_1000] }.run()
  alda = RegionAccounts {
    actual: Account { opening: 10_000, arrivals: 400, departures: 2000, closing: 8400 },
    recorded: Account { opening: 10_000, departures: 1600, closing: 8400 },
  }

  borea = both(Account { opening: 5000, arrivals: 2000, departures: 400, closing: 6600 })
  out = Gap {
    from: 0,
    to: 1,
    moves: 2000,
    matched: 1600,
    departures: Tally { counted: 1600 },
    arrivals: Tally { counted: 2000, returned_early: 400 },
  }

  back = Gap {
    from: 1,
    to: 0,
    moves: 400,
    departures: Tally { counted: 400, already_resident: 400 },
  }

  expect projection.rounded_year(100) == first_year([alda, borea], [out, back])
}

test "a flow that's too small for the unit has no gap" {
  projection = Case { moves: 4 * per_1000 }.run()
  expect projection.rounded_year(100) == first_year([steady(10_000), steady(5000)])
  expect projection.rounded_year(10) == projection.year() and projection.year().gaps.size == 1
}

fn Projection.unit_refusal(self, unit: Int) -> Text? {
  _ = @rounded_year(unit) catch problem { return problem.message() }
  none
}

test "a unit below 1 is refused, and the largest leaves every region a row of zeros" {
  projection = Case { moves: 123 * per_1000 }.run()
  for unit in [0, -100, Int.min_value()] {
    expect projection.unit_refusal(unit) == "the unit to round to must be 1 or more, and not {unit}"
  }

  expect projection.rounded_year(Int.max_value()) == first_year([steady(0), steady(0)])
}

fn Projection.expect_year_rounded(self, unit: Int) {
  (exact, rounded) = (@year(), @rounded_year(unit))
  expect rounded.number == exact.number and rounded.months == exact.months
  expect_regions_rounded(rounded.regions, exact.regions, unit)
  expect_gaps_rounded(rounded.gaps, exact.gaps, unit)
  expect @rounded_year(unit) == rounded and @rounded_year(1) == exact
}

test "every month of a revised run can be rounded" (seed: u32) {
  var rng = random.new(seed)
  scenario = random_scenario(edit rng, 100)
  var projection = Projection.new(scenario)
  for revision in random_schedule(seed, scenario, 15) {
    projection.revise(revision)
    projection.advance_month()
    projection.expect_year_rounded(random_unit(edit rng))
  }
}

test "the largest flows, and a year with no regions, can be rounded to any unit" (size: Unit) {
  var scenario = Case { people: [max_people - 1, 1], moves: rate_scale }.scenario()
  scenario.routes.push(route(1, 0, rate_scale))
  var projection = Projection.new(scenario)
  advance(edit projection, 12)
  for unit in [size, 3, max_people, 12 * max_people, Int.max_value() - size + 1] {
    projection.expect_year_rounded(unit)
  }

  expect Projection.new(Scenario { age_groups: [0], countries: [], regions: [] }).rounded_year(size)
    == first_year([], [], 0)
}

// The births that they share are all that lets the recorded accounts sway the actual ones.
test "a threshold of 0 rounds both accounts as the actual ones would be by themselves" (seed: u32) {
  var rng = random.new(seed), scenario = random_scenario(edit rng, 100)
  var one = Projection.new(scenario)
  scenario.countries.fill(Country { threshold: 0 })
  var other = Projection.new(scenario)
  for _ in 0..6 {
    one.advance_month()
    other.advance_month()
    unit = random_unit(edit rng)
    actual = one.year().regions.map(it => both(it.actual))
    expect other.rounded_year(unit).regions == round_accounts(actual, unit)
  }
}

// Runs a month of regions that are each a country. A region is its people and its birth and death
// rates, a route is its ends and its rate, and rates are per 1,000.
fn first_month(regions: [(Int, Int, Int)], routes: [(Int, Int, Int)]) -> Projection {
  var projection = Projection.new(
    scenario_of(
      regions.map(((people, births, deaths)) => Region {
        ..region([people]),
        birth_rates: [births * per_1000],
        death_rates: [deaths * per_1000],
      }),
      routes.map(((from, to, rate)) => route(from, to, rate * per_1000)),
      regions.map(_ => 12),
    )
  )

  projection.advance_month()
  projection
}

test "the same babies are published as one number" {
  regions = first_month([(10_000, 4, 0), (10_000, 4, 0), (10_000, 2, 0)], [(0, 2, 4), (1, 2, 4)])
    .rounded_year(100).regions

  expect regions.map(it => it.actual.closing) == [10_000, 10_000, 10_100]
  expect regions.map(it => it.actual.births).sorted() == [0, 0, 100]
  for region in regions {
    (actual, recorded) = (region.actual, region.recorded)
    expect actual.opening == 10_000 and recorded.opening == 10_000
    expect recorded.births == actual.births and recorded.closing == 10_000 + actual.births
  }
}

test "a closing keeps its nearest multiple if other roundings of the flows allow it" {
  regions = first_month([(10_060, 1, 9), (10_060, 2, 9), (10_030, 3, 4)], [(0, 2, 4), (2, 1, 6)])
    .rounded_year(100).regions

  expect regions.map(it => it.actual.opening) == [10_100, 10_100, 10_000]
  expect regions.map(it => it.recorded.opening) == [10_100, 10_100, 10_000]
  expect regions.map(it => it.actual.closing) == [9900, 10_000, 10_000]
  expect regions.map(it => it.recorded.closing) == [10_000, 10_000, 10_000]
}

test "as few openings as possible give way, and then as few closings" (seed: u32) {
  var rng = random.new(seed)
  for _ in 0..10 {
    count = 2 + rng.below(4)
    regions = List.filled_by(count, _ => {
      (
        1000 + rng.below(2) * rng.below(10),
        rng.below(2) * rng.below(10),
        rng.below(2) * rng.below(10),
      )
    })

    routes = List.filled_by(
      count,
      from => (Int(from), (from + 1 + rng.below(count - 1)) % count, rng.below(2) * rng.below(10)),
    )
    projection = first_month(regions, routes)
    (exact, rounded) = (projection.year().regions, projection.rounded_year(10).regions)
    expect_fewest_strays(rounded, exact, 10)
  }
}
