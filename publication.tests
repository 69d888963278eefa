import random
import ./populations { Projection, RegionAccounts, Year, rate_scale }
import ./random_scenarios { random_scenario }
import ./scenario { Country, Region, Route, Scenario, max_people }
import ./schedules { everything_in, random_schedule }

// Fills in the closing.
fn balanced(account: Account) -> Account {
  change = account.births + account.arrivals - account.deaths - account.departures
  Account { ..account, closing: account.opening + change }
}

fn hundreds(accounts: [Account]) -> List<Account> {
  exact = accounts.map(account => balanced(account))
  round_accounts(exact, exact, 100).0
}

test "an account that wouldn't balance gives up a flow, and keeps its populations" {
  expect hundreds([Account { opening: 10_000, births: 130, deaths: 55 }])
    == [Account { opening: 10_000, births: 100, closing: 10_100 }]
  expect hundreds([Account { opening: 10_000, births: 140, deaths: 60 }])
    == [Account { opening: 10_000, births: 200, deaths: 100, closing: 10_100 }]
  expect hundreds([Account { opening: 10_049, births: 2 }])
    == [Account { opening: 10_000, births: 100, closing: 10_100 }]
}

test "rounded moves don't change the total, though the nearest ones would lose 100 people" {
  expect hundreds([
    Account { opening: 10_000, departures: 85 },
    Account { opening: 5000, arrivals: 40 },
    Account { opening: 5000, arrivals: 45 },
  ])
    == [
      Account { opening: 10_000, departures: 100, closing: 9900 },
      Account { opening: 5000, closing: 5000 },
      Account { opening: 5000, arrivals: 100, closing: 5100 },
    ]
}

test "a region that can keep its closing gives way before one that can't" {
  expect hundreds([
    Account { opening: 10_000, departures: 75 },
    Account { opening: 5000, arrivals: 30, deaths: 10 },
    Account { opening: 5000, arrivals: 45 },
  ])[1..]
    == [
      Account { opening: 5000, arrivals: 100, deaths: 100, closing: 5000 },
      Account { opening: 5000, closing: 5000 },
    ]
}

// Each of the five closes with exactly 100, and only 300 people can come to them.
test "an opening gives way if nothing else can" {
  sender = Account { opening: 300, departures: 300 }
  rounded = hundreds([sender] + List.filled(5, Account { opening: 40, arrivals: 60 }))
  expect rounded.map(account => account.opening) == [300, 100, 100, 0, 0, 0]
  expect rounded.map(account => account.arrivals) == [0, 0, 0, 100, 100, 100]
}

test "recorded moves that don't cancel aren't made to" {
  expect hundreds([Account { opening: 1000, departures: 40 }, Account { arrivals: 60 }])
    == [Account { opening: 1000, closing: 1000 }, Account { arrivals: 100, closing: 100 }]
}

// Returns the nearest multiple, with a half going up. The code works that out another way.
fn plain_nearest(people: Int, unit: Int) -> Int {
  Int((2 * i128(people) + unit) / (2 * i128(unit)) * unit)
}

// Expects counts to be rounded, and to be the nearest multiples if those would follow the rules.
fn expect_rounded(rounded: [Int], exact: [Int], unit: Int, adds_up: fn([Int]) -> Bool) {
  expect rounded.size == exact.size and adds_up(rounded)
  for at, people in rounded {
    expect people >= 0 and people % unit == 0 and (people - exact[at]).abs() < unit
  }

  closest = exact.map(people => plain_nearest(people, unit))
  if adds_up(closest) { expect rounded == closest }
}

fn counts_of(accounts: [Account]) -> List<Int> {
  accounts.flat_map(it => [
    it.opening,
    it.births,
    it.deaths,
    it.arrivals,
    it.departures,
    it.closing,
  ])
}

fn is_net_zero(counts: [Int]) -> Bool { counts.chunks(6).map(it => it[3] - it[4]).sum() == 0 }

fn do_add_up(counts: [Int], exact: [Account]) -> Bool {
  counts.chunks(6).all(it => it[0] + it[1] - it[2] + it[3] - it[4] == it[5])
    and (is_net_zero(counts) or not is_net_zero(counts_of(exact)))
}

fn expect_accounts_rounded(rounded: [Account], exact: [Account], unit: Int) {
  expect_rounded(counts_of(rounded), counts_of(exact), unit, counts => do_add_up(counts, exact))
}

fn expect_regions_rounded(rounded: [RegionAccounts], exact: [RegionAccounts], unit: Int) {
  expect rounded.all(it => it.actual.births == it.recorded.births)
  (actual, recorded) = (exact.map(it => it.actual), exact.map(it => it.recorded))
  expect_side_rounded(rounded.map(it => it.actual), actual, recorded, unit)
  expect_side_rounded(rounded.map(it => it.recorded), recorded, actual, unit)
}

// Nearest multiples that add up may only be left if the other side's don't, and some births gave
// way.
fn expect_side_rounded(rounded: [Account], exact: [Account], other: [Account], unit: Int) {
  is_other_content = do_add_up(counts_of(other).map(people => plain_nearest(people, unit)), other)
  expect_rounded(counts_of(rounded), counts_of(exact), unit, counts => {
    has_same_births = counts.chunks(6).map(it => it[1]) == rounded.map(it => it.births)
    do_add_up(counts, exact) and (is_other_content or has_same_births)
  })
}

// Small units give many halves and exact multiples.
fn random_unit(edit rng: random.Rng) -> Int {
  [1, 2, 2, 3, 4, 7, 10, 100, 1000, Int.max_value()][rng.below(10)]
}

fn random_count(edit rng: random.Rng) -> Int {
  if rng.below(3) == 0 { 0 } else { rng.below(300) }
}

test "any accounts add up when rounded, and are the nearest if those add up" (seed: u32) {
  var rng = random.new(seed)
  for _ in 0..20 {
    regions = 1 + rng.below(6)
    var accounts = List.filled_by(regions, _ => Account {
      opening: 3000 + random_count(edit rng),
      births: random_count(edit rng),
      deaths: random_count(edit rng),
    })

    is_recorded = rng.below(2) == 0
    for _ in 0..regions {
      people = random_count(edit rng)
      (from, to) = (rng.below(regions), rng.below(regions))
      accounts[from].departures += people
      accounts[to].arrivals += if is_recorded { random_count(edit rng) } else { people }
    }

    exact = accounts.map(account => balanced(account))
    unit = random_unit(edit rng)
    rounded = round_accounts(exact, exact, unit).0
    expect_accounts_rounded(rounded, exact, unit)

    // Only keeping the total can take a population from the nearest.
    if is_net_zero(counts_of(exact)) { continue }
    for at, account in rounded {
      expect account.opening == plain_nearest(exact[at].opening, unit)
      expect account.closing == plain_nearest(exact[at].closing, unit)
    }
  }
}

test "reasons that are each too small to show still add up to their gap" {
  departures = Tally { counted: 1000 }
  arrivals = Tally { counted: 1115, waiting_at_closing: 45, returned_early: 40, died: 30 }
  gap = Gap { from: 2, to: 1, moves: 1149, matched: 1000, departures, arrivals }
  expect round_gaps([gap], 100)
    == [Gap { ..gap, moves: 1100, arrivals: Tally { counted: 1100, returned_early: 100 } }]
}

test "a gap is left out just when all its rounded counts are 0" {
  waiting = Tally { waiting_at_opening: 50, waiting_at_closing: 50 }
  gaps = [
    Gap { from: 0, to: 1, moves: 50 },
    Gap { from: 0, to: 2, moves: 49 },
    Gap { from: 1, to: 0, arrivals: waiting },
  ]

  expect round_gaps(gaps, 100).map(gap => (gap.from, gap.to)) == [(0, 1), (1, 0)]
}

fn counts_in(gap: Gap) -> List<Int> {
  sides = [gap.departures, gap.arrivals].flat_map(it => {
    [
      it.counted,
      it.waiting_at_opening,
      it.waiting_at_closing,
      it.returned_early,
      it.moved_on,
      it.died,
      it.already_resident,
      it.other_origin,
    ]
  })

  [gap.moves, gap.matched] + sides
}

fn expect_gaps_rounded(rounded: [Gap], exact: [Gap], unit: Int) {
  var kept = List<Gap>()
  for gap in exact {
    (from, to) = (gap.from, gap.to)
    found = rounded.first_where(it => it.from == from and it.to == to) else Gap { from, to }
    if counts_in(found).any(people => people != 0) { kept.push(found) }
    expect_rounded(counts_in(found), counts_in(gap), unit, counts => {
      counts[2..].chunks(8).all(it => it[0] + it[1] == counts[1] + it[2..].sum())
    })

    expect [found.moves, found.matched, found.departures.counted, found.arrivals.counted]
      == [gap.moves, gap.matched, gap.departures.counted, gap.arrivals.counted].map(
        people => plain_nearest(people, unit)
      )
  }

  expect rounded == kept
}

fn random_tally(edit rng: random.Rng, matched: Int) -> Tally {
  reasons = List.filled_by(6, _ => random_count(edit rng))
  waiting_at_opening = min(random_count(edit rng), matched + reasons.sum())
  Tally {
    counted: matched + reasons.sum() - waiting_at_opening,
    waiting_at_opening,
    waiting_at_closing: reasons[0],
    returned_early: reasons[1],
    moved_on: reasons[2],
    died: reasons[3],
    already_resident: reasons[4],
    other_origin: reasons[5],
  }
}

test "any gaps add up when rounded, and are the nearest if those add up" (seed: u32) {
  var rng = random.new(seed)
  exact = List.filled_by(20, from => {
    (moves, matched) = (random_count(edit rng), random_count(edit rng))
    (departures, arrivals) = (random_tally(edit rng, matched), random_tally(edit rng, matched))
    Gap { from, to: from + 1, moves, matched, departures, arrivals }
  })

  unit = random_unit(edit rng)
  expect_gaps_rounded(round_gaps(exact, unit), exact, unit)
}

const per_1000 = rate_scale / 1000

// Alda, and a route from it to Borea. Alda's birth, death and move rates are for month 1 only.
data Case {
  people: List<Int> = [10_000, 5000],
  births: Int = 0,
  deaths: Int = 0,
  moves: Int = 0,
  returns: List<Int> = [],
}

fn Case.scenario(self) -> Scenario {
  Scenario {
    age_groups: [0],
    countries: [Country { threshold: 12 }, Country { threshold: 3 }],
    regions: [
      Region { country: 0, people: [@people[0]], birth_rates: [@births], death_rates: [@deaths] },
      Region { country: 1, people: [@people[1]], birth_rates: [0], death_rates: [0] },
    ],
    routes: [Route { from: 0, to: 1, move_rates: [@moves], return_rates: @returns }],
  }
}

fn Case.run(self, months: Int = 12) -> Projection {
  var projection = Projection.new(@scenario())
  for _ in 0..months {
    projection.advance_month()
    projection.revise(everything_in(Case { returns: @returns }.scenario()))
  }

  projection
}

fn both(account: Account) -> RegionAccounts {
  RegionAccounts { actual: account, recorded: account }
}

fn steady(people: Int) -> RegionAccounts { both(Account { opening: people, closing: people }) }

fn first_year(
  take regions: List<RegionAccounts>,
  take gaps: List<Gap> = [],
  months: Int = 12,
) -> Year {
  Year { number: 1, months, regions, gaps }
}

test "populations are rounded to any unit, even before the first month" {
  months = each(0, 12)
  projection = Case { people: [12_349, 5050] }.run(months)
  for (unit, alda, borea) in [(100, 12_300, 5100), (1000, 12_000, 5000), (7, 12_348, 5047)] {
    expect projection.rounded_year(unit) == first_year([steady(alda), steady(borea)], [], months)
  }
}

test "births and deaths are rounded" {
  alda = Account { opening: 10_000, births: 300, deaths: 100, closing: 10_200 }
  expect Case { births: 31 * per_1000, deaths: 12 * per_1000 }.run().rounded_year(100)
    == first_year([both(alda), steady(5000)])
}

test "moves and their gap are rounded, for the year so far" {
  moving = Case { moves: 123 * per_1000 }
  alda = Account { opening: 10_000, departures: 1200, closing: 8800 }
  borea = both(Account { opening: 5000, arrivals: 1200, closing: 6200 })
  counted = Tally { counted: 1200 }
  gap = Gap { from: 0, to: 1, moves: 1200, matched: 1200, departures: counted, arrivals: counted }
  expect moving.run().rounded_year(100) == first_year([both(alda), borea], [gap])

  waiting = Gap {
    from: 0,
    to: 1,
    moves: 1200,
    arrivals: Tally { ..counted, waiting_at_closing: 1200 },
  }

  expect moving.run(6).rounded_year(100)
    == first_year([RegionAccounts { ..steady(10_000), actual: alda }, borea], [waiting], 6)
}

test "early returns are rounded, in both directions" {
  projection = Case { moves: 200 * per_1000, returns: [0, 0, 0, 0, 210 * per_1000] }.run()
  alda = RegionAccounts {
    actual: Account { opening: 10_000, arrivals: 400, departures: 2000, closing: 8400 },
    recorded: Account { opening: 10_000, departures: 1600, closing: 8400 },
  }

  borea = both(Account { opening: 5000, arrivals: 2000, departures: 400, closing: 6600 })
  out = Gap {
    from: 0,
    to: 1,
    moves: 2000,
    matched: 1600,
    departures: Tally { counted: 1600 },
    arrivals: Tally { counted: 2000, returned_early: 400 },
  }

  back = Gap {
    from: 1,
    to: 0,
    moves: 400,
    departures: Tally { counted: 400, already_resident: 400 },
  }

  expect projection.rounded_year(100) == first_year([alda, borea], [out, back])
}

test "a flow that's too small for the unit has no gap" {
  projection = Case { moves: 4 * per_1000 }.run()
  expect projection.rounded_year(100) == first_year([steady(10_000), steady(5000)])
  expect projection.rounded_year(10) == projection.year() and projection.year().gaps.size == 1
}

fn Projection.unit_refusal(self, unit: Int) -> Text? {
  _ = @rounded_year(unit) catch problem { return problem.message() }
  none
}

test "a unit below 1 is refused, and the largest leaves every region a row of zeros" {
  projection = Case { moves: 123 * per_1000 }.run()
  for unit in [0, -100, Int.min_value()] {
    expect projection.unit_refusal(unit) == "the unit to round to must be 1 or more, and not {unit}"
  }

  expect projection.rounded_year(Int.max_value()) == first_year([steady(0), steady(0)])
}

fn Projection.expect_year_rounded(self, unit: Int) {
  (exact, rounded) = (@year(), @rounded_year(unit))
  expect rounded.number == exact.number and rounded.months == exact.months
  expect_regions_rounded(rounded.regions, exact.regions, unit)
  expect_gaps_rounded(rounded.gaps, exact.gaps, unit)
  expect @rounded_year(unit) == rounded and @rounded_year(1) == exact
}

test "every month of a revised run can be rounded" (seed: u32) {
  var rng = random.new(seed)
  scenario = random_scenario(edit rng, 100)
  var projection = Projection.new(scenario)
  for revision in random_schedule(seed, scenario, 15) {
    projection.revise(revision)
    projection.advance_month()
    projection.expect_year_rounded(random_unit(edit rng))
  }
}

test "the largest flows, and a year with no regions, can be rounded to any unit" (size: Unit) {
  var scenario = Case { people: [max_people - 1, 1], moves: rate_scale }.scenario()
  scenario.routes.push(Route { from: 1, to: 0, move_rates: [rate_scale] })
  var projection = Projection.new(scenario)
  for _ in 0..12 { projection.advance_month() }
  for unit in [size, 3, max_people, 12 * max_people, Int.max_value() - size + 1] {
    projection.expect_year_rounded(unit)
  }

  expect Projection.new(Scenario { age_groups: [0], countries: [], regions: [] }).rounded_year(size)
    == first_year([], [], 0)
}

// The births that they share are all that lets the recorded accounts sway the actual ones.
test "a threshold of 0 rounds both accounts as the actual ones would be by themselves" (seed: u32) {
  var rng = random.new(seed), scenario = random_scenario(edit rng, 100)
  var one = Projection.new(scenario)
  scenario.countries.fill(Country { threshold: 0 })
  var other = Projection.new(scenario)
  for _ in 0..6 {
    one.advance_month()
    other.advance_month()
    unit = random_unit(edit rng)
    actual = one.year().regions.map(it => it.actual)
    expect other.rounded_year(unit).regions
      == round_accounts(actual, actual, unit).0.map(it => both(it))
  }
}

// Runs a month of regions that are each a country. A region is its people and its birth and death
// rates, a route is its ends and its rate, and rates are per 1,000.
fn first_month(regions: [(Int, Int, Int)], routes: [(Int, Int, Int)]) -> Projection {
  var projection = Projection.new(Scenario {
    age_groups: [0],
    countries: regions.map(_ => Country { threshold: 12 }),
    regions: List.filled_by(regions.size, country => {
      (people, births, deaths) = regions[country]
      Region {
        country,
        people: [people],
        birth_rates: [births * per_1000],
        death_rates: [deaths * per_1000],
      }
    }),
    routes: routes.map(((from, to, rate)) => Route { from, to, move_rates: [rate * per_1000] }),
  })

  projection.advance_month()
  projection
}

test "the same babies are published as one number" {
  regions = first_month([(10_000, 4, 0), (10_000, 4, 0), (10_000, 2, 0)], [(0, 2, 4), (1, 2, 4)])
    .rounded_year(100).regions

  expect regions.map(it => it.actual.closing) == [10_000, 10_000, 10_100]
  expect regions.map(it => it.actual.births).sorted() == [0, 0, 100]
  for region in regions {
    (actual, recorded) = (region.actual, region.recorded)
    expect actual.opening == 10_000 and recorded.opening == 10_000
    expect recorded.births == actual.births and recorded.closing == 10_000 + actual.births
  }
}

test "a closing keeps its nearest multiple if other roundings of the flows allow it" {
  regions = first_month([(10_060, 1, 9), (10_060, 2, 9), (10_030, 3, 4)], [(0, 2, 4), (2, 1, 6)])
    .rounded_year(100).regions

  expect regions.map(it => it.actual.opening) == [10_100, 10_100, 10_000]
  expect regions.map(it => it.recorded.opening) == [10_100, 10_100, 10_000]
  expect regions.map(it => it.actual.closing) == [9900, 10_000, 10_000]
  expect regions.map(it => it.recorded.closing) == [10_000, 10_000, 10_000]
}

// How many openings, and how many closings, aren't the nearest multiple.
data Strays { openings: Int = 0, closings: Int = 0 }

Strays is Ordered

fn Strays.plus(self, rounded: RegionAccounts, exact: RegionAccounts, unit: Int) -> Strays {
  pairs = [(rounded.actual, exact.actual), (rounded.recorded, exact.recorded)]
  Strays {
    openings: @openings + pairs.count(it => it.0.opening != plain_nearest(it.1.opening, unit)),
    closings: @closings + pairs.count(it => it.0.closing != plain_nearest(it.1.closing, unit)),
  }
}

// Returns every rounding of an account that balances.
fn all_roundings(exact: Account, unit: Int) -> List<Account> {
  counts = counts_of([exact])
  var found = List<Account>()
  for ups in 0..32 {
    [opening, births, deaths, arrivals, departures] = List.filled_by(5, at => {
      (counts[at] + ((ups >> at) & 1) * (unit - 1)) / unit * unit
    }) else panic("there are five")

    account = balanced(Account { opening, births, deaths, arrivals, departures })
    if (account.closing - exact.closing).abs() < unit { found.push_unique(account) }
  }

  found
}

fn net_of(account: Account) -> Int { account.arrivals - account.departures }

// Tries every rounding that follows the rules. It keeps the best for each total of the moves so
// far.
fn fewest_strays(exact: [RegionAccounts], unit: Int) -> Strays {
  var best = Map.of_pairs([((0, 0), Strays {})])
  for region in exact {
    var next = Map<(Int, Int), Strays>()
    for actual in all_roundings(region.actual, unit) {
      for recorded in all_roundings(region.recorded, unit)
          .filter(it => it.births == actual.births) {
        for nets, earlier in best {
          strays = earlier.plus(RegionAccounts { actual, recorded }, region, unit)
          key = (nets.0 + net_of(actual), nets.1 + net_of(recorded))
          next[key] = min(strays, next.get(key) else strays)
        }
      }
    }

    best = next
  }

  is_recorded_free = exact.sum(it => net_of(it.recorded)) != 0
  best.retain((nets, _) => nets.0 == 0 and (nets.1 == 0 or is_recorded_free))
  best.values().min() else panic("some rounding follows the rules")
}

test "as few openings as possible give way, and then as few closings" (seed: u32) {
  var rng = random.new(seed)
  for _ in 0..10 {
    count = 2 + rng.below(4)
    regions = List.filled_by(count, _ => {
      (
        1000 + rng.below(2) * rng.below(10),
        rng.below(2) * rng.below(10),
        rng.below(2) * rng.below(10),
      )
    })

    routes = List.filled_by(
      count,
      from => (Int(from), (from + 1 + rng.below(count - 1)) % count, rng.below(2) * rng.below(10)),
    )
    projection = first_month(regions, routes)
    (exact, rounded) = (projection.year().regions, projection.rounded_year(10).regions)
    expect_fewest_strays(rounded, exact, 10)
  }
}

fn expect_fewest_strays(rounded: [RegionAccounts], exact: [RegionAccounts], unit: Int) {
  var strays = Strays {}
  for at, region in rounded { strays = strays.plus(region, exact[at], unit) }
  expect strays == fewest_strays(exact, unit)
}

// Returns accounts with the given births, many of whose counts are multiples of 10 and can't give
// way.
fn tight_accounts(edit rng: random.Rng, births: [Int], do_cancel: Bool) -> List<Account> {
  var accounts = births.map(people => {
    Account {
      opening: 100 + rng.below(2) * rng.below(10),
      births: people,
      deaths: rng.below(3) / 2 * rng.below(10),
    }
  })

  for _ in 0..rng.below(births.size + 1) {
    people = rng.below(10)
    accounts[rng.below(2)].departures += people
    accounts[rng.below(births.size)].arrivals += if do_cancel { people } else { rng.below(10) }
  }

  accounts.map(account => balanced(account))
}

test "any two sets of accounts add up with the same births, and the fewest give way" (seed: u32) {
  set_time_limit(120s)
  var rng = random.new(seed)
  for _ in 0..40 {
    births = List.filled_by(2 + rng.below(7), _ => rng.below(2) * rng.below(10))
    actual = tight_accounts(edit rng, births, true)
    do_cancel = rng.below(3) > 0
    recorded = tight_accounts(edit rng, births, do_cancel)
    unit = [2, 4, 10, 10, 20][rng.below(5)]
    rounded = round_accounts(actual, recorded, unit)
    expect_regions_rounded(side_by_side(rounded.0, rounded.1), side_by_side(actual, recorded), unit)
    expect_fewest_strays(side_by_side(rounded.0, rounded.1), side_by_side(actual, recorded), unit)
  }
}

fn side_by_side(actual: [Account], recorded: [Account]) -> List<RegionAccounts> {
  List.filled_by(actual.size, at => RegionAccounts { actual: actual[at], recorded: recorded[at] })
}

test "births give way in accounts that would have balanced, but only to save a closing" {
  actual = balanced(Account { opening: 1000, births: 45, deaths: 45 })
  stuck = balanced(Account { opening: 1040, births: 45 })
  expect round_accounts([actual], [stuck], 100).0
    == [Account { opening: 1000, births: 100, deaths: 100, closing: 1000 }]

  free = balanced(Account { ..stuck, arrivals: 1 })
  expect round_accounts([actual], [free], 100).0 == [Account { opening: 1000, closing: 1000 }]
}
