import random
import ./full_search { expect_fewest_strays }
import ./random_scenarios { random_count, random_unit }
import ./rounding_checks {
  balanced, counts_of, expect_accounts_rounded, expect_regions_rounded, is_net_zero, plain_nearest,
}

fn side_by_side(actual: [Account], recorded: [Account]) -> List<RegionAccounts> {
  List.filled_by(actual.size, at => RegionAccounts { actual: actual[at], recorded: recorded[at] })
}

fn rounded_actual(actual: [Account], recorded: [Account], unit: Unit) -> List<Account> {
  round_accounts(side_by_side(actual, recorded), unit).map(region => region.actual)
}

fn hundreds(accounts: [Account]) -> List<Account> {
  exact = accounts.map(account => balanced(account))
  rounded_actual(exact, exact, 100)
}

test "an account that wouldn't balance gives up a flow, and keeps its populations" {
  expect hundreds([Account { opening: 10_000, births: 130, deaths: 55 }])
    == [Account { opening: 10_000, births: 100, closing: 10_100 }]
  expect hundreds([Account { opening: 10_000, births: 140, deaths: 60 }])
    == [Account { opening: 10_000, births: 200, deaths: 100, closing: 10_100 }]
  expect hundreds([Account { opening: 10_049, births: 2 }])
    == [Account { opening: 10_000, births: 100, closing: 10_100 }]
}

test "rounded moves don't change the total, though the nearest ones would lose 100 people" {
  expect hundreds([
    Account { opening: 10_000, departures: 85 },
    Account { opening: 5000, arrivals: 40 },
    Account { opening: 5000, arrivals: 45 },
  ])
    == [
      Account { opening: 10_000, departures: 100, closing: 9900 },
      Account { opening: 5000, closing: 5000 },
      Account { opening: 5000, arrivals: 100, closing: 5100 },
    ]
}

test "a region that can keep its closing gives way before one that can't" {
  expect hundreds([
    Account { opening: 10_000, departures: 75 },
    Account { opening: 5000, arrivals: 30, deaths: 10 },
    Account { opening: 5000, arrivals: 45 },
  ])[1..]
    == [
      Account { opening: 5000, arrivals: 100, deaths: 100, closing: 5000 },
      Account { opening: 5000, closing: 5000 },
    ]
}

// Each of the five closes with exactly 100, and only 300 people can come to them.
test "an opening gives way if nothing else can" {
  sender = Account { opening: 300, departures: 300 }
  rounded = hundreds([sender] + List.filled(5, Account { opening: 40, arrivals: 60 }))
  expect rounded.map(account => account.opening) == [300, 100, 100, 0, 0, 0]
  expect rounded.map(account => account.arrivals) == [0, 0, 0, 100, 100, 100]
}

test "recorded moves that don't cancel aren't made to" {
  expect hundreds([Account { opening: 1000, departures: 40 }, Account { arrivals: 60 }])
    == [Account { opening: 1000, closing: 1000 }, Account { arrivals: 100, closing: 100 }]
}

test "any accounts add up when rounded, and are the nearest if those add up" (seed: u32) {
  var rng = random.new(seed)
  for _ in 0..20 {
    regions = 1 + rng.below(6)
    var accounts = List.filled_by(regions, _ => Account {
      opening: 3000 + random_count(edit rng),
      births: random_count(edit rng),
      deaths: random_count(edit rng),
    })

    is_recorded = rng.below(2) == 0
    for _ in 0..regions {
      people = random_count(edit rng)
      (from, to) = (rng.below(regions), rng.below(regions))
      accounts[from].departures += people
      accounts[to].arrivals += if is_recorded { random_count(edit rng) } else { people }
    }

    exact = accounts.map(account => balanced(account))
    unit = random_unit(edit rng)
    rounded = rounded_actual(exact, exact, unit)
    expect_accounts_rounded(rounded, exact, unit)

    // Only keeping the total can take a population from the nearest.
    if is_net_zero(counts_of(exact)) { continue }
    for at, account in rounded {
      expect account.opening == plain_nearest(exact[at].opening, unit)
      expect account.closing == plain_nearest(exact[at].closing, unit)
    }
  }
}

// Returns accounts with the given births, many of whose counts are multiples of 10 and can't give
// way.
fn tight_accounts(edit rng: random.Rng, births: [Int], do_cancel: Bool) -> List<Account> {
  var accounts = births.map(people => {
    Account {
      opening: 100 + rng.below(2) * rng.below(10),
      births: people,
      deaths: rng.below(3) / 2 * rng.below(10),
    }
  })

  for _ in 0..rng.below(births.size + 1) {
    people = rng.below(10)
    accounts[rng.below(2)].departures += people
    accounts[rng.below(births.size)].arrivals += if do_cancel { people } else { rng.below(10) }
  }

  accounts.map(account => balanced(account))
}

test "any two sets of accounts add up with the same births, and the fewest give way" (seed: u32) {
  set_time_limit(120s)
  var rng = random.new(seed)
  for _ in 0..40 {
    births = List.filled_by(2 + rng.below(7), _ => rng.below(2) * rng.below(10))
    actual = tight_accounts(edit rng, births, true)
    do_cancel = rng.below(3) > 0
    recorded = tight_accounts(edit rng, births, do_cancel)
    unit = [2, 4, 10, 10, 20][rng.below(5)]
    exact = side_by_side(actual, recorded)
    rounded = round_accounts(exact, unit)
    expect_regions_rounded(rounded, exact, unit)
    expect_fewest_strays(rounded, exact, unit)
  }
}

test "births give way in accounts that would have balanced, but only to save a closing" {
  actual = balanced(Account { opening: 1000, births: 45, deaths: 45 })
  stuck = balanced(Account { opening: 1040, births: 45 })
  expect rounded_actual([actual], [stuck], 100)
    == [Account { opening: 1000, births: 100, deaths: 100, closing: 1000 }]

  free = balanced(Account { ..stuck, arrivals: 1 })
  expect rounded_actual([actual], [free], 100) == [Account { opening: 1000, closing: 1000 }]
}
