// Tries every rounding of a year's accounts, to find the fewest populations that have to give way.

import ./books { Account, RegionAccounts }
import ./rounding_checks { balanced, counts_of, plain_nearest }

// How many openings, and how many closings, aren't the nearest multiple.
data Strays { openings: Int = 0, closings: Int = 0 }

Strays is Ordered

fn Strays.plus(self, rounded: RegionAccounts, exact: RegionAccounts, unit: Int) -> Strays {
  pairs = [(rounded.actual, exact.actual), (rounded.recorded, exact.recorded)]
  Strays {
    openings: @openings + pairs.count(it => it.0.opening != plain_nearest(it.1.opening, unit)),
    closings: @closings + pairs.count(it => it.0.closing != plain_nearest(it.1.closing, unit)),
  }
}

// Returns every rounding of an account that balances.
fn all_roundings(exact: Account, unit: Int) -> List<Account> {
  counts = counts_of([exact])
  var found = List<Account>()
  for ups in 0..32 {
    [opening, births, deaths, arrivals, departures] = List.filled_by(5, at => {
      (counts[at] + ((ups >> at) & 1) * (unit - 1)) / unit * unit
    }) else panic("there are five")

    account = balanced(Account { opening, births, deaths, arrivals, departures })
    if (account.closing - exact.closing).abs() < unit { found.push_unique(account) }
  }

  found
}

fn net_of(account: Account) -> Int { account.arrivals - account.departures }

// Tries every rounding that follows the rules. It keeps the best for each total of the moves so
// far.
fn fewest_strays(exact: [RegionAccounts], unit: Int) -> Strays {
  var best = Map.of_pairs([((0, 0), Strays {})])
  for region in exact {
    var next = Map<(Int, Int), Strays>()
    for actual in all_roundings(region.actual, unit) {
      for recorded in all_roundings(region.recorded, unit)
          .filter(it => it.births == actual.births) {
        for nets, earlier in best {
          strays = earlier.plus(RegionAccounts { actual, recorded }, region, unit)
          key = (nets.0 + net_of(actual), nets.1 + net_of(recorded))
          next[key] = min(strays, next.get(key) else strays)
        }
      }
    }

    best = next
  }

  is_recorded_free = exact.sum(it => net_of(it.recorded)) != 0
  best.retain((nets, _) => nets.0 == 0 and (nets.1 == 0 or is_recorded_free))
  best.values().min() else panic("some rounding follows the rules")
}

pub fn expect_fewest_strays(rounded: [RegionAccounts], exact: [RegionAccounts], unit: Int) {
  var strays = Strays {}
  for at, region in rounded { strays = strays.plus(region, exact[at], unit) }
  expect strays == fewest_strays(exact, unit)
}
