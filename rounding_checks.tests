// Says what rounded figures have to be, without using any of the code that rounds them.

import ./books { Account, RegionAccounts }
import ./gaps { Gap }

// Returns the nearest multiple, with a half going up. The code works that out another way.
pub fn plain_nearest(people: Int, unit: Int) -> Int {
  Int((2 * i128(people) + unit) / (2 * i128(unit)) * unit)
}

// Expects counts to be rounded, and to be the nearest multiples if those would follow the rules.
fn expect_rounded(rounded: [Int], exact: [Int], unit: Int, adds_up: fn([Int]) -> Bool) {
  expect rounded.size == exact.size and adds_up(rounded)
  for at, people in rounded {
    expect people >= 0 and people % unit == 0 and (people - exact[at]).abs() < unit
  }

  closest = exact.map(people => plain_nearest(people, unit))
  if adds_up(closest) { expect rounded == closest }
}

// Fills in the closing.
pub fn balanced(account: Account) -> Account {
  change = account.births + account.arrivals - account.deaths - account.departures
  Account { ..account, closing: account.opening + change }
}

pub fn counts_of(accounts: [Account]) -> List<Int> {
  accounts.flat_map(it => [
    it.opening,
    it.births,
    it.deaths,
    it.arrivals,
    it.departures,
    it.closing,
  ])
}

pub fn is_net_zero(counts: [Int]) -> Bool { counts.chunks(6).map(it => it[3] - it[4]).sum() == 0 }

fn do_add_up(counts: [Int], exact: [Account]) -> Bool {
  counts.chunks(6).all(it => it[0] + it[1] - it[2] + it[3] - it[4] == it[5])
    and (is_net_zero(counts) or not is_net_zero(counts_of(exact)))
}

pub fn expect_accounts_rounded(rounded: [Account], exact: [Account], unit: Int) {
  expect_rounded(counts_of(rounded), counts_of(exact), unit, counts => do_add_up(counts, exact))
}

pub fn expect_regions_rounded(rounded: [RegionAccounts], exact: [RegionAccounts], unit: Int) {
  expect rounded.all(it => it.actual.births == it.recorded.births)
  (actual, recorded) = (exact.map(it => it.actual), exact.map(it => it.recorded))
  expect_kind_rounded(rounded.map(it => it.actual), actual, recorded, unit)
  expect_kind_rounded(rounded.map(it => it.recorded), recorded, actual, unit)
}

// Nearest multiples that add up may only be left if the other kind's don't, and some births gave
// way.
fn expect_kind_rounded(rounded: [Account], exact: [Account], other: [Account], unit: Int) {
  is_other_content = do_add_up(counts_of(other).map(people => plain_nearest(people, unit)), other)
  expect_rounded(counts_of(rounded), counts_of(exact), unit, counts => {
    has_same_births = counts.chunks(6).map(it => it[1]) == rounded.map(it => it.births)
    do_add_up(counts, exact) and (is_other_content or has_same_births)
  })
}

fn counts_in(gap: Gap) -> List<Int> {
  sides = [gap.departures, gap.arrivals].flat_map(it => {
    [
      it.counted,
      it.waiting_at_opening,
      it.waiting_at_closing,
      it.returned_early,
      it.moved_on,
      it.died,
      it.already_resident,
      it.other_origin,
    ]
  })

  [gap.moves, gap.matched] + sides
}

pub fn expect_gaps_rounded(rounded: [Gap], exact: [Gap], unit: Int) {
  var kept = List<Gap>()
  for gap in exact {
    (from, to) = (gap.from, gap.to)
    found = rounded.first_where(it => it.from == from and it.to == to) else Gap { from, to }
    if counts_in(found).any(people => people != 0) { kept.push(found) }
    expect_rounded(counts_in(found), counts_in(gap), unit, counts => {
      counts[2..].chunks(8).all(it => it[0] + it[1] == counts[1] + it[2..].sum())
    })

    expect [found.moves, found.matched, found.departures.counted, found.arrivals.counted]
      == [gap.moves, gap.matched, gap.departures.counted, gap.arrivals.counted].map(
        people => plain_nearest(people, unit)
      )
  }

  expect rounded == kept
}
