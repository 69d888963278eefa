// Rounds a year's figures for publication.
//
// Each count is the nearest multiple of the unit, unless the figures then wouldn't add up. In that
// case some take the multiple on their other side.

import ./books { Account }
import ./gaps { Gap, Tally }
import ./multiples { Term, Unit, closest, fit, is_rounded, minus, multiples_add_up, nearest, plus }

// A closing figure is published again as the next year's opening, so these give way after the
// flows. Each weight is enough to outweigh all of an account's lighter counts.
const closing_weight = 10
const opening_weight = 100

pub spec fn is_account_rounded(rounded: Account, exact: Account, unit: Unit) -> Bool {
  is_rounded(rounded.opening, exact.opening, unit)
    and is_rounded(rounded.births, exact.births, unit)
    and is_rounded(rounded.deaths, exact.deaths, unit)
    and is_rounded(rounded.arrivals, exact.arrivals, unit)
    and is_rounded(rounded.departures, exact.departures, unit)
    and is_rounded(rounded.closing, exact.closing, unit)
}

spec fn is_tally_rounded(rounded: Tally, exact: Tally, unit: Unit) -> Bool {
  rounded.counted == closest(exact.counted, unit)
    and is_rounded(rounded.waiting_at_opening, exact.waiting_at_opening, unit)
    and is_rounded(rounded.waiting_at_closing, exact.waiting_at_closing, unit)
    and is_rounded(rounded.returned_early, exact.returned_early, unit)
    and is_rounded(rounded.moved_on, exact.moved_on, unit)
    and is_rounded(rounded.died, exact.died, unit)
    and is_rounded(rounded.already_resident, exact.already_resident, unit)
    and is_rounded(rounded.other_origin, exact.other_origin, unit)
}

pub spec fn is_gap_rounded(rounded: Gap, exact: Gap, unit: Unit) -> Bool {
  rounded.from == exact.from
    and rounded.to == exact.to
    and rounded.moves == closest(exact.moves, unit)
    and rounded.matched == closest(exact.matched, unit)
    and is_tally_rounded(rounded.departures, exact.departures, unit)
    and is_tally_rounded(rounded.arrivals, exact.arrivals, unit)
}

// These say what rounding each count by itself gives, and whether that adds up.
pub spec fn is_account_nearest(rounded: Account, exact: Account, unit: Unit) -> Bool {
  rounded.opening == closest(exact.opening, unit)
    and rounded.births == closest(exact.births, unit)
    and rounded.deaths == closest(exact.deaths, unit)
    and rounded.arrivals == closest(exact.arrivals, unit)
    and rounded.departures == closest(exact.departures, unit)
    and rounded.closing == closest(exact.closing, unit)
}

spec fn nearest_net(exact: Account, unit: Unit) -> Int {
  closest(exact.arrivals, unit) - closest(exact.departures, unit)
}

spec fn does_nearest_balance(exact: Account, unit: Unit) -> Bool {
  closest(exact.closing, unit)
    == closest(exact.opening, unit)
      + closest(exact.births, unit)
      - closest(exact.deaths, unit)
      + nearest_net(exact, unit)
}

pub spec fn do_nearest_add_up(accounts: [Account], unit: Unit) -> Bool {
  (every account in accounts { does_nearest_balance(account, unit) })
    and (accounts.sum(account => nearest_net(account, unit)) == 0 or not do_moves_cancel(accounts))
}

pub spec fn do_moves_cancel(accounts: [Account]) -> Bool {
  accounts.sum(account => account.arrivals - account.departures) == 0
}

// Rounds an account for each region. Each still balances, and if the moves among them leave the
// total as it was, so do the rounded moves.
pub fn round_accounts(accounts: [Account], unit: Unit) -> List<Account> {
  proved require every account in accounts { account.is_balanced() }

  claim result.size == accounts.size
  claim every at, account in result {
    account.is_balanced() and is_account_rounded(account, accounts[at], unit)
  }

  claim if do_moves_cancel(accounts) { do_moves_cancel(result) }
  claim if do_nearest_add_up(accounts, unit) {
    every at, account in result { is_account_nearest(account, accounts[at], unit) }
  }

  terms = accounts.map(account => net_moves(account, unit))
  is_total_kept = terms.sum(term => i128(term.exact)) == 0
  proof sums_agree(
    accounts,
    account => account.arrivals - account.departures,
    terms,
    term => term.exact,
  )
  prove if do_nearest_add_up(accounts, unit) {
    accounts.sum(account => nearest_net(account, unit)) == terms.sum(term => term.preferred)
  } by {
    sums_agree(accounts, account => nearest_net(account, unit), terms, term => term.preferred)
  }

  nets = if is_total_kept {
    fit(terms, 0, unit).multiples
  } else {
    terms.map(term => term.preferred)
  }

  rounded = List.filled_by(accounts.size, at => round_account(accounts[at], nets[at], unit).account)
  proof sums_agree(rounded, account => account.arrivals - account.departures, nets, net => net)
  rounded
}

proof fn sums_agree<A: Exact, B: Exact>(a: [A], f: fn(A) -> Int, b: [B], g: fn(B) -> Int) {
  require a.size == b.size and every at in 0..a.size { f(a[at]) == g(b[at]) }

  claim a.sum(f) == b.sum(g)

  if a.size > 0 { sums_agree(a[..a.size - 1], f, b[..b.size - 1], g) }
}

// Returns arrivals minus departures, which would rather be rounded the way that suits the account.
fn net_moves(account: Account, unit: Unit) -> Term {
  proved require account.is_balanced()

  claim result.exact == account.arrivals - account.departures
  claim is_rounded(result.preferred, result.exact, unit)
  claim if does_nearest_balance(account, unit) { result.preferred == nearest_net(account, unit) }

  exact = account.arrivals - account.departures
  (down, up) = (exact.round_down(unit), exact.round_up(unit))
  proof multiples_add_up(nearest_net(account, unit), down, unit)
  proof multiples_add_up(nearest_net(account, unit), up, unit)
  saving = round_account(account, down, unit).cost - round_account(account, up, unit).cost
  Term { exact, preferred: if saving > 0 { up } else { down }, cost: saving.abs() }
}

data RoundedAccount { account: Account, cost: i128 }

// Rounds an account whose arrivals minus departures have already been rounded to `net`.
fn round_account(exact: Account, net: Int, unit: Unit) -> RoundedAccount {
  proved require exact.is_balanced() and is_rounded(net, exact.arrivals - exact.departures, unit)

  claim result.account.is_balanced() and is_account_rounded(result.account, exact, unit)
  claim result.account.arrivals - result.account.departures == net
  claim if does_nearest_balance(exact, unit) and net == nearest_net(exact, unit) {
    result.cost == 0 and is_account_nearest(result.account, exact, unit)
  } else {
    result.cost > 0
  }

  moves = fit([plus(exact.arrivals, unit), minus(exact.departures, unit)], net, unit)
  others = [
    minus(exact.opening, unit, opening_weight),
    minus(exact.births, unit),
    plus(exact.deaths, unit),
    plus(exact.closing, unit, closing_weight),
  ]

  rest = fit(others, net, unit)
  account = Account {
    opening: -rest.multiples[0],
    births: -rest.multiples[1],
    deaths: rest.multiples[2],
    arrivals: moves.multiples[0],
    departures: -moves.multiples[1],
    closing: rest.multiples[3],
  }

  RoundedAccount { account, cost: moves.cost + rest.cost }
}

// Rounds gaps, and leaves out those that then have nothing in them. Only reasons give way, so two
// countries that counted the same still do.
pub fn round_gaps(gaps: [Gap], unit: Unit) -> List<Gap> {
  proved require every gap in gaps { gap.is_explained() and gap.has_nothing_negative() }

  claim every gap in result {
    gap.is_explained()
      and gap.has_nothing_negative()
      and any exact in gaps { is_gap_rounded(gap, exact, unit) }
  }

  gaps.map(gap => round_gap(gap, unit)).filter(gap => gap != Gap { from: gap.from, to: gap.to })
}

fn round_gap(exact: Gap, unit: Unit) -> Gap {
  proved require exact.is_explained()

  claim result.is_explained() and is_gap_rounded(result, exact, unit)
  claim if exact.has_nothing_negative() { result.has_nothing_negative() }

  Gap {
    from: exact.from,
    to: exact.to,
    moves: nearest(exact.moves, unit),
    matched: nearest(exact.matched, unit),
    departures: round_tally(exact.departures, exact.matched, unit),
    arrivals: round_tally(exact.arrivals, exact.matched, unit),
  }
}

fn round_tally(exact: Tally, matched: Int, unit: Unit) -> Tally {
  proved require exact.is_explained(matched)

  claim result.is_explained(closest(matched, unit)) and is_tally_rounded(result, exact, unit)

  counted = nearest(exact.counted, unit)
  terms = [
    minus(exact.waiting_at_opening, unit, opening_weight),
    plus(exact.waiting_at_closing, unit, closing_weight),
    plus(exact.returned_early, unit),
    plus(exact.moved_on, unit),
    plus(exact.died, unit),
    plus(exact.already_resident, unit),
    plus(exact.other_origin, unit),
  ]

  reasons = fit(terms, counted - nearest(matched, unit), unit).multiples

  // Without this the proof needs a long search.
  prove reasons.sum()
    == reasons[0] + reasons[1] + reasons[2] + reasons[3] + reasons[4] + reasons[5] + reasons[6]
  Tally {
    counted,
    waiting_at_opening: -reasons[0],
    waiting_at_closing: reasons[1],
    returned_early: reasons[2],
    moved_on: reasons[3],
    died: reasons[4],
    already_resident: reasons[5],
    other_origin: reasons[6],
  }
}
