// Rounds a year's figures for publication.
//
// Each count is the nearest multiple of the unit, unless the figures then wouldn't add up. In that
// case some take the multiple on their other side.

import ./books { Account }
import ./gaps { Gap, Tally }
import ./multiples { Term, Unit, fit, minus, nearest, plus }

// A closing figure is published again as the next year's opening, so these give way after the
// flows. Each weight is enough to outweigh all of an account's lighter counts.
const closing_weight = 10
const opening_weight = 100

// Rounds an account for each region. Each still balances, and if the moves among them leave the
// total as it was, so do the rounded moves.
pub fn round_accounts(accounts: [Account], unit: Unit) -> List<Account> {
  terms = accounts.map(account => net_moves(account, unit))
  do_moves_cancel = terms.sum(term => i128(term.exact)) == 0
  nets = if do_moves_cancel {
    fit(terms, 0, unit).multiples
  } else {
    terms.map(term => term.preferred)
  }

  List.filled_by(accounts.size, at => round_account(accounts[at], nets[at], unit).account)
}

// Returns arrivals minus departures, which would rather be rounded the way that suits the account.
fn net_moves(account: Account, unit: Unit) -> Term {
  exact = account.arrivals - account.departures
  (down, up) = (exact.round_down(unit), exact.round_up(unit))
  saving = round_account(account, down, unit).cost - round_account(account, up, unit).cost
  Term { exact, preferred: if saving > 0 { up } else { down }, cost: saving.abs() }
}

data RoundedAccount { account: Account, cost: i128 }

// Rounds an account whose arrivals minus departures have already been rounded to `net`.
fn round_account(exact: Account, net: Int, unit: Unit) -> RoundedAccount {
  moves = fit([plus(exact.arrivals, unit), minus(exact.departures, unit)], net, unit)
  others = [
    minus(exact.opening, unit, opening_weight),
    minus(exact.births, unit),
    plus(exact.deaths, unit),
    plus(exact.closing, unit, closing_weight),
  ]

  rest = fit(others, net, unit)
  account = Account {
    opening: -rest.multiples[0],
    births: -rest.multiples[1],
    deaths: rest.multiples[2],
    arrivals: moves.multiples[0],
    departures: -moves.multiples[1],
    closing: rest.multiples[3],
  }

  RoundedAccount { account, cost: moves.cost + rest.cost }
}

// Rounds gaps, and leaves out those that then have nothing in them. Only reasons give way, so two
// countries that counted the same still do.
pub fn round_gaps(gaps: [Gap], unit: Unit) -> List<Gap> {
  gaps.map(gap => round_gap(gap, unit)).filter(gap => gap != Gap { from: gap.from, to: gap.to })
}

fn round_gap(exact: Gap, unit: Unit) -> Gap {
  matched = nearest(exact.matched, unit)
  Gap {
    from: exact.from,
    to: exact.to,
    moves: nearest(exact.moves, unit),
    matched,
    departures: round_tally(exact.departures, matched, unit),
    arrivals: round_tally(exact.arrivals, matched, unit),
  }
}

// Rounds one side of a gap, whose `matched` has already been rounded.
fn round_tally(exact: Tally, matched: Int, unit: Unit) -> Tally {
  counted = nearest(exact.counted, unit)
  terms = [
    minus(exact.waiting_at_opening, unit, opening_weight),
    plus(exact.waiting_at_closing, unit, closing_weight),
    plus(exact.returned_early, unit),
    plus(exact.moved_on, unit),
    plus(exact.died, unit),
    plus(exact.already_resident, unit),
    plus(exact.other_origin, unit),
  ]

  reasons = fit(terms, counted - matched, unit).multiples
  Tally {
    counted,
    waiting_at_opening: -reasons[0],
    waiting_at_closing: reasons[1],
    returned_early: reasons[2],
    moved_on: reasons[3],
    died: reasons[4],
    already_resident: reasons[5],
    other_origin: reasons[6],
  }
}
