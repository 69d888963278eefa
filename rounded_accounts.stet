// Rounds a year's accounts for publication.
//
// Each count is the nearest multiple of the unit, unless the accounts then wouldn't add up. In that
// case some take the multiple on their other side.

import ./books { Account }
import ./choices { Choice, Nets, cheapest_that_cancel }
import ./multiples { Unit, closest, is_rounded, nearest, next_nearest, plus }

// In the accounts, a count that gives way costs up to a unit, and so many more if it's one of
// these. One rounding leads to another by changes of at most nine counts, so each outweighs those
// before it.
const balanced_flow_penalty = 10
const closing_penalty = 1000
const opening_penalty = 100_000

pub spec fn is_account_rounded(rounded: Account, exact: Account, unit: Unit) -> Bool {
  is_rounded(rounded.opening, exact.opening, unit)
    and is_rounded(rounded.births, exact.births, unit)
    and is_rounded(rounded.deaths, exact.deaths, unit)
    and is_rounded(rounded.arrivals, exact.arrivals, unit)
    and is_rounded(rounded.departures, exact.departures, unit)
    and is_rounded(rounded.closing, exact.closing, unit)
}

// These say what rounding each count by itself gives, and whether that adds up.
pub spec fn is_account_nearest(rounded: Account, exact: Account, unit: Unit) -> Bool {
  rounded.opening == closest(exact.opening, unit)
    and rounded.births == closest(exact.births, unit)
    and rounded.deaths == closest(exact.deaths, unit)
    and rounded.arrivals == closest(exact.arrivals, unit)
    and rounded.departures == closest(exact.departures, unit)
    and rounded.closing == closest(exact.closing, unit)
}

spec fn nearest_net(exact: Account, unit: Unit) -> Int {
  closest(exact.arrivals, unit) - closest(exact.departures, unit)
}

spec fn does_nearest_balance(exact: Account, unit: Unit) -> Bool {
  closest(exact.closing, unit)
    == closest(exact.opening, unit)
      + closest(exact.births, unit)
      - closest(exact.deaths, unit)
      + nearest_net(exact, unit)
}

pub spec fn do_nearest_add_up(accounts: [Account], unit: Unit) -> Bool {
  (every account in accounts { does_nearest_balance(account, unit) })
    and (accounts.sum(account => nearest_net(account, unit)) == 0 or not do_moves_cancel(accounts))
}

pub spec fn do_moves_cancel(accounts: [Account]) -> Bool {
  accounts.sum(account => account.arrivals - account.departures) == 0
}

spec fn are_nearest(rounded: [Account], exact: [Account], unit: Unit) -> Bool {
  rounded.size == exact.size
    and every at, account in rounded { is_account_nearest(account, exact[at], unit) }
}

// Says that each account still balances, and that the moves still cancel if the exact ones do.
spec fn are_rounded(rounded: [Account], exact: [Account], unit: Unit) -> Bool {
  rounded.size == exact.size
    and (do_moves_cancel(rounded) or not do_moves_cancel(exact))
    and every at, account in rounded {
      account.is_balanced() and is_account_rounded(account, exact[at], unit)
    }
}

// Rounds the regions' actual accounts and their recorded ones, and returns them in that order. As
// few openings as possible leave their nearest multiple, and then as few closings.
pub fn round_accounts(
  actual: [Account],
  recorded: [Account],
  unit: Unit,
) -> (List<Account>, List<Account>) {
  proved require actual.size == recorded.size
  proved require every at, account in actual { account.births == recorded[at].births }

  claim are_rounded(result.0, actual, unit) and are_rounded(result.1, recorded, unit)
  claim every at, account in result.0 { account.births == result.1[at].births }
  claim if actual == recorded { result.0 == result.1 }
  claim if do_nearest_add_up(actual, unit) and do_nearest_add_up(recorded, unit) {
    are_nearest(result.0, actual, unit) and are_nearest(result.1, recorded, unit)
  }

  sides = (Side.new(actual, unit), Side.new(recorded, unit))
  if sides.0.do_nearest_add_up and sides.1.do_nearest_add_up {
    return (all_nearest(actual, unit), all_nearest(recorded, unit))
  }

  choices = List.filled_by(actual.size, at => choices_for(actual[at], recorded[at], sides, unit))
  chosen = cheapest_that_cancel(choices, unit)
  prove every at, choice in chosen { is_choice_for(choice, actual[at], recorded[at], sides, unit) }

  rounded = (chosen.map(each => each.actual), chosen.map(each => each.recorded))
  prove if sides.0.do_moves_cancel { do_moves_cancel(rounded.0) } by {
    sums_agree(rounded.0, each => each.arrivals - each.departures, chosen, each => each.nets.actual)
  }

  prove if sides.1.do_moves_cancel { do_moves_cancel(rounded.1) } by {
    sums_agree(
      rounded.1,
      each => each.arrivals - each.departures,
      chosen,
      each => each.nets.recorded,
    )
  }

  // Sides that are alike are rounded equally well, but ties could have gone different ways.
  if actual == recorded { (rounded.0, rounded.0) } else { rounded }
}

// What's true of all the actual accounts together, or of all the recorded ones.
data Side { do_moves_cancel: Bool, do_nearest_add_up: Bool }

fn Side.new(accounts: [Account], unit: Unit) -> Side {
  claim result.do_moves_cancel == do_moves_cancel(accounts)
  claim result.do_nearest_add_up == do_nearest_add_up(accounts, unit)

  cancel = net_moves(accounts) == 0
  rounded = all_nearest(accounts, unit)
  Side {
    do_moves_cancel: cancel,
    do_nearest_add_up: rounded.all(each => balances(each))
      and (not cancel or net_moves(rounded) == 0),
  }
}

fn net_moves(accounts: [Account]) -> i128 {
  claim result == accounts.sum(account => account.arrivals - account.departures)

  accounts.sum(account => i128(account.arrivals) - account.departures)
}

// Returns an account's part in the moves that have to cancel.
fn Side.net(self, account: Account) -> i128 {
  if @do_moves_cancel { i128(account.arrivals) - account.departures } else { 0 }
}

fn balances(account: Account) -> Bool {
  claim result == account.is_balanced()

  i128(account.opening) + account.births + account.arrivals
    == i128(account.closing) + account.deaths + account.departures
}

fn all_nearest(accounts: [Account], unit: Unit) -> List<Account> {
  claim are_nearest(result, accounts, unit)
  claim result.sum(account => account.arrivals - account.departures)
    == accounts.sum(account => nearest_net(account, unit))

  rounded = accounts.map(account => round_account(account, 0, unit))
  rounded
}

proof fn sums_agree<A: Exact, B: Exact>(a: [A], f: fn(A) -> Int, b: [B], g: fn(B) -> Int) {
  require a.size == b.size and every at in 0..a.size { f(a[at]) == g(b[at]) }

  claim a.sum(f) == b.sum(g)

  if a.size > 0 { sums_agree(a[..a.size - 1], f, b[..b.size - 1], g) }
}

spec fn is_choice_for(
  choice: Choice,
  actual: Account,
  recorded: Account,
  sides: (Side, Side),
  unit: Unit,
) -> Bool {
  choice.actual.is_balanced()
    and choice.recorded.is_balanced()
    and is_account_rounded(choice.actual, actual, unit)
    and is_account_rounded(choice.recorded, recorded, unit)
    and choice.actual.births == choice.recorded.births
    and choice.nets.actual == sides.0.net(choice.actual)
    and choice.nets.recorded == sides.1.net(choice.recorded)
}

// Returns the ways to round one region's accounts that give both the same births.
fn choices_for(
  actual: Account,
  recorded: Account,
  sides: (Side, Side),
  unit: Unit,
) -> List<Choice> {
  claim every choice in result { is_choice_for(choice, actual, recorded, sides, unit) }

  var choices = List<Choice>()
  others = sides.1.roundings(recorded, unit)
  for one in sides.0.roundings(actual, unit) {
    for other in others {
      if one.births != other.births { continue }
      choices.push(Choice {
        actual: one,
        recorded: other,
        nets: Nets { actual: sides.0.net(one), recorded: sides.1.net(other) },
        cost: sides.0.cost(one, actual, unit) + sides.1.cost(other, recorded, unit),
      })
    }
  }

  choices
}

// Returns an account's cheapest rounding that balances, for each births and net that it can have.
fn Side.roundings(self, exact: Account, unit: Unit) -> List<Account> {
  claim every account in result {
    account.is_balanced() and is_account_rounded(account, exact, unit)
  }

  var best = List<Account>()
  for giving_way in 0..64 {
    account = round_account(exact, giving_way, unit)
    if not balances(account) { continue }

    rival = best.find_where(each => each.births == account.births and @net(each) == @net(account))
    if rival is some(at) {
      if @cost(account, exact, unit) < @cost(best[at], exact, unit) { best[at] = account }
    } else {
      best.push(account)
    }
  }

  best
}

// `giving_way` has a bit for each count that doesn't take its nearest multiple.
fn round_account(exact: Account, giving_way: Int, unit: Unit) -> Account {
  claim is_account_rounded(result, exact, unit)
  claim if giving_way == 0 { is_account_nearest(result, exact, unit) }

  Account {
    opening: round_count(exact.opening, (giving_way & 1) != 0, unit),
    births: round_count(exact.births, (giving_way & 2) != 0, unit),
    deaths: round_count(exact.deaths, (giving_way & 4) != 0, unit),
    arrivals: round_count(exact.arrivals, (giving_way & 8) != 0, unit),
    departures: round_count(exact.departures, (giving_way & 16) != 0, unit),
    closing: round_count(exact.closing, (giving_way & 32) != 0, unit),
  }
}

fn round_count(people: Int, gives_way: Bool, unit: Unit) -> Int {
  claim is_rounded(result, people, unit) and (gives_way or result == closest(people, unit))

  if gives_way { next_nearest(people, unit) } else { nearest(people, unit) }
}

// A side whose nearest multiples add up keeps them, rather than spare the other side's flows.
fn Side.cost(self, rounded: Account, exact: Account, unit: Unit) -> i128 {
  flow_penalty = if @do_nearest_add_up { balanced_flow_penalty } else { 0 }
  counts = [
    (rounded.opening, exact.opening, opening_penalty),
    (rounded.births, exact.births, flow_penalty),
    (rounded.deaths, exact.deaths, flow_penalty),
    (rounded.arrivals, exact.arrivals, flow_penalty),
    (rounded.departures, exact.departures, flow_penalty),
    (rounded.closing, exact.closing, closing_penalty),
  ]

  counts.sum(((multiple, people, penalty)) => {
    term = plus(people, unit)
    if multiple == term.preferred { 0 } else { term.cost + i128(penalty) * unit }
  })
}
