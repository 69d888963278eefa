// Rounds a year's accounts for publication.
//
// Each count is the nearest multiple of the unit, unless the accounts then wouldn't add up. In that
// case some take the multiple on their other side.

part proofs/rounded_accounts

import ./books { Account, RegionAccounts }
import ./choices { Choice, Nets, Point, Room, can_cancel, cheapest_that_cancel, fill, offers }
import ./multiples {
  Span, Unit, closest, is_multiple, is_rounded, multiples_combine, nearest, next_nearest,
  roundings_are_the_ends, spans_combine,
}

pub spec fn is_account_rounded(rounded: Account, exact: Account, unit: Unit) -> Bool {
  is_rounded(rounded.opening, exact.opening, unit)
    and is_rounded(rounded.births, exact.births, unit)
    and is_rounded(rounded.deaths, exact.deaths, unit)
    and is_rounded(rounded.arrivals, exact.arrivals, unit)
    and is_rounded(rounded.departures, exact.departures, unit)
    and is_rounded(rounded.closing, exact.closing, unit)
}

// These say what rounding each count by itself gives, and whether that adds up.
pub spec fn is_account_nearest(rounded: Account, exact: Account, unit: Unit) -> Bool {
  rounded.opening == closest(exact.opening, unit)
    and rounded.births == closest(exact.births, unit)
    and rounded.deaths == closest(exact.deaths, unit)
    and rounded.arrivals == closest(exact.arrivals, unit)
    and rounded.departures == closest(exact.departures, unit)
    and rounded.closing == closest(exact.closing, unit)
}

spec fn nearest_net(exact: Account, unit: Unit) -> Int {
  closest(exact.arrivals, unit) - closest(exact.departures, unit)
}

spec fn does_nearest_balance(exact: Account, unit: Unit) -> Bool {
  closest(exact.closing, unit)
    == closest(exact.opening, unit)
      + closest(exact.births, unit)
      - closest(exact.deaths, unit)
      + nearest_net(exact, unit)
}

pub spec fn do_nearest_add_up(accounts: [Account], unit: Unit) -> Bool {
  (every account in accounts { does_nearest_balance(account, unit) })
    and (accounts.sum(account => nearest_net(account, unit)) == 0 or not do_moves_cancel(accounts))
}

pub spec fn do_moves_cancel(accounts: [Account]) -> Bool {
  accounts.sum(account => account.arrivals - account.departures) == 0
}

spec fn are_nearest(rounded: [Account], exact: [Account], unit: Unit) -> Bool {
  rounded.size == exact.size
    and every at, account in rounded { is_account_nearest(account, exact[at], unit) }
}

// Says that each account still balances, and that the moves still cancel if the exact ones do.
spec fn are_rounded(rounded: [Account], exact: [Account], unit: Unit) -> Bool {
  rounded.size == exact.size
    and (do_moves_cancel(rounded) or not do_moves_cancel(exact))
    and every at, account in rounded {
      account.is_balanced() and is_account_rounded(account, exact[at], unit)
    }
}

spec fn is_consistent(region: RegionAccounts) -> Bool {
  region.actual.is_balanced()
    and region.recorded.is_balanced()
    and region.actual.births == region.recorded.births
}

spec fn all_actual(regions: [RegionAccounts]) -> List<Account> {
  regions.map(region => region.actual)
}

spec fn all_recorded(regions: [RegionAccounts]) -> List<Account> {
  regions.map(region => region.recorded)
}

// Rounds the regions' accounts. As few openings as possible leave their nearest multiple, and then
// as few closings.
pub fn round_accounts(exact: [RegionAccounts], unit: Unit) -> List<RegionAccounts> {
  proved require every region in exact { is_consistent(region) }

  claim terminates
  claim are_rounded(all_actual(result), all_actual(exact), unit)
    and are_rounded(all_recorded(result), all_recorded(exact), unit)
  claim every region in result { region.actual.births == region.recorded.births }
  claim if all_actual(exact) == all_recorded(exact) { all_actual(result) == all_recorded(result) }
  claim if do_nearest_add_up(all_actual(exact), unit)
      and do_nearest_add_up(all_recorded(exact), unit) {
    are_nearest(all_actual(result), all_actual(exact), unit)
      and are_nearest(all_recorded(result), all_recorded(exact), unit)
  }

  kinds = Kinds {
    actual: Kind.new(exact.map(region => region.actual), unit),
    recorded: Kind.new(exact.map(region => region.recorded), unit),
  }

  if kinds.actual.do_nearest_add_up and kinds.recorded.do_nearest_add_up {
    return exact.map(region => RegionAccounts {
      actual: round_account(region.actual, none_giving_way, unit),
      recorded: round_account(region.recorded, none_giving_way, unit),
    })
  }

  chosen = choose_roundings(exact, kinds, unit)

  // Kinds that are alike are rounded equally well, but ties could have gone different ways.
  are_alike = exact.all(region => region.actual == region.recorded)
  rounded = chosen.map(choice => RegionAccounts {
    actual: choice.accounts.actual,
    recorded: if are_alike { choice.accounts.actual } else { choice.accounts.recorded },
  })

  proof nets_are_the_moves(chosen, kinds, rounded)
  prove if are_alike {
    all_actual(exact) == all_recorded(exact) and all_actual(rounded) == all_recorded(rounded)
  }

  rounded
}

// Returns the cheapest rounding of each region with which the moves cancel.
fn choose_roundings(exact: [RegionAccounts], kinds: Kinds, unit: Unit) -> List<Choice> {
  proved require every region in exact { is_consistent(region) }
  proved require kinds.actual.do_moves_cancel == do_moves_cancel(all_actual(exact))
  proved require kinds.recorded.do_moves_cancel == do_moves_cancel(all_recorded(exact))

  claim result.size == exact.size
  claim every at, choice in result { is_choice_for(choice, exact[at], kinds, unit) }
  claim result.sum(each => each.nets.actual) == 0 and result.sum(each => each.nets.recorded) == 0

  choices = exact.map(region => choices_for(region, kinds, unit))
  spec rooms = exact.map(region => room_of(region, kinds, unit))
  proof exact_nets_cancel(exact, kinds, rooms)
  cheapest_that_cancel(choices, proof_only(rooms), unit)
}

// What's true of all the accounts of one kind, which is actual or recorded.
data Kind { do_moves_cancel: Bool, do_nearest_add_up: Bool }

data Kinds { actual: Kind, recorded: Kind }

fn Kind.new(accounts: [Account], unit: Unit) -> Kind {
  claim result.do_moves_cancel == do_moves_cancel(accounts)
  claim result.do_nearest_add_up == do_nearest_add_up(accounts, unit)

  cancel = net_moves(accounts) == 0
  rounded = all_nearest(accounts, unit)
  Kind {
    do_moves_cancel: cancel,
    do_nearest_add_up: rounded.all(each => balances(each))
      and (not cancel or net_moves(rounded) == 0),
  }
}

fn net_moves(accounts: [Account]) -> i128 {
  claim result == accounts.sum(account => account.arrivals - account.departures)

  accounts.sum(account => i128(account.arrivals) - account.departures)
}

// Returns an account's part in the moves that have to cancel.
fn Kind.net(self, account: Account) -> i128 {
  if @do_moves_cancel { i128(account.arrivals) - account.departures } else { 0 }
}

fn balances(account: Account) -> Bool {
  claim result == account.is_balanced()

  i128(account.opening) + account.births + account.arrivals
    == i128(account.closing) + account.deaths + account.departures
}

fn all_nearest(accounts: [Account], unit: Unit) -> List<Account> {
  claim are_nearest(result, accounts, unit)
  claim result.sum(account => account.arrivals - account.departures)
    == accounts.sum(account => nearest_net(account, unit))

  rounded = accounts.map(account => round_account(account, none_giving_way, unit))
  rounded
}

spec fn is_choice_for(choice: Choice, exact: RegionAccounts, kinds: Kinds, unit: Unit) -> Bool {
  rounded = choice.accounts
  rounded.actual.is_balanced()
    and rounded.recorded.is_balanced()
    and is_account_rounded(rounded.actual, exact.actual, unit)
    and is_account_rounded(rounded.recorded, exact.recorded, unit)
    and rounded.actual.births == rounded.recorded.births
    and choice.nets.actual == kinds.actual.net(rounded.actual)
    and choice.nets.recorded == kinds.recorded.net(rounded.recorded)
}

// Returns the ways to round one region's accounts that give both the same births.
fn choices_for(exact: RegionAccounts, kinds: Kinds, unit: Unit) -> List<Choice> {
  proved require is_consistent(exact)

  claim every choice in result { is_choice_for(choice, exact, kinds, unit) }
  claim not result.is_empty() and fill(result, room_of(exact, kinds, unit), unit)

  var choices = List<Choice>()
  actuals = kinds.actual.roundings(exact.actual, unit)
  recordeds = kinds.recorded.roundings(exact.recorded, unit)
  for i, actual in actuals {
    for j, recorded in recordeds {
      invariant every earlier in actuals[..i] { has_pairs_of(choices, kinds, earlier, recordeds) }
      invariant has_pairs_of(choices, kinds, actual, recordeds[..j])

      if actual.births != recorded.births { continue }
      choices.push(Choice {
        accounts: RegionAccounts { actual, recorded },
        nets: Nets { actual: kinds.actual.net(actual), recorded: kinds.recorded.net(recorded) },
        cost: kinds.actual.cost(actual, exact.actual, unit)
          + kinds.recorded.cost(recorded, exact.recorded, unit),
      })
    }
  }

  proof choices_fill_the_room(choices, kinds, actuals, recordeds, exact, unit)
  choices
}

// A set of an account's six counts, with a bit for each that doesn't take its nearest multiple.
type GivingWay = Int where none_giving_way <= it <= all_giving_way

const none_giving_way = 0b000000
const all_giving_way = 0b111111

// Returns an account's cheapest rounding that balances, for each births and net that it can have.
fn Kind.roundings(self, exact: Account, unit: Unit) -> List<Account> {
  claim every account in result {
    account.is_balanced() and is_account_rounded(account, exact, unit)
  }

  claim @are_all_roundings(result, exact, unit)

  var best = List<Account>()
  for giving_way in none_giving_way..(all_giving_way + 1) {
    invariant every counts: Counts {
      was_tried = counts.round(exact, unit) and counts.giving_way(exact, unit) < giving_way
      not was_tried or @finds(@outline(counts), best)
    }

    account = round_account(exact, giving_way, unit)
    if not balances(account) { continue }

    rival = best.find_where(each => each.births == account.births and @net(each) == @net(account))
    if rival is some(at) {
      if @cost(account, exact, unit) < @cost(best[at], exact, unit) { best[at] = account }
    } else {
      best.push(account)
    }
  }

  best
}

fn round_account(exact: Account, giving_way: GivingWay, unit: Unit) -> Account {
  claim is_account_rounded(result, exact, unit)
  claim if giving_way == none_giving_way { is_account_nearest(result, exact, unit) }

  claim Counts.from(result).take_sides(exact, giving_way, unit)

  // No other rounding has the same counts give way.
  claim every counts: Counts {
    if counts.round(exact, unit) and counts.giving_way(exact, unit) == giving_way {
      counts == Counts.from(result)
    }
  } by {
    sides_decide_an_account(counts, Counts.from(result), exact, giving_way, unit)
  }

  Account {
    opening: round_count(exact.opening, (giving_way & 1) != 0, unit),
    births: round_count(exact.births, (giving_way & 2) != 0, unit),
    deaths: round_count(exact.deaths, (giving_way & 4) != 0, unit),
    arrivals: round_count(exact.arrivals, (giving_way & 8) != 0, unit),
    departures: round_count(exact.departures, (giving_way & 16) != 0, unit),
    closing: round_count(exact.closing, (giving_way & 32) != 0, unit),
  }
}

fn round_count(people: Int, gives_way: Bool, unit: Unit) -> Int {
  claim is_rounded(result, people, unit) and (gives_way or result == closest(people, unit))
  claim takes_side(result, people, gives_way, unit)

  if gives_way { next_nearest(people, unit) } else { nearest(people, unit) }
}

// A count that gives way costs its distance from the exact one, and so many units more if it's one
// of these. One rounding leads to another by changes of at most nine counts, so each outweighs
// those before it.
const balanced_flow_penalty = 10
const closing_penalty = 1000
const opening_penalty = 100_000

// A kind whose nearest multiples add up keeps them, rather than spare the other kind's flows.
fn Kind.cost(self, rounded: Account, exact: Account, unit: Unit) -> i128 {
  flow_penalty = if @do_nearest_add_up { balanced_flow_penalty } else { 0 }
  counts = [
    (rounded.opening, exact.opening, opening_penalty),
    (rounded.births, exact.births, flow_penalty),
    (rounded.deaths, exact.deaths, flow_penalty),
    (rounded.arrivals, exact.arrivals, flow_penalty),
    (rounded.departures, exact.departures, flow_penalty),
    (rounded.closing, exact.closing, closing_penalty),
  ]

  counts.sum(((multiple, people, penalty)) => {
    gives_way = multiple != nearest(people, unit)
    if gives_way { (multiple - people).abs() + i128(penalty) * unit } else { 0 }
  })
}
