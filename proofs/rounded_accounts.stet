// Proves that a region's choices leave out no nets that it could have, which the search relies on.
//
// An account can be rounded to some births and net moves just when those, and their sum, are within
// limits that its exact counts set. Two accounts' limits make the region's room.

part of rounded_accounts

// An account, with no limit on the size of its counts.
spec data Counts {
  opening: Int,
  births: Int,
  deaths: Int,
  arrivals: Int,
  departures: Int,
  closing: Int,
}

spec fn Counts.from(account: Account) -> Counts {
  Account { opening, births, deaths, arrivals, departures, closing } = account
  Counts { opening, births, deaths, arrivals, departures, closing }
}

spec fn Counts.round(self, exact: Account, unit: Unit) -> Bool {
  opaque

  @closing == @opening + @births + @arrivals - @deaths - @departures
    and is_rounded(@opening, exact.opening, unit)
    and is_rounded(@births, exact.births, unit)
    and is_rounded(@deaths, exact.deaths, unit)
    and is_rounded(@arrivals, exact.arrivals, unit)
    and is_rounded(@departures, exact.departures, unit)
    and is_rounded(@closing, exact.closing, unit)
}

spec fn Counts.giving_way(self, exact: Account, unit: Unit) -> Int {
  opaque

  claim none_giving_way <= result <= all_giving_way

  Int(@opening != closest(exact.opening, unit))
    + 2 * Int(@births != closest(exact.births, unit))
    + 4 * Int(@deaths != closest(exact.deaths, unit))
    + 8 * Int(@arrivals != closest(exact.arrivals, unit))
    + 16 * Int(@departures != closest(exact.departures, unit))
    + 32 * Int(@closing != closest(exact.closing, unit))
}

// Says that a count is the nearest multiple, or if it gives way, the one on its other side.
spec fn takes_side(rounded: Int, people: Int, gives_way: Bool, unit: Unit) -> Bool {
  opaque

  is_rounded(rounded, people, unit)
    and ((rounded != closest(people, unit)) == gives_way or rounded == people)
}

spec fn Counts.take_sides(self, exact: Account, giving_way: GivingWay, unit: Unit) -> Bool {
  takes_side(@opening, exact.opening, (giving_way & 1) != 0, unit)
    and takes_side(@births, exact.births, (giving_way & 2) != 0, unit)
    and takes_side(@deaths, exact.deaths, (giving_way & 4) != 0, unit)
    and takes_side(@arrivals, exact.arrivals, (giving_way & 8) != 0, unit)
    and takes_side(@departures, exact.departures, (giving_way & 16) != 0, unit)
    and takes_side(@closing, exact.closing, (giving_way & 32) != 0, unit)
}

proof fn a_side_decides_a_count(a: Int, b: Int, people: Int, gives_way: Bool, unit: Unit) {
  about takes_side(a, people, gives_way, unit), takes_side(b, people, gives_way, unit)

  claim if takes_side(a, people, gives_way, unit) and takes_side(b, people, gives_way, unit) {
    a == b
  }
}

proof fn sides_decide_an_account(
  a: Counts,
  b: Counts,
  exact: Account,
  giving_way: GivingWay,
  unit: Unit,
) {
  require a.round(exact, unit), a.giving_way(exact, unit) == giving_way
  require b.take_sides(exact, giving_way, unit)

  claim a == b

  unfold a.giving_way(exact, unit)
  prove a.take_sides(exact, giving_way, unit)
}

// All that matters about a rounded account to the others.
spec data Outline { births: Int, net: Int }

spec fn Kind.outline(self, counts: Counts) -> Outline {
  net = if @do_moves_cancel { counts.arrivals - counts.departures } else { 0 }
  Outline { births: counts.births, net }
}

spec fn Kind.finds(self, outline: Outline, accounts: [Account]) -> Bool {
  any account in accounts { @outline(Counts.from(account)) == outline }
}

// `gain` is the births plus the net.
spec data Limits { births: Span, net: Span, gain: Span }

spec fn Limits.have(self, outline: Outline) -> Bool {
  @births.has(outline.births) and @net.has(outline.net) and @gain.has(outline.births + outline.net)
}

spec fn Limits.allow(self, outline: Outline, unit: Unit) -> Bool {
  is_multiple(outline.births, unit) and is_multiple(outline.net, unit) and @have(outline)
}

spec fn Limits.are_in(self, unit: Unit) -> Bool {
  @births.is_in(unit) and @net.is_in(unit) and @gain.is_in(unit)
}

spec fn limits_of(exact: Account, unit: Unit) -> Limits {
  Limits {
    births: Span.around(exact.births, unit),
    net: Span.around(exact.arrivals, unit).minus(Span.around(exact.departures, unit)),
    gain: Span.around(exact.closing, unit)
      .plus(Span.around(exact.deaths, unit))
      .minus(Span.around(exact.opening, unit)),
  }
}

spec fn Kind.limits(self, exact: Account, unit: Unit) -> Limits {
  if @do_moves_cancel { return limits_of(exact, unit) }

  births = Span.around(exact.births, unit)
  Limits { births, net: Span { low: 0, high: 0 }, gain: births }
}

proof fn limits_are_multiples(kind: Kind, exact: Account, unit: Unit) {
  claim limits_of(exact, unit).are_in(unit) and kind.limits(exact, unit).are_in(unit)

  (closing, deaths) = (Span.around(exact.closing, unit), Span.around(exact.deaths, unit))

  // Each limit is a sum or a difference of multiples.
  spans_combine(Span.around(exact.arrivals, unit), Span.around(exact.departures, unit), unit)
  spans_combine(closing, deaths, unit)
  spans_combine(closing.plus(deaths), Span.around(exact.opening, unit), unit)
}

spec fn is_around(rounded: Int, people: Int, unit: Unit) -> Bool {
  is_multiple(rounded, unit) and Span.around(people, unit).has(rounded)
}

proof fn rounding_is_by_spans(counts: Counts, exact: Account, unit: Unit) {
  claim counts.round(exact, unit)
    == (counts.closing
        == counts.opening + counts.births + counts.arrivals - counts.deaths - counts.departures
      and is_around(counts.opening, exact.opening, unit)
      and is_around(counts.births, exact.births, unit)
      and is_around(counts.deaths, exact.deaths, unit)
      and is_around(counts.arrivals, exact.arrivals, unit)
      and is_around(counts.departures, exact.departures, unit)
      and is_around(counts.closing, exact.closing, unit))

  roundings_are_the_ends(counts.opening, exact.opening, unit)
  roundings_are_the_ends(counts.births, exact.births, unit)
  roundings_are_the_ends(counts.deaths, exact.deaths, unit)
  roundings_are_the_ends(counts.arrivals, exact.arrivals, unit)
  roundings_are_the_ends(counts.departures, exact.departures, unit)
  roundings_are_the_ends(counts.closing, exact.closing, unit)
}

proof fn a_rounding_is_allowed(kind: Kind, counts: Counts, exact: Account, unit: Unit) {
  require counts.round(exact, unit)

  claim kind.limits(exact, unit).allow(kind.outline(counts), unit)

  rounding_is_by_spans(counts, exact, unit)
}

// Returns a rounding that has an outline, if the account's limits allow it.
spec fn counts_with(outline: Outline, exact: Account, unit: Unit) -> Counts {
  Outline { births, net } = outline
  (closings, all_deaths) = (Span.around(exact.closing, unit), Span.around(exact.deaths, unit))
  arrivals =
    min(Span.around(exact.arrivals, unit).high, net + Span.around(exact.departures, unit).high)
  ever_there =
    max(Span.around(exact.opening, unit).low + (births + net), closings.low + all_deaths.low)
  deaths = max(all_deaths.low, ever_there - closings.high)
  Counts {
    opening: ever_there - (births + net),
    births,
    deaths,
    arrivals,
    departures: arrivals - net,
    closing: ever_there - deaths,
  }
}

proof fn limits_can_be_met(outline: Outline, exact: Account, unit: Unit) {
  require limits_of(exact, unit).allow(outline, unit)

  claim counts_with(outline, exact, unit).round(exact, unit)

  counts = counts_with(outline, exact, unit)
  (gain, ever_there) = (outline.births + outline.net, counts.closing + counts.deaths)

  // These follow `counts_with`, to show that each count in it is a multiple.
  multiples_combine(outline.net, Span.around(exact.departures, unit).high, unit)
  multiples_combine(counts.arrivals, outline.net, unit)
  multiples_combine(outline.births, outline.net, unit)
  multiples_combine(Span.around(exact.opening, unit).low, gain, unit)
  multiples_combine(Span.around(exact.closing, unit).low, Span.around(exact.deaths, unit).low, unit)
  multiples_combine(ever_there, gain, unit)
  multiples_combine(ever_there, Span.around(exact.closing, unit).high, unit)
  multiples_combine(ever_there, counts.deaths, unit)
  rounding_is_by_spans(counts, exact, unit)
}

// If the moves needn't cancel, there's a net to suit either rounding of the births.
proof fn what_is_allowed_is_a_rounding(kind: Kind, outline: Outline, exact: Account, unit: Unit) {
  require exact.is_balanced(), kind.limits(exact, unit).allow(outline, unit)

  claim any counts: Counts {
    counts.round(exact, unit) and kind.outline(counts) == outline
  }

  if kind.do_moves_cancel {
    limits_can_be_met(outline, exact, unit)
  } else {
    (limits, births) = (limits_of(exact, unit), outline.births)
    net = max(limits.net.low, limits.gain.low - births)
    limits_are_multiples(kind, exact, unit)
    multiples_combine(limits.gain.low, births, unit)
    multiples_combine(net, limits.net.high, unit)
    multiples_combine(births + net, limits.gain.high, unit)
    limits_can_be_met(Outline { births, net }, exact, unit)
  }
}

// Says that some roundings of an account have every outline that any rounding has.
spec fn Kind.are_all_roundings(self, accounts: [Account], exact: Account, unit: Unit) -> Bool {
  (every account in accounts { Counts.from(account).round(exact, unit) }) and every counts: Counts {
    not counts.round(exact, unit) or @finds(@outline(counts), accounts)
  }
}

spec fn Kind.fills(self, accounts: [Account], limits: Limits, unit: Unit) -> Bool {
  limits.are_in(unit)
    and (every account in accounts { limits.allow(@outline(Counts.from(account)), unit) })
    and every outline: Outline { not limits.allow(outline, unit) or @finds(outline, accounts) }
}

proof fn roundings_fill_the_limits(kind: Kind, accounts: [Account], exact: Account, unit: Unit) {
  require exact.is_balanced(), kind.are_all_roundings(accounts, exact, unit)

  spec limits = kind.limits(exact, unit)

  claim kind.fills(accounts, limits, unit) and limits.have(kind.outline(Counts.from(exact)))

  prove every account in accounts { limits.allow(kind.outline(Counts.from(account)), unit) } by {
    a_rounding_is_allowed(kind, Counts.from(account), exact, unit)
  }

  prove every outline: Outline {
    if limits.allow(outline, unit) { kind.finds(outline, accounts) }
  } by {
    what_is_allowed_is_a_rounding(kind, outline, exact, unit)
  }
}

// Returns the nets that two accounts can have with the same births.
spec fn room_between(actual: Limits, recorded: Limits, exact: Point) -> Room {
  Room {
    exact,
    actual: actual.net.overlap(actual.gain.minus(actual.births)),
    recorded: recorded.net.overlap(recorded.gain.minus(recorded.births)),
    difference: actual.gain.minus(recorded.gain),
  }
}

spec fn room_of(exact: RegionAccounts, kinds: Kinds, unit: Unit) -> Room {
  opaque

  claim result.exact.actual == kinds.actual.net(exact.actual)
  claim result.exact.recorded == kinds.recorded.net(exact.recorded)

  room_between(
    kinds.actual.limits(exact.actual, unit),
    kinds.recorded.limits(exact.recorded, unit),
    Point { actual: kinds.actual.net(exact.actual), recorded: kinds.recorded.net(exact.recorded) },
  )
}

// Says that there's a choice for each pair of roundings that have the same births, and no other.
spec fn are_paired(
  choices: [Choice],
  kinds: Kinds,
  actuals: [Account],
  recordeds: [Account],
) -> Bool {
  (every actual in actuals { has_pairs_of(choices, kinds, actual, recordeds) })
    and every choice in choices { is_pair_from(choice, kinds, actuals, recordeds) }
}

spec fn has_pairs_of(
  choices: [Choice],
  kinds: Kinds,
  actual: Account,
  recordeds: [Account],
) -> Bool {
  every recorded in recordeds {
    nets = Point { actual: kinds.actual.net(actual), recorded: kinds.recorded.net(recorded) }
    actual.births != recorded.births or offers(choices, nets)
  }
}

spec fn is_pair_from(
  choice: Choice,
  kinds: Kinds,
  actuals: [Account],
  recordeds: [Account],
) -> Bool {
  RegionAccounts { actual, recorded } = choice.accounts
  actuals.has(actual)
    and recordeds.has(recorded)
    and actual.births == recorded.births
    and choice.nets.actual == kinds.actual.net(actual)
    and choice.nets.recorded == kinds.recorded.net(recorded)
}

// Returns the fewest births with which both accounts can have some nets.
spec fn births_for(point: Point, actual: Limits, recorded: Limits) -> Int {
  max(actual.births.low, max(actual.gain.low - point.actual, recorded.gain.low - point.recorded))
}

proof fn a_room_has_births(
  point: Point,
  actual: Limits,
  recorded: Limits,
  exact: Point,
  unit: Unit,
) {
  require actual.are_in(unit), recorded.are_in(unit)
  require actual.births == recorded.births, actual.births.low <= actual.births.high
  require actual.gain.low <= actual.gain.high, recorded.gain.low <= recorded.gain.high
  require room_between(actual, recorded, exact).allows(point, unit)

  spec births = births_for(point, actual, recorded)

  claim actual.allow(Outline { births, net: point.actual }, unit)
  claim recorded.allow(Outline { births, net: point.recorded }, unit)

  multiples_combine(actual.gain.low, point.actual, unit)
  multiples_combine(recorded.gain.low, point.recorded, unit)
}

// Returns a corner of a room.
spec fn lowest_in(room: Room) -> Point {
  Point {
    actual: max(room.actual.low, room.recorded.low + room.difference.low),
    recorded: max(room.recorded.low, room.actual.low - room.difference.high),
  }
}

proof fn no_room_is_empty(room: Room, unit: Unit) {
  require room.is_sound(unit)

  claim room.allows(lowest_in(room), unit)

  multiples_combine(room.recorded.low, room.difference.low, unit)
  multiples_combine(room.actual.low, room.difference.high, unit)
}

proof fn pairs_fill_the_room(
  choices: [Choice],
  kinds: Kinds,
  actuals: [Account],
  recordeds: [Account],
  actual: Limits,
  recorded: Limits,
  births: Int,
  exact: Point,
  unit: Unit,
) {
  require are_paired(choices, kinds, actuals, recordeds), actual.births == recorded.births
  require kinds.actual.fills(actuals, actual, unit), kinds.recorded.fills(recordeds, recorded, unit)
  require actual.have(Outline { births, net: exact.actual })
  require recorded.have(Outline { births, net: exact.recorded })

  spec room = room_between(actual, recorded, exact)

  claim fill(choices, room, unit) and not choices.is_empty()

  // The room's limits are multiples, so its corners are nets that it allows.
  spans_combine(actual.gain, actual.births, unit)
  spans_combine(recorded.gain, recorded.births, unit)
  spans_combine(actual.gain, recorded.gain, unit)
  no_room_is_empty(room, unit)
  prove every choice in choices { room.allows(choice.nets.point(), unit) }
  prove every point: Point {
    if room.allows(point, unit) { offers(choices, point) }
  } by {
    a_room_has_births(point, actual, recorded, exact, unit)
    shared = births_for(point, actual, recorded)

    // Each account has a rounding with those births, and the two were paired.
    prove kinds.actual.finds(Outline { births: shared, net: point.actual }, actuals)
    prove kinds.recorded.finds(Outline { births: shared, net: point.recorded }, recordeds)
  }

  // So there is at least one choice.
  prove offers(choices, lowest_in(room))
}

proof fn choices_fill_the_room(
  choices: [Choice],
  kinds: Kinds,
  actuals: [Account],
  recordeds: [Account],
  exact: RegionAccounts,
  unit: Unit,
) {
  require is_consistent(exact), are_paired(choices, kinds, actuals, recordeds)
  require kinds.actual.are_all_roundings(actuals, exact.actual, unit)
  require kinds.recorded.are_all_roundings(recordeds, exact.recorded, unit)

  claim fill(choices, room_of(exact, kinds, unit), unit) and not choices.is_empty()

  roundings_fill_the_limits(kinds.actual, actuals, exact.actual, unit)
  roundings_fill_the_limits(kinds.recorded, recordeds, exact.recorded, unit)
  (actual, recorded) =
    (kinds.actual.limits(exact.actual, unit), kinds.recorded.limits(exact.recorded, unit))
  nets = room_of(exact, kinds, unit).exact
  pairs_fill_the_room(
    choices, kinds, actuals, recordeds, actual, recorded, exact.actual.births, nets, unit,
  )
}

proof fn exact_nets_cancel(exact: [RegionAccounts], kinds: Kinds, rooms: [Room]) {
  require kinds.actual.do_moves_cancel == do_moves_cancel(all_actual(exact))
  require kinds.recorded.do_moves_cancel == do_moves_cancel(all_recorded(exact))
  require rooms.size == exact.size
  require every at, room in rooms {
    room.exact.actual == kinds.actual.net(exact[at].actual)
      and room.exact.recorded == kinds.recorded.net(exact[at].recorded)
  }

  claim rooms.sum(room => room.exact.actual) == 0 and rooms.sum(room => room.exact.recorded) == 0

  if kinds.actual.do_moves_cancel {
    sums_agree(
      all_actual(exact),
      each => each.arrivals - each.departures,
      rooms,
      room => room.exact.actual,
    )
  }

  if kinds.recorded.do_moves_cancel {
    sums_agree(
      all_recorded(exact),
      each => each.arrivals - each.departures,
      rooms,
      room => room.exact.recorded,
    )
  }
}

proof fn nets_are_the_moves(chosen: [Choice], kinds: Kinds, rounded: [RegionAccounts]) {
  require chosen.size == rounded.size
  require chosen.sum(each => each.nets.actual) == 0, chosen.sum(each => each.nets.recorded) == 0

  spec actual = all_actual(rounded)
  spec recorded = all_recorded(rounded)

  claim if kinds.actual.do_moves_cancel
      and (every at, each in chosen { each.nets.actual == kinds.actual.net(actual[at]) }) {
    do_moves_cancel(actual)
  }

  claim if kinds.recorded.do_moves_cancel
      and (every at, each in chosen { each.nets.recorded == kinds.recorded.net(recorded[at]) }) {
    do_moves_cancel(recorded)
  }
}

proof fn sums_agree<A: Exact, B: Exact>(a: [A], f: fn(A) -> Int, b: [B], g: fn(B) -> Int) {
  require a.size == b.size and every at in 0..a.size { f(a[at]) == g(b[at]) }

  claim a.sum(f) == b.sum(g)

  if a.size > 0 { sums_agree(a[..a.size - 1], f, b[..b.size - 1], g) }
}
