// Explains why one country's departures differ from another's arrivals.
//
// Whenever a country counts a stay, the other country has counted it too, or may yet, or never
// will. Each such stay goes under exactly one heading, so the headings add up to the counts.

import ./books { Books }
import ./groups { Group }
import ./residence { Rules }
import ./stays { Stay }

// What became of the stays that one of two countries counted, in the year so far.
//
// `counted + waiting_at_opening` is the Gap's `matched` plus the six fields below them.
pub data Tally {
  // The departures or arrivals in this country's statistics.
  counted: Int = 0,
  // Counted in earlier years, and short of the other country's threshold as this one began.
  waiting_at_opening: Int = 0,
  // Still there, and short of the other country's threshold.
  waiting_at_closing: Int = 0,
  // Went back to `from` before reaching the other country's threshold.
  returned_early: Int = 0,
  // Left for a third country before reaching it.
  moved_on: Int = 0,
  // Died before reaching it.
  died: Int = 0,
  // By the other country's threshold they already lived in `to`, since their time away was short.
  already_resident: Int = 0,
  // By the other country's threshold they came from a third country.
  other_origin: Int = 0,
}

// The flow from one country to another, as each of them counts it.
pub data Gap {
  from: Size,
  to: Size,
  // The people who actually made this move, for a stay of any length.
  moves: Int = 0,
  // The stays that came to have been counted by both countries.
  matched: Int = 0,
  // As `from` counts them.
  departures: Tally = Tally {},
  // As `to` counts them.
  arrivals: Tally = Tally {},
}

// Says that every stay that a side counted is under exactly one heading.
pub spec fn Tally.is_explained(self, matched: Int) -> Bool {
  @counted + @waiting_at_opening
    == matched
      + @waiting_at_closing
      + @returned_early
      + @moved_on
      + @died
      + @already_resident
      + @other_origin
}

// This leaves out `waiting_at_closing`, the one figure that can fall.
spec fn Tally.has_no_negative_total(self) -> Bool {
  @counted >= 0
    and @waiting_at_opening >= 0
    and @returned_early >= 0
    and @moved_on >= 0
    and @died >= 0
    and @already_resident >= 0
    and @other_origin >= 0
}

spec fn Gap.has_no_negative_total(self) -> Bool {
  @moves >= 0
    and @matched >= 0
    and @departures.has_no_negative_total()
    and @arrivals.has_no_negative_total()
}

pub spec fn Gap.has_nothing_negative(self) -> Bool {
  @has_no_negative_total()
    and @departures.waiting_at_closing >= 0
    and @arrivals.waiting_at_closing >= 0
}

pub spec fn Gap.is_explained(self) -> Bool {
  @departures.is_explained(@matched) and @arrivals.is_explained(@matched)
}

spec fn Gap.has_counts_of(self, other: Gap) -> Bool {
  @departures.counted == other.departures.counted and @arrivals.counted == other.arrivals.counted
}

pub type Side = departures | arrivals

// How a stay that one country counts looks to the other.
type Verdict = counted_earlier | not_yet | already_resident | other_origin

// How a stay ends.
type Ending = returned | moved_on | died

fn Gap.tally(self, side: Side) -> edit Tally {
  match side {
    :departures => @departures
    :arrivals => @arrivals
  }
}

fn Gap.count_on_both_sides(edit self, people: Size) {
  @departures.counted += people
  @arrivals.counted += people
  @matched += people
}

fn Gap.count_on_one_side(edit self, side: Side, verdict: Verdict, people: Size) {
  @tally(side).counted += people
  match verdict {
    :not_yet => @tally(side).waiting_at_closing += people
    :already_resident => @tally(side).already_resident += people
    :other_origin => @tally(side).other_origin += people
    :counted_earlier => {
      @tally(if side is :departures { :arrivals } else { :departures }).waiting_at_closing -= people
      @matched += people
    }
  }
}

fn Tally.stop_waiting(edit self, ending: Ending, people: Size) {
  @waiting_at_closing -= people
  match ending {
    :returned => @returned_early += people
    :moved_on => @moved_on += people
    :died => @died += people
  }
}

fn Tally.next_year(self) -> Tally {
  Tally { waiting_at_opening: @waiting_at_closing, waiting_at_closing: @waiting_at_closing }
}

pub type Gaps { by_countries: Map<(Size, Size), Gap> }
  claim every _, gap in @by_countries { gap.is_explained() }
  claim every _, gap in @by_countries { gap.has_no_negative_total() }
  claim every countries, gap in @by_countries { countries == (gap.from, gap.to) }

// One country's view of the flow between it and another.
pub data View { from: Size, to: Size, side: Side }

pub spec fn Gaps.gap(self, from: Size, to: Size) -> Gap {
  @by_countries.get((from, to)) else Gap { from, to }
}

pub spec fn Gaps.tally(self, view: View) -> Tally {
  gap = @gap(view.from, view.to)
  if view.side is :departures { gap.departures } else { gap.arrivals }
}

// Says that both countries have a stay coming from the first, and only the view's has counted it.
pub spec fn View.is_waiting(self, rules: Rules, stay: Stay, country: Int) -> Bool {
  sender = stay.records.get(rules.rule(@from)) else return false
  receiver = stay.records.get(rules.rule(@to)) else return false
  country == @to
    and @from != @to
    and sender.country_before == @from
    and receiver.country_before == @from
    and (rules.country(sender.residence) == @to) == (@side is :departures)
    and (rules.country(receiver.residence) == @to) == (@side is :arrivals)
}

pub spec fn View.awaits(self, rules: Rules, group: Group) -> Bool {
  group.stay is some(stay) and @is_waiting(rules, stay, rules.country(group.region))
}

pub spec fn View.waiting_in(self, rules: Rules, group: Group) -> Int {
  claim result >= 0

  if @awaits(rules, group) { group.people } else { 0 }
}

pub spec fn View.waiting(self, rules: Rules, groups: [Group]) -> Int {
  claim result >= 0

  groups.sum(group => @waiting_in(rules, group))
}

pub spec fn Gaps.waiting(self, view: View) -> Int { @tally(view).waiting_at_closing }

// Says that each count is of just those moves in the regions' accounts that are between its two
// countries: the actual ones, or the ones that the counting country records.
pub spec fn Gaps.agrees_with(self, books: Books, rules: Rules) -> Bool {
  every from: Size, to: Size {
    gap = @gap(from, to)
    gap.moves == books.actual.crossings(rules, from, to)
      and gap.departures.counted == books.recorded_by(from, rules, from, to)
      and gap.arrivals.counted == books.recorded_by(to, rules, from, to)
  }
}

proof fn nothing_is_negative(gaps: Gaps) {
  require every view: View { gaps.waiting(view) >= 0 }

  claim every _, gap in gaps.by_countries { gap.has_nothing_negative() }

  prove every _, gap in gaps.by_countries {
    gap.departures == gaps.tally(View { from: gap.from, to: gap.to, side: :departures })
      and gap.arrivals == gaps.tally(View { from: gap.from, to: gap.to, side: :arrivals })
  }
}

pub fn Gaps.new() -> Gaps { Gaps { by_countries: Map() } }

pub fn Gaps.start_year(edit self) {
  proved require every view: View { @waiting(view) >= 0 }

  claim every view: View { @tally(view) == (old self).tally(view).next_year() }
  claim every from: Size, to: Size {
    gap = @gap(from, to)
    gap.moves == 0 and gap.departures.counted == 0 and gap.arrivals.counted == 0
  }

  proof nothing_is_negative(self)
  for _, edit gap in @by_countries {
    departures = gap.departures.next_year()
    gap = Gap { from: gap.from, to: gap.to, departures, arrivals: gap.arrivals.next_year() }
  }
}

// Returns the gaps that have anything in them, ordered by their countries.
pub fn Gaps.rows(self) -> List<Gap> {
  proved require every view: View { @waiting(view) >= 0 }

  claim every gap in result { gap.is_explained() }
  claim every gap in result { gap.has_nothing_negative() and gap == @gap(gap.from, gap.to) }

  claim every from: Size, to: Size {
    @gap(from, to) == Gap { from, to } or result.has(@gap(from, to))
  }

  proof nothing_is_negative(self)
  @by_countries.values()
    .filter(gap => gap != Gap { from: gap.from, to: gap.to })
    .sorted_by(gap => (gap.from, gap.to))
}

// Notes that a rule has just moved the residence of people in a country to it from abroad.
// `earlier` is their stay as it was just before.
pub fn Gaps.add_migration(
  edit self,
  rules: Rules,
  rule: Size,
  to: Size,
  stay: Stay,
  people: Size,
  earlier: ProofOnly<Stay>,
) {
  proved require rules.is_coherent(stay, to) and rules.is_coherent(earlier, to)
  proved require rule < stay.records.size and earlier.records.size == stay.records.size
  proved require stay.records == earlier.records.with_item_at(rule, stay.records[rule])
  proved require stay.records[rule].country_before == earlier.records[rule].country_before
  proved require rules.country(earlier.records[rule].residence) != to
  proved require rules.country(stay.records[rule].residence) == to

  claim every view: View {
    @waiting(view) - (if view.is_waiting(rules, stay, to) { people } else { 0 })
      == (old self).waiting(view) - if view.is_waiting(rules, earlier, to) { people } else { 0 }
  }

  claim every a: Size, b: Size {
    (gap, was) = (@gap(a, b), (old self).gap(a, b))
    added = if a == stay.records[rule].country_before and b == to { people } else { 0 }
    gap.moves == was.moves
      and gap.departures.counted
        == was.departures.counted + (if rules.rule(a) == rule { added } else { 0 })
      and gap.arrivals.counted
        == was.arrivals.counted + if rules.rule(b) == rule { added } else { 0 }
  }

  from = stay.records[rule].country_before
  sender = rules.of_country(from)
  receiver = rules.of_country(to)
  if rule != sender and rule != receiver { return }

  edit gap = @between(from, to)
  if sender == receiver {
    gap.count_on_both_sides(people)
    return
  }

  other = stay.records[if rule == sender { receiver } else { sender }]
  verdict: Verdict = if other.country_before == to {
    :already_resident
  } else if other.country_before != from {
    :other_origin
  } else if rules.country_of(other.residence) == to {
    :counted_earlier
  } else {
    :not_yet
  }

  gap.count_on_one_side(if rule == sender { :departures } else { :arrivals }, verdict, people)
}

// Notes that part of a group has left for another region.
pub fn Gaps.add_move(edit self, rules: Rules, group: Group, region: Size, people: Size) {
  claim every view: View {
    is_ended = view.awaits(rules, group) and rules.country(region) != rules.country(group.region)
    @waiting(view) == (old self).waiting(view) - if is_ended { people } else { 0 }
  }

  claim every a: Size, b: Size {
    (gap, was) = (@gap(a, b), (old self).gap(a, b))
    is_crossing = a != b and a == rules.country(group.region) and b == rules.country(region)
    gap.has_counts_of(was) and gap.moves == was.moves + if is_crossing { people } else { 0 }
  }

  here = rules.country_of(group.region)
  next = rules.country_of(region)
  if next == here { return }

  @between(here, next).moves += people
  (from, side) = counted_on_one_side(rules, group) else return
  ending: Ending = if next == from { :returned } else { :moved_on }
  @between(from, here).tally(side).stop_waiting(ending, people)
}

pub fn Gaps.add_deaths(edit self, rules: Rules, group: Group, people: Size) {
  claim every view: View {
    @waiting(view) == (old self).waiting(view) - if view.awaits(rules, group) { people } else { 0 }
  }

  claim every a: Size, b: Size {
    (gap, was) = (@gap(a, b), (old self).gap(a, b))
    gap.has_counts_of(was) and gap.moves == was.moves
  }

  (from, side) = counted_on_one_side(rules, group) else return
  @between(from, rules.country_of(group.region)).tally(side).stop_waiting(:died, people)
}

fn Gaps.between(edit self, from: Size, to: Size) -> edit Gap {
  @by_countries.get_or_insert((from, to), Gap { from, to })
}

// If one country has counted a group's stay and is waiting for the other to, returns the country
// that both have them coming from, and the side that has counted it.
fn counted_on_one_side(rules: Rules, group: Group) -> (Size, Side)? {
  claim every view: View {
    view.awaits(rules, group)
      == (result == (view.from, view.side) and view.to == rules.country(group.region))
  }

  stay = try group.stay
  to = rules.country_of(group.region)
  receiver = stay.records[rules.of_country(to)]
  from = receiver.country_before
  sender = stay.records[rules.of_country(from)]
  if from == to or sender.country_before != from { return none }

  has_departed = rules.country_of(sender.residence) == to
  has_arrived = rules.country_of(receiver.residence) == to
  if has_departed == has_arrived { return none }
  (from, if has_departed { Side.departures } else { Side.arrivals })
}
