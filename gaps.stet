// Explains why one country's departures differ from another's arrivals.
//
// Whenever a country counts a stay, the other country has counted it too, or may yet, or never
// will. Each such stay goes under exactly one heading, so the headings add up to the counts.

import ./groups { Group }
import ./residence { Rules }
import ./stays { Stay }

// What became of the stays that one of two countries counted, in the year so far.
//
// `counted + waiting_at_opening` is the Gap's `matched` plus the six fields below them.
pub data Tally {
  // The departures or arrivals in this country's statistics.
  counted: Int = 0,
  // Counted in earlier years, and short of the other country's threshold as this one began.
  waiting_at_opening: Int = 0,
  // Still there, and short of the other country's threshold.
  waiting_at_closing: Int = 0,
  // Went back to `from` before reaching the other country's threshold.
  returned_early: Int = 0,
  // Left for a third country before reaching it.
  moved_on: Int = 0,
  // Died before reaching it.
  died: Int = 0,
  // By the other country's threshold they already lived in `to`, since their time away was short.
  already_resident: Int = 0,
  // By the other country's threshold they came from a third country.
  other_origin: Int = 0,
}

// The flow from one country to another, as each of them counts it.
pub data Gap {
  from: Size,
  to: Size,
  // The people who actually made this move, for a stay of any length.
  moves: Int = 0,
  // The stays that came to have been counted by both countries.
  matched: Int = 0,
  // As `from` counts them.
  departures: Tally = Tally {},
  // As `to` counts them.
  arrivals: Tally = Tally {},
}

// Says that every stay that a side counted is under exactly one heading.
spec fn Tally.is_explained(self, matched: Int) -> Bool {
  @counted + @waiting_at_opening
    == matched
      + @waiting_at_closing
      + @returned_early
      + @moved_on
      + @died
      + @already_resident
      + @other_origin
}

pub spec fn Gap.is_explained(self) -> Bool {
  @departures.is_explained(@matched) and @arrivals.is_explained(@matched)
}

type Side = departures | arrivals

// How a stay that one country counts looks to the other.
type Verdict = counted_earlier | not_yet | already_resident | other_origin

// How a stay ends.
type Ending = returned | moved_on | died

fn Gap.tally(self, side: Side) -> edit Tally {
  match side {
    :departures => @departures
    :arrivals => @arrivals
  }
}

fn Gap.count_on_both_sides(edit self, people: Size) {
  @departures.counted += people
  @arrivals.counted += people
  @matched += people
}

fn Gap.count_on_one_side(edit self, side: Side, verdict: Verdict, people: Size) {
  @tally(side).counted += people
  match verdict {
    :not_yet => @tally(side).waiting_at_closing += people
    :already_resident => @tally(side).already_resident += people
    :other_origin => @tally(side).other_origin += people
    :counted_earlier => {
      @tally(if side is :departures { :arrivals } else { :departures }).waiting_at_closing -= people
      @matched += people
    }
  }
}

fn Tally.stop_waiting(edit self, ending: Ending, people: Size) {
  @waiting_at_closing -= people
  match ending {
    :returned => @returned_early += people
    :moved_on => @moved_on += people
    :died => @died += people
  }
}

fn Tally.next_year(self) -> Tally {
  Tally { waiting_at_opening: @waiting_at_closing, waiting_at_closing: @waiting_at_closing }
}

pub type Gaps { by_countries: Map<(Size, Size), Gap> }
  claim every _, gap in @by_countries { gap.is_explained() }

pub fn Gaps.new() -> Gaps { Gaps { by_countries: Map() } }

pub fn Gaps.start_year(edit self) {
  for _, edit gap in @by_countries {
    departures = gap.departures.next_year()
    gap = Gap { from: gap.from, to: gap.to, departures, arrivals: gap.arrivals.next_year() }
  }
}

// Returns the gaps that have anything in them, ordered by their countries.
pub fn Gaps.rows(self) -> List<Gap> {
  claim every gap in result { gap.is_explained() }

  @by_countries.values()
    .filter(gap => gap != Gap { from: gap.from, to: gap.to })
    .sorted_by(gap => (gap.from, gap.to))
}

// Notes that a rule has just moved the residence of people in a country to it from abroad.
pub fn Gaps.add_migration(edit self, rules: Rules, rule: Size, to: Size, stay: Stay, people: Size) {
  from = stay.records[rule].country_before
  sender = rules.of_country(from)
  receiver = rules.of_country(to)
  if rule != sender and rule != receiver { return }

  edit gap = @between(from, to)
  if sender == receiver {
    gap.count_on_both_sides(people)
    return
  }

  other = stay.records[if rule == sender { receiver } else { sender }]
  verdict: Verdict = if other.country_before == to {
    :already_resident
  } else if other.country_before != from {
    :other_origin
  } else if rules.country_of(other.residence) == to {
    :counted_earlier
  } else {
    :not_yet
  }

  gap.count_on_one_side(if rule == sender { :departures } else { :arrivals }, verdict, people)
}

// Notes that part of a group has left for another region.
pub fn Gaps.add_move(edit self, rules: Rules, group: Group, region: Size, people: Size) {
  here = rules.country_of(group.region)
  next = rules.country_of(region)
  if next == here { return }

  @between(here, next).moves += people
  (from, side) = counted_on_one_side(rules, group) else return
  ending: Ending = if next == from { :returned } else { :moved_on }
  @between(from, here).tally(side).stop_waiting(ending, people)
}

pub fn Gaps.add_deaths(edit self, rules: Rules, group: Group, people: Size) {
  (from, side) = counted_on_one_side(rules, group) else return
  @between(from, rules.country_of(group.region)).tally(side).stop_waiting(:died, people)
}

fn Gaps.between(edit self, from: Size, to: Size) -> edit Gap {
  @by_countries.get_or_insert((from, to), Gap { from, to })
}

// If one country has counted a group's stay and is waiting for the other to, returns the country
// that both have them coming from, and the side that has counted it.
fn counted_on_one_side(rules: Rules, group: Group) -> (Size, Side)? {
  stay = try group.stay
  to = rules.country_of(group.region)
  receiver = stay.records[rules.of_country(to)]
  from = receiver.country_before
  sender = stay.records[rules.of_country(from)]
  if from == to or sender.country_before != from { return none }

  has_departed = rules.country_of(sender.residence) == to
  has_arrived = rules.country_of(receiver.residence) == to
  if has_departed == has_arrived { return none }
  (from, if has_departed { Side.departures } else { Side.arrivals })
}
