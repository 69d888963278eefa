// Rounds a year's gaps for publication.
//
// Each count is the nearest multiple of the unit, unless a gap's reasons then wouldn't add up to
// it. In that case some reasons take the multiple on their other side.

import ./gaps { Gap, Tally }
import ./multiples { Unit, closest, fit, is_rounded, minus, nearest, plus }

spec fn is_tally_rounded(rounded: Tally, exact: Tally, unit: Unit) -> Bool {
  rounded.counted == closest(exact.counted, unit)
    and is_rounded(rounded.waiting_at_opening, exact.waiting_at_opening, unit)
    and is_rounded(rounded.waiting_at_closing, exact.waiting_at_closing, unit)
    and is_rounded(rounded.returned_early, exact.returned_early, unit)
    and is_rounded(rounded.moved_on, exact.moved_on, unit)
    and is_rounded(rounded.died, exact.died, unit)
    and is_rounded(rounded.already_resident, exact.already_resident, unit)
    and is_rounded(rounded.other_origin, exact.other_origin, unit)
}

pub spec fn is_gap_rounded(rounded: Gap, exact: Gap, unit: Unit) -> Bool {
  rounded.from == exact.from
    and rounded.to == exact.to
    and rounded.moves == closest(exact.moves, unit)
    and rounded.matched == closest(exact.matched, unit)
    and is_tally_rounded(rounded.departures, exact.departures, unit)
    and is_tally_rounded(rounded.arrivals, exact.arrivals, unit)
}

// Rounds gaps, and leaves out those that then have nothing in them. Only reasons give way, so two
// countries that counted the same still do.
pub fn round_gaps(gaps: [Gap], unit: Unit) -> List<Gap> {
  proved require every gap in gaps { gap.is_explained() and gap.has_nothing_negative() }

  claim every gap in result {
    gap.is_explained()
      and gap.has_nothing_negative()
      and any exact in gaps { is_gap_rounded(gap, exact, unit) }
  }

  gaps.map(gap => round_gap(gap, unit)).filter(gap => gap != Gap { from: gap.from, to: gap.to })
}

fn round_gap(exact: Gap, unit: Unit) -> Gap {
  proved require exact.is_explained()

  claim result.is_explained() and is_gap_rounded(result, exact, unit)
  claim if exact.has_nothing_negative() { result.has_nothing_negative() }

  Gap {
    from: exact.from,
    to: exact.to,
    moves: nearest(exact.moves, unit),
    matched: nearest(exact.matched, unit),
    departures: round_tally(exact.departures, exact.matched, unit),
    arrivals: round_tally(exact.arrivals, exact.matched, unit),
  }
}

// A closing figure is published again as the next year's opening, so these give way after a gap's
// other reasons. Each weight is enough to outweigh all of the lighter ones.
const closing_weight = 10
const opening_weight = 100

fn round_tally(exact: Tally, matched: Int, unit: Unit) -> Tally {
  proved require exact.is_explained(matched)

  claim result.is_explained(closest(matched, unit)) and is_tally_rounded(result, exact, unit)

  counted = nearest(exact.counted, unit)
  terms = [
    minus(exact.waiting_at_opening, unit, opening_weight),
    plus(exact.waiting_at_closing, unit, closing_weight),
    plus(exact.returned_early, unit),
    plus(exact.moved_on, unit),
    plus(exact.died, unit),
    plus(exact.already_resident, unit),
    plus(exact.other_origin, unit),
  ]

  reasons = fit(terms, counted - nearest(matched, unit), unit)

  // Without this the proof needs a long search.
  prove reasons.sum()
    == reasons[0] + reasons[1] + reasons[2] + reasons[3] + reasons[4] + reasons[5] + reasons[6]
  Tally {
    counted,
    waiting_at_opening: -reasons[0],
    waiting_at_closing: reasons[1],
    returned_early: reasons[2],
    moved_on: reasons[3],
    died: reasons[4],
    already_resident: reasons[5],
    other_origin: reasons[6],
  }
}
