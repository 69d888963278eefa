import random
import ./random_scenarios { random_count, random_unit }
import ./rounding_checks { expect_gaps_rounded }

test "reasons that are each too small to show still add up to their gap" {
  departures = Tally { counted: 1000 }
  arrivals = Tally { counted: 1115, waiting_at_closing: 45, returned_early: 40, died: 30 }
  gap = Gap { from: 2, to: 1, moves: 1149, matched: 1000, departures, arrivals }
  expect round_gaps([gap], 100)
    == [Gap { ..gap, moves: 1100, arrivals: Tally { counted: 1100, returned_early: 100 } }]
}

test "a gap is left out just when all its rounded counts are 0" {
  waiting = Tally { waiting_at_opening: 50, waiting_at_closing: 50 }
  gaps = [
    Gap { from: 0, to: 1, moves: 50 },
    Gap { from: 0, to: 2, moves: 49 },
    Gap { from: 1, to: 0, arrivals: waiting },
  ]

  expect round_gaps(gaps, 100).map(gap => (gap.from, gap.to)) == [(0, 1), (1, 0)]
}

fn random_tally(edit rng: random.Rng, matched: Int) -> Tally {
  reasons = List.filled_by(6, _ => random_count(edit rng))
  waiting_at_opening = min(random_count(edit rng), matched + reasons.sum())
  Tally {
    counted: matched + reasons.sum() - waiting_at_opening,
    waiting_at_opening,
    waiting_at_closing: reasons[0],
    returned_early: reasons[1],
    moved_on: reasons[2],
    died: reasons[3],
    already_resident: reasons[4],
    other_origin: reasons[5],
  }
}

test "any gaps add up when rounded, and are the nearest if those add up" (seed: u32) {
  var rng = random.new(seed)
  exact = List.filled_by(20, from => {
    (moves, matched) = (random_count(edit rng), random_count(edit rng))
    (departures, arrivals) = (random_tally(edit rng, matched), random_tally(edit rng, matched))
    Gap { from, to: from + 1, moves, matched, departures, arrivals }
  })

  unit = random_unit(edit rng)
  expect_gaps_rounded(round_gaps(exact, unit), exact, unit)
}
