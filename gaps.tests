import ./journeys { Leg, dies, journey, party, stay }

// Returns the last year's gaps for a journey among three countries that have a region each.
fn gaps_of(thresholds: [Int], legs: [Leg]) -> List<Gap> {
  journey(thresholds, [0, 1, 2], legs).year().gaps
}

const counted = Tally { counted: party }

test "countries with the same threshold have no gap" {
  expect gaps_of([6, 6, 3], [stay(1, 6)]) == [
    Gap { from: 0, to: 1, moves: party, matched: party, departures: counted, arrivals: counted },
  ]
}

test "a stay that's too short for both is only a move" {
  expect gaps_of([6, 4, 3], [stay(1, 3)]) == [Gap { from: 0, to: 1, moves: party }]
}

test "the country with the shorter threshold waits for the other" {
  waiting = Tally { ..counted, waiting_at_closing: party }
  expect gaps_of([12, 3, 3], [stay(1, 5)])
    == [Gap { from: 0, to: 1, moves: party, arrivals: waiting }]
  expect gaps_of([3, 12, 3], [stay(1, 5)])
    == [Gap { from: 0, to: 1, moves: party, departures: waiting }]
}

test "two countries can count one move in different years" {
  arrivals = Tally { waiting_at_opening: party }
  expect gaps_of([12, 3, 3], [stay(0, 6), stay(1, 12)])
    == [Gap { from: 0, to: 1, matched: party, departures: counted, arrivals }]
}

test "an early return leaves a gap in both directions" {
  expect gaps_of([12, 3, 3], [stay(1, 5), stay(0, 3)]) == [
    Gap { from: 0, to: 1, moves: party, arrivals: Tally { ..counted, returned_early: party } },
    Gap { from: 1, to: 0, moves: party, departures: Tally { ..counted, already_resident: party } },
  ]
}

test "a death between the thresholds leaves a gap" {
  expect gaps_of([12, 3, 3], [stay(1, 5), stay(dies, 1)])
    == [Gap { from: 0, to: 1, moves: party, arrivals: Tally { ..counted, died: party } }]
}

test "after a short stay on the way, the countries disagree about the origin" {
  expect gaps_of([6, 3, 3], [stay(1, 4), stay(2, 6)]) == [
    Gap { from: 0, to: 1, moves: party, arrivals: Tally { ..counted, moved_on: party } },
    Gap { from: 0, to: 2, departures: Tally { ..counted, other_origin: party } },
    Gap { from: 1, to: 2, moves: party, matched: party, departures: counted, arrivals: counted },
  ]
}

test "a move inside the new country doesn't end the wait" {
  expect journey([6, 3], [0, 1, 1], [stay(1, 4), stay(2, 4)]).year().gaps == [
    Gap { from: 0, to: 1, moves: party, matched: party, departures: counted, arrivals: counted },
  ]
}

test "a year in which nothing happens has no rows" {
  expect gaps_of([3, 6, 3], [stay(1, 13)]).is_empty()
}
