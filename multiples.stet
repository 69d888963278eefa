// Rounds counts of people to multiples of a unit, in such a way that they still add up.

pub type Unit = Int where it >= 1

// A half goes up.
pub fn nearest(people: Int, unit: Unit) -> Int {
  rest = people.floor_mod(unit)
  if rest < unit - rest { people - rest } else { people + (unit - rest) }
}

// One number in a sum.
pub data Term {
  exact: Int,
  // The multiple that it should be, if the sum allows.
  preferred: Int,
  // How much worse the multiple on its other side would be.
  cost: i128,
}

// Returns a count that's added to a sum. One with a greater weight is slower to leave the nearest.
pub fn plus(people: Int, unit: Unit, weight: u8 = 1) -> Term {
  preferred = nearest(people, unit)
  Term { exact: people, preferred, cost: i128(unit - (preferred - people).abs()) * weight }
}

// Returns a count that's subtracted.
pub fn minus(people: Int, unit: Unit, weight: u8 = 1) -> Term {
  term = plus(people, unit, weight)
  Term { exact: -people, preferred: -term.preferred, cost: term.cost }
}

// A multiple for each term, and the cost of those that aren't the preferred ones.
pub data Fit { multiples: List<Int>, cost: i128 }

// Rounds terms so that they add up to `total`, which has to be their exact sum rounded up or down.
// It takes as few as it can from their preferred multiples, and the cheapest first.
pub fn fit(terms: [Term], total: Int, unit: Unit) -> Fit {
  var multiples = terms.map(term => term.preferred), cost = i128(0)
  var missing = total - terms.sum(term => i128(term.preferred))
  for at in List.filled_by(terms.size, each => each).sorted_by(each => terms[each].cost) {
    step = if missing > 0 and multiples[at] < terms[at].exact {
      unit
    } else if missing < 0 and multiples[at] > terms[at].exact {
      -unit
    } else {
      continue
    }

    multiples[at] += step
    missing -= step
    cost += terms[at].cost
  }

  Fit { multiples, cost }
}
