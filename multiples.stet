// Rounds counts of people to multiples of a unit, in such a way that they still add up.

part proofs/spans

pub type Unit = Int where it >= 1

pub spec fn is_rounded(rounded: Int, exact: Int, unit: Unit) -> Bool {
  rounded % unit == 0 and -unit < rounded - exact < unit
}

// Says what `nearest` has to give.
pub spec fn closest(people: Int, unit: Unit) -> Int {
  claim result % unit == 0 and -unit < 2 * (result - people) <= unit

  (people + unit / 2).floor_div(unit) * unit
}

proof fn multiples_add_up(a: Int, b: Int, unit: Unit) {
  require a % unit == 0 and b % unit == 0

  claim (a + b) % unit == 0 and (a - b) % unit == 0
  claim a == b or (a - b).abs() >= unit
}

// A half goes up.
pub fn nearest(people: Int, unit: Unit) -> Int {
  claim result == closest(people, unit)

  rest = people.floor_mod(unit)
  if rest < unit - rest { people - rest } else { people + (unit - rest) }
}

// Returns the multiple on a count's other side from the nearest, unless the count is a multiple.
pub fn next_nearest(people: Int, unit: Unit) -> Int {
  claim is_rounded(result, people, unit) and (result != closest(people, unit) or result == people)

  if nearest(people, unit) < people { people.round_up(unit) } else { people.round_down(unit) }
}

// One number in a sum.
pub data Term {
  exact: Int,
  // The multiple that it should be, if the sum allows.
  preferred: Int,
  // How much worse the multiple on its other side would be.
  cost: i128,
}

// Returns a count that's added to a sum. One with a greater weight is slower to leave the nearest.
pub fn plus(people: Int, unit: Unit, weight: u8 = 1) -> Term {
  claim result.exact == people and result.preferred == closest(people, unit)

  preferred = nearest(people, unit)
  Term { exact: people, preferred, cost: i128(unit - (preferred - people).abs()) * weight }
}

// Returns a count that's subtracted.
pub fn minus(people: Int, unit: Unit, weight: u8 = 1) -> Term {
  claim result.exact == -people and result.preferred == -closest(people, unit)

  term = plus(people, unit, weight)
  Term { exact: -people, preferred: -term.preferred, cost: term.cost }
}

// Rounds terms so that they add up to `total`, which has to be their exact sum rounded up or down.
// It takes as few as it can from their preferred multiples, and the cheapest first.
pub fn fit(terms: [Term], total: Int, unit: Unit) -> List<Int> {
  proved require every term in terms { is_rounded(term.preferred, term.exact, unit) }
  proved require is_rounded(total, terms.sum(term => term.exact), unit)

  claim result.size == terms.size and result.sum() == total
  claim every at, term in terms { is_rounded(result[at], term.exact, unit) }
  claim if total == terms.sum(term => term.preferred) {
    every at, term in terms { result[at] == term.preferred }
  }

  var multiples = terms.map(term => term.preferred)
  var missing = total - terms.sum(term => i128(term.preferred))
  order = List.filled_by(terms.size, each => each).sorted_by(each => terms[each].cost)
  spec wanted = missing
  proof sum_of_multiples(multiples, unit)
  for done, at in order {
    invariant multiples.size == terms.size and missing == total - multiples.sum()
    invariant missing % unit == 0 and min(wanted, 0) <= missing <= max(wanted, 0)
    invariant every each, term in terms { is_rounded(multiples[each], term.exact, unit) }
    invariant every each in order[..done] {
      (missing <= 0 or multiples[each] >= terms[each].exact)
        and (missing >= 0 or multiples[each] <= terms[each].exact)
    }

    invariant if missing == wanted {
      every each, term in terms { multiples[each] == term.preferred }
    }

    step = if missing > 0 and multiples[at] < terms[at].exact {
      unit
    } else if missing < 0 and multiples[at] > terms[at].exact {
      -unit
    } else {
      continue
    }

    proof multiples_add_up(missing, step, unit)
    multiples[at] += step
    missing -= step
  }

  // If any were still missing, every term would be past its exact value, and so would their sum.
  prove every at in 0..terms.size { order.has(at) }
  proof multiples_add_up(missing, 0, unit)
  proof sums_keep_order(multiples, terms)
  multiples
}

proof fn sum_of_multiples(multiples: [Int], unit: Unit) {
  require every multiple in multiples { multiple % unit == 0 }

  claim multiples.sum() % unit == 0

  if multiples.size > 0 { sum_of_multiples(multiples[..multiples.size - 1], unit) }
}

proof fn sums_keep_order(multiples: [Int], terms: [Term]) {
  require multiples.size == terms.size

  claim if every at, term in terms { multiples[at] >= term.exact } {
    multiples.sum() >= terms.sum(term => term.exact)
  }

  claim if every at, term in terms { multiples[at] <= term.exact } {
    multiples.sum() <= terms.sum(term => term.exact)
  }

  if terms.size > 0 {
    sums_keep_order(multiples[..terms.size - 1], terms[..terms.size - 1])
  }
}
