// Ranges whose ends are multiples of a unit, for the proof that accounts can always be rounded.

part of multiples

// This is opaque so that those proofs don't have to reason about division.
pub spec fn is_multiple(number: Int, unit: Unit) -> Bool {
  opaque

  number % unit == 0
}

pub proof fn multiples_combine(a: Int, b: Int, unit: Unit) {
  require is_multiple(a, unit), is_multiple(b, unit)

  claim is_multiple(a + b, unit) and is_multiple(a - b, unit)
  claim a == b or a + unit <= b or b + unit <= a
}

pub spec data Span { low: Int, high: Int }

pub spec fn Span.has(self, number: Int) -> Bool { @low <= number <= @high }

pub spec fn Span.is_in(self, unit: Unit) -> Bool {
  is_multiple(@low, unit) and is_multiple(@high, unit)
}

// A multiple that's short of one end of a span can go a whole unit toward it.
pub proof fn a_span_has_steps(span: Span, number: Int, unit: Unit) {
  require span.is_in(unit), is_multiple(number, unit)

  claim is_multiple(number + unit, unit) and is_multiple(number - unit, unit)
  claim number >= span.high or number + unit <= span.high
  claim number <= span.low or number - unit >= span.low
}

// Returns the multiples on either side of a count. They're the same if the count is one.
pub spec fn Span.around(people: Int, unit: Unit) -> Span {
  opaque

  claim result.is_in(unit)
  claim people - unit < result.low <= people <= result.high < people + unit

  Span { low: people.floor_div(unit) * unit, high: (people + unit - 1).floor_div(unit) * unit }
}

pub proof fn roundings_are_the_ends(rounded: Int, people: Int, unit: Unit) {
  spec span = Span.around(people, unit)

  claim is_rounded(rounded, people, unit) == (is_multiple(rounded, unit) and span.has(rounded))
  claim is_rounded(rounded, people, unit) == (rounded == span.low or rounded == span.high)
}

// These two return the sums, and the differences, of a number from each span.
pub spec fn Span.plus(self, other: Span) -> Span {
  Span { low: @low + other.low, high: @high + other.high }
}

pub spec fn Span.minus(self, other: Span) -> Span {
  Span { low: @low - other.high, high: @high - other.low }
}

pub spec fn Span.overlap(self, other: Span) -> Span {
  Span { low: max(@low, other.low), high: min(@high, other.high) }
}

pub proof fn spans_combine(a: Span, b: Span, unit: Unit) {
  require a.is_in(unit), b.is_in(unit)

  claim a.plus(b).is_in(unit) and a.minus(b).is_in(unit)
}
