// Rates, and the taking of whole people from groups.

pub const rate_scale = 1_000_000_000

pub type Rate = Int where 0 <= it <= rate_scale

// Less than one whole, in parts of `rate_scale`.
pub type Fraction = Int where 0 <= it < rate_scale

// So many people out of so many, taken from one group after another. The part of a person that one
// group leaves over is carried to the next, so those who are taken are evenly spaced.
pub type Share {
  pub readonly parts: Size,
  pub readonly whole: Size,
  pub readonly carry: Size,
  pub readonly rest: ProofOnly<Rest>,
} where parts <= whole and carry < whole
  // So when all of the whole has come, just `parts` people have been taken.
  claim 0 <= @rest.to_come * @parts + @carry - @rest.to_take * @whole < @whole

// How many people a share has yet to draw from, and how many of them it has yet to take.
pub spec data Rest { to_come: Int, to_take: Int }

// It starts with `head_start` of a person carried over.
pub fn Share.new(parts: Size, whole: Size, head_start: Fraction) -> Share {
  require parts <= whole and whole > 0

  Share {
    parts,
    whole,
    carry: Size(i128(whole) * head_start / rate_scale),
    rest: proof_only(Rest { to_come: whole, to_take: parts }),
  }
}

// Returns how many of a group the share takes.
pub fn Share.draw(edit self, people: Size) -> Size {
  claim result <= people

  // Rounding only puts a fraction off until later, and never loses it.
  claim result * @whole + @carry == people * @parts + old @carry
  claim @parts == old @parts and @whole == old @whole
  claim @rest.to_come == old @rest.to_come - people and @rest.to_take == old @rest.to_take - result

  due = i128(people) * @parts + @carry

  // Most groups give up nobody, and dividing is slow.
  taken = if due < @whole { 0 } else { Size(due / @whole) }
  @carry = Size(due - i128(taken) * @whole)
  @rest = proof_only(Rest { to_come: @rest.to_come - people, to_take: @rest.to_take - taken })
  taken
}
