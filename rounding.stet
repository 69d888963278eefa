// Rates, and the taking of whole people from groups.

pub const rate_scale = 1_000_000_000

pub type Rate = Int where 0 <= it <= rate_scale

// Less than one whole, in parts of `rate_scale`.
pub type Fraction = Int where 0 <= it < rate_scale

// So many people out of so many, taken from one group after another. The part of a person that one
// group leaves over is carried to the next, so those who are taken are evenly spaced.
pub type Share { pub readonly parts: Size, pub readonly whole: Size, pub readonly carry: Size }
  where parts <= whole and carry < whole

// It starts with `head_start` of a person carried over.
pub fn Share.new(parts: Size, whole: Size, head_start: Fraction) -> Share {
  require parts <= whole and whole > 0

  Share { parts, whole, carry: Size(i128(whole) * head_start / rate_scale) }
}

// Returns how many of a group the share takes.
pub fn Share.draw(edit self, people: Size) -> Size {
  claim result <= people

  // Rounding only puts a fraction off until later, and never loses it.
  claim result * @whole + @carry == people * @parts + old @carry
  claim @parts == old @parts and @whole == old @whole

  due = i128(people) * @parts + @carry

  // Most groups give up nobody, and dividing is slow.
  taken = if due < @whole { 0 } else { Size(due / @whole) }
  @carry = Size(due - i128(taken) * @whole)
  taken
}
