// Turns rates into whole people.

pub const rate_scale = 1_000_000_000

pub type Rate = Int where 0 <= it <= rate_scale
pub type Denominator = Int where 1 <= it <= rate_scale

// A fraction that's taken from one group after another. The part of a person that one group leaves
// over is carried to the next. If each group were rounded alone, nobody in a small one would die.
pub type Share {
  pub readonly parts: Rate,
  pub readonly whole: Denominator,
  pub readonly carry: Rate,
} where parts <= whole and carry < whole

pub fn Share.new(parts: Rate, whole: Denominator = rate_scale) -> Share {
  require parts <= whole

  // Starting with half a person rounds the running total to the nearest, and not down.
  Share { parts, whole, carry: whole / 2 }
}

// Returns how many of a group the share takes.
pub fn Share.draw(edit self, people: Size) -> Size {
  claim result <= people

  // Rounding only puts a fraction off until later, and never loses it.
  claim result * @whole + @carry == people * @parts + old @carry
  claim @parts == old @parts and @whole == old @whole

  // The group is divided first, since `people * parts` might not fit in an Int.
  due = people % @whole * @parts + @carry
  @carry = due % @whole
  people / @whole * @parts + due / @whole
}
