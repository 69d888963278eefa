// Rates, and the fractions of a person that they make due. Both are whole numbers of parts.

pub const rate_scale = 1_000_000_000

pub type Rate = Int where 0 <= it <= rate_scale

// What's due is people times a rate, so this many parts of it make one person.
pub const person = rate_scale
