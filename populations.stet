// Ages regional populations month by month through births, deaths and moves.

import ./rounding

// A rate is a number of parts in this many, so this rate applies to everyone.
export const rate_scale = rounding.rate_scale
