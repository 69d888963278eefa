// Whom a month takes from each group, for the tests that follow a run from the outside.

import ./groups { Group }
import ./rates { Move }

// A group as the month began, and the parts of it that died or left.
pub data Fate { group: Group, deaths: Size, moves: List<Move> }

// `babies` is by region.
pub data Draws { babies: List<Size>, fates: List<Fate> }
