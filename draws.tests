// Whom a month takes from each group, for the tests that follow a run from the outside.

import ./groups { Group }
import ./rates { Move }
import ./residence { Rules }

// A group as the month began, and the parts of it that died or left.
pub data Fate { group: Group, deaths: Size, moves: List<Move> }

// The births to people of one age group and month of a stay.
pub data Parents { region: Size, age_group: Size, month: Size, babies: Size }

// `babies` is by region, and `rules` are those that the groups' records are for.
pub data Draws { babies: List<Size>, parents: List<Parents>, fates: List<Fate>, rules: Rules }
