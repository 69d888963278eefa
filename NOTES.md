# Notes

## Open questions
SPEC.md is silent on these. Each has the answer that the library gives today.
- **Does a move inside a country restart a stay in that country?** No. Six months in one region and
  six in another reach a threshold of twelve, and the arrival goes to the region where it's reached.
- **When has someone departed?** When they've stayed in one other country for the threshold of the
  country that's counting. Time away that's split among several countries doesn't add up.
- **Is a migration dated back to the move?** No. It falls in the month when the threshold is
  reached, so a closed year is never revised.
- **Where is a baby recorded whose parent isn't yet counted?** Where it's born. There are no
  households, so children move at the rates of their own age group.

## Rules that must always hold
1. Moves never change the total population.
2. Groups are whole people, and rounding never takes one below zero.
3. A stay counts as migration only on reaching the counting country's threshold.
4. Each year's closing population is its opening population plus births and arrivals, minus deaths
   and departures. That goes for every region, both as it is and as it's recorded.
5. The reasons given for a gap between two countries add up to exactly that gap.
6. A threshold changes what's recorded, and never where anyone actually is.
