# Notes

## Rules that must always hold
1. Moves never change the total population.
2. Groups are whole people, and rounding never takes one below zero.
3. A stay counts as migration just when it first ends a month at or past the threshold that the
   counting country has in that month, and only once. It isn't dated back to the move.
4. Each year's closing population is its opening population plus births and arrivals, minus deaths
   and departures. That goes for every region, both as it is and as it's recorded.
5. The reasons given for a gap between two countries add up to exactly that gap.
6. A country's threshold, however it's revised, never changes where anyone actually is. Nor does it
   change what another country records, beyond rounding.
7. Births, deaths, moves and returns follow each month's rates to within 3 people, and a region's
   routes together to within 5, in each year and over the run, however finely the ages are divided
   and however often the rates are revised. A route's 3 comes before its region's 5. README.md says
   where else these bounds may give way.
8. Nobody is favored or passed over for their age group, their origin or their length of stay. Each
   one's share is as close as drawing lots would make it. An age group's bound of 3 comes before
   fair shares.
9. A revision never rewrites the past: every table reads the same just after it as just before. One
   that's refused, repeats what's in force, or is undone before a month runs changes no later figure.
10. Time and memory don't grow with the number of revisions.
11. Asking for rounded figures changes nothing in the run, and asking twice gives the same answer.
12. Every rounded count is a multiple of the unit, and less than one unit from the exact count. Rules
    1, 4 and 5 hold for the rounded figures too, and a region's births read the same in both accounts.

## Other rules
**A month**
- An age group's people start spread evenly over its months. No age group can begin after 150 years.
- A month draws births and deaths from the people who began it. Survivors then go back or move, at
  most once. Last, everyone gets a month older and stays are counted, so thresholds of 0 and 1 are
  the same. Babies join at the end.
- There are no sexes or households, so a birth rate is per person, and children move at the rates of
  their own age group.
- A route's return rates send people back to the region that they last came from, even if its move
  rates are 0. They don't apply to someone who is going back, or who has since moved again. Move
  rates apply to those who don't return.
- The move rates out of a region can add up to at most 100%. A revision is judged by that once all
  its changes are in, and not after each one.

**Residence**
- A country applies its threshold to a person's whole history, so someone can be recorded in several
  countries or in none. A death is recorded wherever the person was recorded as living, and a baby
  where it's born, even if its parent isn't yet counted there.
- A stay abroad is unbroken time in one country. Six months in one of its regions and six in another
  reach a threshold of twelve, and the arrival goes to the region where it's reached. Time that's
  split among several countries doesn't add up.
- A return is a stay like any other, and has to reach the threshold to undo a recorded migration.
- A move between regions of one country is counted at that country's threshold. It's in the regions'
  arrivals and departures, and not in the gaps.

**Revisions**
- A stay's months before a revision count toward the new threshold. After a lowering, those who are
  past it are counted in the next month, if they're still there as it ends. Those already counted
  stay counted, after a raising or when two countries come to share a threshold.
- In a gap, either country may be the one that's waited for, and both may be in one year.
- Someone who has dropped off the list of newcomers doesn't reappear until they move again.

**Rounding in a run**
- An age group's bound of 3 people is for each route, and not for all a region's routes together. It
  doesn't follow a cohort as it ages, so what that loses over the years is as close as lots make it.
- For births, deaths and setting out, all who have been in a region for a year or more share the
  bound of one month of a stay.
- Reordering the regions or routes can change how the lots fall. Adding an empty region with no
  routes to the end of the list doesn't.

**Rounding for publication**
- Among the flows or reasons that could give way, those closest to a half do. Ties go by position,
  so reordering the regions can change them.
- If the nearest multiples add up in all the actual accounts, or in all the recorded ones, those only
  give way for the other kind's births when nothing else will do or it saves an opening or a closing.
- The two accounts share their births, so a threshold can change which way an actual count is rounded.
  Rule 6 is about the exact figures.
