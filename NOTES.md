# Notes

## Open questions
- **Which gives way when a route's bound of 3 and its region's bound of 5 can't both hold?** That
  takes revisions that work against rounding, such as closing each of over 50 equal routes as soon as
  it has taken someone. The last ones then reach their bounds together. For now each route keeps its
  3, and with 200 routes the region ends up to 12 people out. The alternative is to keep the 5, and
  let those last routes fall further behind.
- **Should an age group's bound of 3 still come before fair shares?** Someone who is alone in an age
  group gets likelier to be taken the longer they stay, or it would fall behind. For now the bound
  comes first. In trials that showed at a rate of 20% a month, and not at 2.5%. The alternative is to
  leave such age groups to plain lots, with no bound.

## Rules that must always hold
1. Moves never change the total population.
2. Groups are whole people, and rounding never takes one below zero.
3. A stay counts as migration just when it first ends a month at or past the threshold that the
   counting country has in that month, and only once.
4. Each year's closing population is its opening population plus births and arrivals, minus deaths
   and departures. That goes for every region, both as it is and as it's recorded.
5. The reasons given for a gap between two countries add up to exactly that gap.
6. A threshold changes what's recorded, and never where anyone actually is, however it's revised.
7. Births, deaths, moves and returns follow each month's rates to within 3 people, in each year and
   over the run, however finely the ages are divided and however often the rates are revised. No age
   group or month of a stay is favored or passed over for that. README.md says where this may give
   way.
8. A revision never rewrites the past: every table reads the same just after it as just before. One
   that's refused, repeats what's in force, or is undone before a month runs changes no later figure.
9. Revising one country's threshold never changes what another records, beyond rounding.
10. Time and memory don't grow with the number of revisions.
11. Asking for rounded figures changes nothing in the run, and asking twice gives the same answer.
12. Every rounded count is a multiple of the unit, and less than one unit from the exact count. Rules
    1, 4 and 5 hold for the rounded figures too, and a region's births read the same in both accounts.
13. Nobody is favored or passed over, in deaths or moves, for their origin or their length of stay.
    Each one's share is as close as drawing lots would make it.
14. Those who set out from a region, on all its routes together, are within 5 people of what's due,
    in each year and over the run. README.md says where this and rule 13 may give way.

## Other rules
- A move inside a country doesn't restart a stay in that country. Six months in one region and six
  in another reach a threshold of twelve, and the arrival goes to the region where it's reached.
- Someone has departed when they've stayed in one other country for the threshold of the country
  that's counting. Time away that's split among several countries doesn't add up.
- A migration isn't dated back to the move. It falls in the month when the threshold is reached, so
  a closed year is never revised.
- A baby is recorded where it's born, even if its parent isn't yet counted there. There are no
  households, so children move at the rates of their own age group.
- A month draws births and deaths from the people who began it. Survivors then go back or move, at
  most once. Last, everyone gets a month older and stays are counted. Babies join at the end.
- Moves happen as a month begins, so every stay lasts at least a month, and thresholds of 0 and 1
  are the same. A stay of exactly the threshold counts.
- A country applies its threshold to a person's whole history, so someone can be recorded in several
  countries or in none. A death is recorded wherever the person was recorded as living.
- A return is a stay like any other, and has to reach the threshold to undo a recorded migration.
- A move between regions of one country is counted at that country's threshold. It's in the regions'
  arrivals and departures, and not in the gaps.
- A route's return rates send people back to the region that they last came from. They don't apply
  to someone who is going back, or who has since moved again. Move rates apply to those who don't
  return, and those out of a region can add up to at most 100%.
- Everyone starts settled, so the first year's recorded flows lack the stays that would already have
  been under way. To avoid that, run some years first and discard them.
- An age group's people start spread evenly over its months. No age group can begin after 150 years.
- A birth rate is per person, as there are no sexes.
- A flow's total comes first, so with a handful of people an age group or a month of a stay may be
  slightly over 3 people out, though no rates compete. It also comes first when revisions work
  against an age group's rounding.
- An age group's bound of 3 people is for each route, and not for all a region's routes together. It
  doesn't follow a cohort as it ages, so what that loses over the years is as close as lots make it.
- For births, deaths and setting out, all who have been in a region for a year or more share the
  bound of one month of a stay, since it's the thresholds that decide whether a longer stay is
  remembered.
- Those taken from an age group are spread over its months of age and its origins by lots, which are
  the same on every run. Reordering the regions or routes can change how they fall.
- A revision is taken whole or not at all, and holds from the next month until it's revised again.
  A region's routes have to take at most 100% once all its changes are in, and not after each one.
- New return rates apply to those already away, by the month of their stay. Once a month ends with a
  stay longer than its route's list, zeros included, no later list brings those people back. Move
  rates of 0 don't stop a route's returns.
- A stay's months before a revision count toward the new threshold. After a lowering, those who are
  past it are ordinary arrivals and departures of the next month, if they're still there as it ends.
  After a raising, those already counted stay counted. That goes for returns and for moves inside a
  country too.
- Two countries that come to share a threshold each keep what they've recorded. In a gap, either
  country may be the one that's waited for, and both may be in one year.
- Someone who has dropped off the list of newcomers doesn't reappear until they move again.
- A rounded count is the nearest multiple, with a half going up, unless rule 12 would then fail.
  Across the actual and recorded accounts together, as few openings as possible give way, and then as
  few closings. Among flows and reasons, those closest to a half are preferred. Ties go by position,
  so reordering the regions can change them.
- If the nearest multiples add up in all the actual accounts, or in all the recorded ones, those only
  give way for the other side's births when nothing else will do or it saves an opening or a closing.
- The two accounts share their births, so a threshold can change which way an actual count is rounded
  for publication. Rule 6 is about the exact figures.
- In rounded figures, rule 1 means that all the regions' actual arrivals equal their departures. The
  recorded ones are held to that only if the exact ones are equal, as with one threshold for all.
