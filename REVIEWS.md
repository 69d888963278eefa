# Reviews

## 2027-01-08, at c08b74e

One bug was found. Everything was tried through the C interface of a release build.

### Bug: people are held back in a small region for years, and then all leave in one month
**Input.** There are 101 age groups, beginning at 0, 12, … 1,200 months. Region 0 has 5 people in
each, so 505, in a country with a threshold of 12. Regions 1 to 200 are empty, in a country with a
threshold of 3. A route goes from region 0 to each, with a move rate of 50,000 at every age, which is
1% a month in all. There are no births, deaths, returns or revisions.

**The right answer.** About 1% leave each month. These are region 0's actual figures:

| | What the rates give | The program | The program, with 505 in one age group |
|-|-:|-:|-:|
| Departures in year 1 | 57 | **20** | 53 |
| People after month 165 | 96 | **243** | 94 |
| People after month 166 | 95 | **0** | 93 |

**What it did.** All 243 left in month 166, when 2.4 were due, and no call gave a `Problem`. Twenty
routes never took anyone. NOTES.md's rule 7 has moves follow the rates however finely the ages are
divided. README.md lets that give way for "the last few people of a group", but here 99% should stay
each month, and it says that a route that misses out "makes it up when it next has people to take".

The same scenario shows it in other sizes:
- At a rate of 478,000, the last route has taken nobody after month 17, when 3.14 are due and 282
  people are still there, in 82 age groups. All 282 leave in month 18, when 27 are due.
- With 26 routes at 384,000 and 1 person in each age group, 24 of 49 leave in month 109 (0.5 due).
- With 53 routes at 188,000 and 2 in each, 57 of 100 leave in month 110 (1.0 due).
- With 1,000 routes at 10,000 and 20 in each, year 1 has 60 departures (239 due), and all the 953
  who are left go in month 210.

It showed where the routes had equal rates and the region had up to about five people for each
route. With rates scattered by up to 50% either way, the first input's years were all right.

### For the owner to decide
These are as README.md or NOTES.md describes, but could hurt a user.
- **Rounded counts aren't always the nearest,** which is NOTES.md's open question. In hundreds, 55
  deaths read 0 when there are 10,000 people and 130 births.
- **A published year may not open with the last one's closing.** A region of 10,020 sends 40 to each
  of two regions of 10,000. In hundreds, one of those closes year 1 with 10,100 and opens year 2 with
  10,000.
- **The bound of 3 people is for each region or route, so sums of small flows can be far out.** Take
  1,000 regions of 101 people, with a death rate of 330,000. Together they're due 400 deaths a year,
  and have 0, 1,000, 0, 1,000, 0. A region of 2,020 in one age group, with 1,000 routes at 10,000, has
  0 departures in year 13 (55 due).
- **Return rates that are added to an empty list miss everyone who's already away.** 1,000 move in
  month 1, and twelve return rates of 100% are given before month 2. That's taken without a word, and
  nobody goes back. A caller has to pad the list with zeros from the start.
- **A threshold that's meant as "never" slows the whole run.** With 6 regions of 10 million and 30
  routes, month 120 took 0.24 s when the longest threshold was 12, 1.4 s at 60 and 3.5 s at 2^56.

### What else was tried, with nothing found
- 9,667 random revised runs against a separate model in real numbers, written from README.md and
  NOTES.md. It compared both accounts, every figure of the gaps, the tables by age and the first year's
  newcomers. Its populations were of 10^13, so it checks the rules and not the rounding.
- 4,254 random runs, from a handful of people to near the limit. Other thresholds moved nobody, and
  refused or undone revisions changed nothing. Rounded years added up and kept within a unit and in
  order, at units from 1 to 2^63 - 1.
- About 10,000 audits of moves by route and age group, with up to 30 routes that took up to 100%. The
  worst was 3.08 people out, with 30 equal routes and 1 person in each age group, which led to the bug.
- Empty scenarios, extreme numbers, the limit of 10^16, overwriting a scenario or a revision just
  after the call, and one small run under valgrind.
- Times: 6 years at the EU's size (2.5 s a month, 1.4 GB), 1,165 routes from one region, 1,201 age
  groups, and 600 return rates.
