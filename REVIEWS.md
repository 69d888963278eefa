# Reviews

## 2027-01-08, at c08b74e

One bug was found. Everything was tried through the C interface of a release build.

### Bug: people are held back in a small region for years, and then all leave in one month
**Input.** There are 101 age groups, beginning at 0, 12, … 1,200 months. Region 0 has 5 people in
each, so 505, in a country with a threshold of 12. Regions 1 to 200 are empty, in a country with a
threshold of 3. A route goes from region 0 to each, with a move rate of 50,000 at every age, which is
1% a month in all. There are no births, deaths, returns or revisions.

**The right answer.** About 1% leave each month. These are region 0's actual figures:

| | What the rates give | The program | The program, with 505 in one age group |
|-|-:|-:|-:|
| Departures in year 1 | 57 | **20** | 53 |
| People after month 165 | 96 | **243** | 94 |
| People after month 166 | 95 | **0** | 93 |

**What it did.** All 243 left in month 166, when 2.4 were due, and no call gave a `Problem`. Twenty
routes never took anyone. NOTES.md's rule 7 has moves follow the rates however finely the ages are
divided. README.md lets that give way for "the last few people of a group", but here 99% should stay
each month, and it says that a route that misses out "makes it up when it next has people to take".

The same scenario shows it in other sizes:
- At a rate of 478,000, the last route has taken nobody after month 17, when 3.14 are due and 282
  people are still there, in 82 age groups. All 282 leave in month 18, when 27 are due.
- With 26 routes at 384,000 and 1 person in each age group, 24 of 49 leave in month 109 (0.5 due).
- With 53 routes at 188,000 and 2 in each, 57 of 100 leave in month 110 (1.0 due).
- With 1,000 routes at 10,000 and 20 in each, year 1 has 60 departures (239 due), and all the 953
  who are left go in month 210.

It showed where the routes had equal rates and the region had up to about five people for each
route. With rates scattered by up to 50% either way, the first input's years were all right.

### For the owner to decide
These are as README.md or NOTES.md describes, but could hurt a user.
- **Rounded counts aren't always the nearest,** which is NOTES.md's open question. In hundreds, 55
  deaths read 0 when there are 10,000 people and 130 births.
- **A published year may not open with the last one's closing.** A region of 10,020 sends 40 to each
  of two regions of 10,000. In hundreds, one of those closes year 1 with 10,100 and opens year 2 with
  10,000.
- **The bound of 3 people is for each region or route, so sums of small flows can be far out.** Take
  1,000 regions of 101 people, with a death rate of 330,000. Together they're due 400 deaths a year,
  and have 0, 1,000, 0, 1,000, 0. A region of 2,020 in one age group, with 1,000 routes at 10,000, has
  0 departures in year 13 (55 due).
- **Return rates that are added to an empty list miss everyone who's already away.** 1,000 move in
  month 1, and twelve return rates of 100% are given before month 2. That's taken without a word, and
  nobody goes back. A caller has to pad the list with zeros from the start.
- **A threshold that's meant as "never" slows the whole run.** With 6 regions of 10 million and 30
  routes, month 120 took 0.24 s when the longest threshold was 12, 1.4 s at 60 and 3.5 s at 2^56.

### What else was tried, with nothing found
- 9,667 random revised runs against a separate model in real numbers, written from README.md and
  NOTES.md. It compared both accounts, every figure of the gaps, the tables by age and the first year's
  newcomers. Its populations were of 10^13, so it checks the rules and not the rounding.
- 4,254 random runs, from a handful of people to near the limit. Other thresholds moved nobody, and
  refused or undone revisions changed nothing. Rounded years added up and kept within a unit and in
  order, at units from 1 to 2^63 - 1.
- About 10,000 audits of moves by route and age group, with up to 30 routes that took up to 100%. The
  worst was 3.08 people out, with 30 equal routes and 1 person in each age group, which led to the bug.
- Empty scenarios, extreme numbers, the limit of 10^16, overwriting a scenario or a revision just
  after the call, and one small run under valgrind.
- Times: 6 years at the EU's size (2.5 s a month, 1.4 GB), 1,165 routes from one region, 1,201 age
  groups, and 600 return rates.

## 2027-01-08, second review, at ac11e82

Two more bugs were found, through the C interface of a release build. The one above is still open.
This review looked at *who* is taken at everyday sizes, as the last one's model had 10^13 people.

### Bug: a small country's migrants hardly ever move on, if it's the first or last origin listed
**Input.** There's one age group, and 29 countries of one region each. Regions 0, 1 and 2 each have a
route to region 3. One of them is small, with 100,000 people and a move rate of 50,000, so it sends 5
a month. The other two have 50,000,000 people and a rate of 500,000. Regions 3 to 28 start empty, and
a route goes from region 3 to each of 4 to 28 at 1,000,000, which is 2.5% a month in all. Country 3's
threshold is 3, and the others' are 12. There are no births, deaths, returns or revisions.

**The right answer.** Rates don't depend on origin, so 2.5% of the small country's people in region 3
leave it each month, wherever that country is in the list. This is its gap to country 3, added up
over 50 years:

| | What the rates give | Small one is region 0 | Region 1 | Region 2 |
|-|-:|-:|-:|-:|
| `moves` | 2,956 | 2,956 | 2,956 | 2,956 |
| `arrivals.moved_on` | 566 | **88** | 573 | **78** |
| `departures.counted` | 2,197 | **2,803** | 2,236 | **2,805** |

**What it did.** Listing the small country as 2 in place of 1 raises its recorded emigration by a
quarter, and shrinks the gap between its departures and country 3's arrivals from 614 to 122. No call
gave a `Problem`. NOTES.md puts "no bound" on each origin's share, but this doesn't even out: 98 too
few have moved on after 10 years, and 488 after 50.

With the small country as region 0, 1 and 2, `moved_on` in other forms of the scenario was:
- 118, 529 and 117, with the 25 rates scattered by up to 50% either way. So they needn't be equal.
- 392, 580 and 403, with 5 routes at 5,000,000. With one at 25,000,000 it was 654, 550 and 397.
- 77, 93 and 70 over 10 years (109 due), with the demo's four age groups. It didn't show clearly over
  5 years with 21 age groups.

**Long stays are passed over too, and rule 9 then fails.** Region 0 has 10,000,000 people and sends 1
a month, at a rate of 100, to region 1. That has 1,000,000 people, a threshold of 24, and 25 routes at
1,000,000 to empty countries. The other thresholds are 12. In 10 years region 1 records 85 arrivals,
where 54 are due. If a country with no people and no routes revises its threshold to 60 before month
1, region 1 records 65, and year 5 has 3 in place of 12.

### Minor bug: a rounded closing figure gives way when the flows could have
**Input.** There's one age group and three countries of one region each, with thresholds of 12. They
have 10,060, 10,060 and 10,030 people, birth rates of 0.1%, 0.2% and 0.3%, and death rates of 0.9%,
0.9% and 0.4%. Routes go from 0 to 2 at 0.4%, and from 2 to 1 at 0.6%. Ask for hundreds after month 1.

| Actual account | opening | births | deaths | arrivals | departures | closing |
|-|-:|-:|-:|-:|-:|-:|
| Region 1, exact | 10,060 | 20 | 91 | 60 | 0 | 10,049 |
| The program | 10,100 | 0 | 100 | 100 | 0 | **10,100** |
| A right answer | 10,100 | 0 | 100 | 0 | 0 | 10,000 |
| Region 2, exact | 10,030 | 30 | 40 | 40 | 60 | 10,000 |
| The program | 10,000 | 0 | 0 | 100 | 100 | 10,000 |
| A right answer | 10,000 | 0 | 100 | 100 | 0 | 10,000 |

NOTES.md has flows give way before a closing figure. With region 0 as the program gives it, the right
answer keeps rules 1, 4 and 12, and has every opening and closing at its nearest. In 60,000 random
small years an opening or a closing gave way in 83, and a search showed that 20 of those needn't have.

### For the owner to decide
- **A gap's `moved_on` can read 0 for years, even in a large region and with unequal rates.** This is
  the known lack of a bound on sums. With 101 age groups, a region of 500,000 and a threshold of 1
  gets 100 newcomers a month, and 200 unequal routes take 0.2% a month in all. Years 1 to 4 have 0, 0,
  1 and 9, where 13, 26, 26 and 26 are due. With 26 routes, only year 1 is far out (1 for 13).

### What else was tried, with nothing found
- Those 60,000 years kept every rounded gap whose moves, matched or counts reach half a unit.
- Eight threads that each revised a run of their own and read a shared one, with AddressSanitizer.
  185 heap limits in `populations_TRY`, of which 152 stopped the run, with no leak or crash.
- 300 years with a threshold and a return list revised every month. Time and memory didn't grow.
- 300 pairs of runs with and without a revised threshold, whose actual accounts were the same.
- Times: up to 1,000 routes that take 10% of 10 million people a month (at most 7 s a month), 360
  return rates with 101 age groups, and 60 with 1,201 (under 0.2 s a month).
- README.md's two C programs print what it says.
