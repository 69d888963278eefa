# populations

This is a library for C programs that project regional populations month by month, through births,
deaths and moves.

A country only counts a move as migration once the stay has lasted for its *threshold*, so two
countries can count the same move differently. The library keeps where people actually are apart
from where each country's statistics have them living, and it explains the gap between one country's
departures and another's arrivals. It counts whole people, gives the same figures on every run, and
leaves files and tables to its caller.

## Run a projection

You describe a scenario, advance it a month at a time, and read each year's figures. In this one, 1%
of Alda's people leave for Borea each month, and half of them go back after four months. Alda's
threshold is 12 months, and Borea's is 3.

```c
#include <inttypes.h>
#include <stdio.h>
#include "populations.h"

#define LIST(array) {array, sizeof(array) / sizeof *(array), 0}
enum { ALDA, BOREA, PERCENT = populations_rate_scale / 100 };

int main(void) {
  int64_t ages[] = {0}, people[] = {100000}, zero[] = {0};
  int64_t moves[] = {PERCENT}, returns[] = {0, 0, 0, 50 * PERCENT};
  populations_Country countries[] = {{.threshold = 12}, {.threshold = 3}};
  populations_Region regions[] = {
    {.country = ALDA, .people = LIST(people), .birth_rates = LIST(zero), .death_rates = LIST(zero)},
    {.country = BOREA, .people = LIST(zero), .birth_rates = LIST(zero), .death_rates = LIST(zero)},
  };
  populations_Route routes[] = {
    {.from = ALDA, .to = BOREA, .move_rates = LIST(moves), .return_rates = LIST(returns)},
  };
  populations_Scenario scenario = {LIST(ages), LIST(countries), LIST(regions), LIST(routes)};

  populations_ProjectionOrProblem made = populations_Projection_new(&scenario);
  if (made.kind != populations_ProjectionOrProblem_ok) return 1;
  populations_Projection *run = &made.ok;
  for (int month = 1; month <= 24; month++) {
    if (populations_Projection_advance_month(run).kind != populations_NothingOrProblem_ok) return 1;
  }

  populations_Year year = populations_Projection_year(run);
  populations_Gap gap = year.gaps.data[0];
  printf("In year 2, %" PRId64 " people moved from Alda to Borea.\n", gap.moves);
  printf("Alda counted %" PRId64 " departures.\n", gap.departures.counted);
  printf("Borea counted %" PRId64 " arrivals.\n", gap.arrivals.counted);
  printf("%" PRId64 " whom Borea counted went back too soon for Alda.\n", gap.arrivals.returned_early);
  populations_drop_Year(&year);
  populations_drop_Projection(run);
}
```

Save that as example.c in this folder. These commands then build the library, and run the example:

    stet release populations.stet --lib c -o out
    cc -O2 -iquote out example.c out/populations_rt.c out/libpopulations.a -pthread -o out/example
    out/example

```text
In year 2, 10792 people moved from Alda to Borea.
Alda counted 5710 departures.
Borea counted 10786 arrivals.
5445 whom Borea counted went back too soon for Alda.
```

Two fuller programs build in the same way, and you can copy either one to start from.
[hosts/c/batch.c](hosts/c/batch.c) is the demo, which projects three countries and
[prints](hosts/c/batch.txt) their accounts, their populations and every reason for each gap.
[hosts/c/seasons.c](hosts/c/seasons.c) changes a rate and a threshold as it runs.

**The first year's recorded flows are too low.** Everyone starts settled, so they lack the stays that
would already have been under way. To avoid that, run some years first and discard them.

## The calls

A `populations_Scenario` has four lists. Each list is `{data, size, 0}`, and things are known by their
positions in them. Rates are monthly, in parts of `populations_rate_scale`, which is a billion.

| List | Each item has |
|-|-|
| `age_groups` | The age in months at which the group begins. The first is 0, and the last has no end. |
| `countries` | The `threshold`, which is the months that a stay must last to count as migration. |
| `regions` | Its `country`, and for each age group its `people`, `birth_rates` and `death_rates`. |
| `routes` | The regions `from` and `to`, `move_rates` by age group, and `return_rates` by month of the stay. |

| `populations_…` | What it does |
|-|-|
| `Projection_new` | Checks the scenario and starts it, or gives a `Problem`. |
| `Projection_advance_month` | Runs a month, or gives a `Problem` once there are over 10^16 people. |
| `Projection_year` | Gives the year's actual and recorded accounts, and its gaps. Read it after every twelfth month. |
| `Projection_rounded_year` | Gives the same with its counts rounded to a unit, or a `Problem` if the unit is below 1. |
| `Projection_populations` | Gives the actual and recorded people, by region and age group. |
| `Projection_newcomers` | Gives recent arrivals, by region, origin and months since arrival. |
| `Projection_revise` | Replaces some rates and thresholds from the next month on, or gives a `Problem`. |
| `Problem_message` | Says what's wrong, and in which country, region or route. |

Free each result with its `populations_drop_…` function. out/populations.h describes every field,
and [NOTES.md](NOTES.md) has the model's rules.

### Revising a run

Before any month, you can pass a `populations_Revision` with any number of these. Each item replaces
what was there until it's revised again, and whatever is left out stays.

| List | Each item has |
|-|-|
| `birth_rates`, `death_rates` | A `region`, and its `rates` for every age group. |
| `move_rates` | A `route`, and its `rates` for every age group. |
| `return_rates` | A `route`, and its `rates` by month of the stay, which can be of any length. |
| `thresholds` | A `country`, and its `threshold`. |

A revision is refused whole if a scenario couldn't have its values, it names something that doesn't
exist, or it gives an item twice. One that's taken changes no table until the next month runs. New
return rates and thresholds then apply to the stays that are under way.

Once a month ends with a stay longer than its route's list of return rates, no later list brings
those people back. **If a list may grow, pad it with zeros from the start.**

### Rounding for publication

`populations_Projection_rounded_year(run, 100)` gives the year in hundreds, and doesn't change the
run. Each count goes to the nearest multiple, and a half goes up. Every region keeps its row, but a
gap whose counts all come to 0 is left out.

Where the nearest multiples wouldn't add up, some counts *give way*, and take the multiple on their
other side. So every account still balances, moves don't change the total population, a gap's reasons
add up to it, and a region has the same births in both its accounts. For example, 10,000 people with
130 births and 55 deaths close at 10,075. In hundreds, that's 100 births, no deaths and 10,100.

In the accounts, as few openings as possible give way, and then as few closings, so it's mostly the
flows that do. In a gap, only the reasons give way.

## Limits

**Time and memory** grow with the people whose stay is still remembered. That's for a year, or up to
the longest threshold or list of return rates, so a threshold that's meant as "never" makes each year
slower than the last. A scenario of 460 million people, 54 regions, 101 age groups and every possible
route takes about 2 seconds a month and 1.5 GB. Revising all its rates adds about 1% to a month, and
revising all its 27 thresholds can double the time and memory. Running out of memory aborts the
process, unless the call is made in `populations_TRY`.

**Whole people can't follow the rates exactly.** What's *due* is each month's rate times the people
it applied to, added up with no rounding. A region's births and deaths, and a route's moves and
returns, each keep within 3 people of what's due, in every year and over the run. A region's routes
together keep within 5. Over the run, each flow's age groups and months of a stay keep within 3 too.
A rate of 0 takes nobody, and a rate of 100% takes everyone, as do routes that add up to 100%. Lots
decide who is taken, so an origin that's due to lose 566 people is usually within about 25 of that.

There are some exceptions:
- The bounds may give way where rates compete for the last few people of a group, or nobody is left
  to take. A route makes that up when it next has people, but an age group that has died out can't.
- A flow's total comes before its age groups and months of a stay. With a handful of people, those
  have on rare occasions been up to 3.6 people out. If revisions close each of 101 age groups as soon
  as it's taken from, the last ends up to 4.7 out, and further with more age groups.
- A route's bound comes before its region's. If revisions close each of over 50 equal routes as soon
  as it takes someone, the region can pass its 5. It was 12 out with 200 routes, and 51 with 1,000.
- An age group's bound comes before fair shares. Where newcomers were alone in their age groups, long
  stays lost up to half as many again as were due at 20% a month. No lean showed at 2.5%.
- Other sums have no bound. A country's deaths can be far out if it has many small regions that are
  alike, and so can a gap's small count of those who moved on by many thin routes.

**Rounded figures needn't agree between tables.** An opening can differ by a unit from the last
year's closing, and so can a flow in an account from the same flow in a gap. Rounded gaps needn't add
up to the regions' rounded flows.

## What's proved

These hold for every call that returns, however a run is revised. Most of the claims are in
[populations.stet](populations.stet) and [state.stet](state.stet). They're about the exact figures,
apart from the last group.

**People and accounts**
- Moves don't change the total population. A whole month changes it by just the births minus the
  deaths that it adds to the actual accounts.
- Rounding never takes more people from a group than it has, by deaths or by moves.
- In every region's actual and recorded accounts, closing equals opening plus births and arrivals,
  minus deaths and departures. The closing figure is a true count of the people. Each year opens
  with the last one's closing, and the opening doesn't change during the year.
- A month is refused just when there are over 10^16 people, and then it changes nothing.

**Thresholds**
- After every month, a country records people just where their whole history and its own thresholds
  put them. A stay counts when it first ends a month at or past that month's threshold, and never
  before, and no month is skipped or counted twice. [histories.stet](histories.stet) states that
  rule without the counters that the code keeps.
- A region's recorded departures are just those of people whose stay elsewhere reached the threshold.
- Groups are only joined when their people have the same age and the same stay.
- Each region is reported under its own country's threshold. Its recorded births are its actual ones.

**Revisions**
- One that's refused changes nothing, and one that's taken changes no table.
- One that's taken sets just the thresholds and the birth and death rates that it gives, and the next
  month uses them. For move and return rates, that's only tested.
- No revision changes what rounding has carried over, for any flow.

**Gaps**
- On each side of a gap, the reasons add up to the count, and no figure is negative.
- A gap's moves, departures and arrivals are just those in the regions' actual and recorded accounts
  that go from the one country to the other. No gap that has anything in it is left out.
- Those waiting at the closing are a true count. They're the people whose stay only one of the two
  countries has counted so far, where both agree on which country they came from.

**Rounding in a run**
- A region's actual births and its deaths are each within 3 people of what's due, over the run and
  in each year. This never gives way. It takes each person's age group as given.
- For moves and returns, less is proved. The library gathers people into *pools*, by age group and
  month of a stay. That the right people are gathered, and then moved, is only tested.
  - All that's due to a route from the pools is either given to it or carried over to a later month.
  - A route's returns carry over at most 3 people, over the run and in each year.
  - So do its moves, but only until a route out of that region first empties a pool. One newcomer
    can be a whole pool, so in most runs this bound is only tested.
  - If everyone in a pool is considered for moving, each route takes just the number it was given.

**Rounding for publication**
- A unit is refused just when it's below 1. Asking changes nothing, and the answer depends only on
  the run and the unit.
- Every year can be rounded by the rules below. The search for that rounding never gets stuck, and
  always ends. Indexes and overflow are still checked as it runs.
- The year's number and months are the exact ones, and every region has its row. That every gap with
  something to show has its row, once and in order, is only tested.
- Every count is a multiple of the unit, and less than one unit from the exact count.
- Every account balances, and on each side of a gap the reasons add up to the count.
- A region's births are the same in its two accounts. If every region's two exact accounts are alike,
  so are the rounded ones.
- If all the regions' exact arrivals equal their departures, so do the rounded ones. That goes for
  the actual accounts and for the recorded ones.
- A gap's moves, matched, departures and arrivals are the nearest multiples.
- So are the accounts, if the nearest multiples add up in every region and overall, both as it is and
  as it's recorded. If even one account's don't, as is likely with many regions, no count in the
  accounts is proved to be the nearest.

## What's only tested

- Every figure is compared with a slow model that keeps each person's history, with and without
  revisions. That covers which reason a stay goes under, those waiting at a year's opening, aging,
  who is past returning, the tables by age and the list of newcomers. At rates of 0 and 100% the model
  runs by itself, and at those in between it's told how many the library took from each group.
- An audit works out what's due, in populations from a handful to near the limit, for up to 50 years,
  with routes that compete and with revisions every month. It tests the bounds of 3 people for moves,
  returns, age groups and months of a stay, the bound of 5 for a region's routes, and the rates of 0
  and 100%.
- That moves and returns use the rates that the scenario or a revision gave their routes is tested by
  the same audit.
- Long runs test that each origin has its share of deaths and moves, in a stay's first year and after.
- Random runs test that thresholds never change where anyone actually is, and that a revision changes
  no later figure if it repeats what's in force or is undone before a month runs.
- In rounded figures, tests cover which counts give way, and that a gap's reasons are the nearest
  whenever those add up. The number of openings and closings that give way is compared with a full
  search.
- Small examples test how people are placed at the start, which scenarios and revisions are refused,
  and that a threshold leaves no lasting cost once it's put back. A script runs the C programs,
  including the one above.

Indexes, overflow and the order in which groups come to a pool are checked at run time. No valid
scenario is known to fail those checks, but that every call returns is only tested.

`stet prove --thorough` checks the proofs, and `stet test --thorough --scripts` runs the tests.
[AGENTS.md](AGENTS.md) says where things are in the code.
