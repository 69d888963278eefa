# populations

A library for C that ages regional populations month by month through births, deaths and moves. It
keeps where people actually are apart from where each country's statistics have them living, and
explains the gap between one country's departures and another's arrivals. It counts whole people,
gives the same figures on every run, and leaves files and tables to its caller.

## Build it, and run the demo

    stet release populations.stet --lib c -o out
    cc -O2 -iquote out hosts/c/batch.c out/populations_rt.c out/libpopulations.a -pthread -o out/batch
    out/batch

[hosts/c/batch.c](hosts/c/batch.c) is a small batch job to start from. It projects three invented
countries, and [prints](hosts/c/batch.txt) their accounts, populations and gaps. Alda needs a stay
of 12 months and Borea one of 3, so in the second year:

    Alda to Borea: 14280 moves, 8877 departures, 13896 arrivals, gap -5019
       +7670  counted by one country before this year
       -7509  not yet at the longer threshold
       -4876  returned early
         -45  moved on to a third country
         -38  died
        -221  already living there, by one threshold

**The first year's recorded flows are too low.** Everyone starts settled, so they lack the stays that
would already have been under way. To avoid that, run some years first and discard them.

## Calling it

Fill in a `populations_Scenario`. Its lists are `{data, size, 0}`, and things are known by their
positions in them. Rates are monthly, in parts of `populations_rate_scale`, which is a billion.

| List | Each item has |
|-|-|
| `age_groups` | The age in months at which the group begins. The first is 0, and the last has no end. |
| `countries` | The `threshold`, which is the months that a stay must last to count as migration. |
| `regions` | Its `country`, and for each age group its `people`, `birth_rates` and `death_rates`. |
| `routes` | The regions `from` and `to`, `move_rates` by age group, and `return_rates` by month of the stay. |

| `populations_…` | What it does |
|-|-|
| `Projection_new` | Checks the scenario and starts it, or gives a `Problem`. |
| `Projection_revise` | Replaces some rates and thresholds from the next month on, or gives a `Problem`. |
| `Projection_advance_month` | Runs a month, or gives a `Problem` once there are over 10^16 people. |
| `Projection_populations` | Gives the actual and recorded people, by region and age group. |
| `Projection_newcomers` | Gives recent arrivals, by region, origin and months since arrival. |
| `Projection_year` | Gives the year's actual and recorded accounts, and its gaps. Read it after every twelfth month. |
| `Projection_rounded_year` | Gives the same with its counts rounded to a unit, or a `Problem` if the unit is below 1. |
| `Problem_message` | Says what's wrong, and in which country, region or route. |

Free each result with its `populations_drop_…` function. out/populations.h describes every field,
and [NOTES.md](NOTES.md) has the model's conventions.

Time and memory grow with the people whose stay is still remembered. That's for a year, or up to the
longest threshold or return table, so **a very long threshold is slow**, and one that's meant as
"never" makes each year slower than the last. A scenario of 460 million people, 54 regions, 101 age
groups and every possible route takes about 2 seconds a month and 1.5 GB. Running out of memory
aborts the process, unless the call is made in `populations_TRY`.

## Revising a run

Before any month, fill in a `populations_Revision` with any number of these. Each replaces what was
there until it's revised again, and whatever is left out stays.

| List | Each item has |
|-|-|
| `birth_rates`, `death_rates` | A `region`, and its `rates` for every age group. |
| `move_rates` | A `route`, and its `rates` for every age group. |
| `return_rates` | A `route`, and its `rates` by month of the stay, which can be of any length. |
| `thresholds` | A `country`, and its `threshold`. |

    populations_RouteRates moves[] = {{.route = 0, .rates = {summer_rates, age_group_count, 0}}};
    populations_CountryThreshold thresholds[] = {{.country = 0, .threshold = 3}};
    populations_NothingOrProblem outcome = populations_Projection_revise(projection,
      &(populations_Revision){.move_rates = {moves, 1, 0}, .thresholds = {thresholds, 1, 0}});

A revision is refused, and changes nothing, if a scenario couldn't have its values, it names
something that doesn't exist, or it gives an item twice. One that's taken changes no table until the
next month runs. New return rates and thresholds then apply to the stays that are under way.

**Return rates that are added later miss those who are already past the old list.** If a route's list
may grow, pad it with zeros from the start.

[hosts/c/seasons.c](hosts/c/seasons.c) is a small caller, which builds like the demo. Its route is
only open in summer, and most workers go back after four months. Alda's threshold falls from 12
months to 3 as the second year begins, so that year also counts those who had stayed on:

    Year 1: 2970 leave Alda, which records 0. Borea records 2970.
    Year 2: 2953 leave Alda, which records 3547. Borea records 2953.
    Year 3: 2934 leave Alda, which records 2934. Borea records 2934.

Revising every rate of the large scenario above takes about 1% of a month's time. Countries that
have the same threshold share their records. One whose threshold is revised needs its own, until the
two agree about everyone again, which can take some years. With all 27 countries apart, that scenario
takes about twice the time and memory, and no number of revisions adds more records than that.

## Rounding for publication

Whenever you can ask for the year, you can ask for it in multiples of any unit from 1 up:

    populations_YearOrProblem outcome = populations_Projection_rounded_year(projection, 100);
    if (outcome.kind == populations_YearOrProblem_failed) stop(&outcome.failed);
    populations_Year year = outcome.ok;
    printf("%" PRId64 "\n", year.regions.data[0].actual.closing);  // 12,349 people read 12300.
    populations_drop_Year(&year);

Each count in the accounts and gaps goes to the nearest multiple, and a half goes up. A gap whose
counts all come to 0 is left out, and every region keeps its row. The run doesn't change, and the
tables by age and the list of newcomers stay exact.

**Where the nearest multiples wouldn't add up, some counts take the multiple on their other side.**
They're still less than a unit from the exact count. So every account balances, moves don't change
the total population, and a gap's reasons add up to it. A region's births are the same in its actual
and recorded accounts, even if one of those must then leave nearest multiples that would have
balanced.

| | opening | births | deaths | closing |
|-|-:|-:|-:|-:|
| Exact | 10,000 | 130 | 55 | 10,075 |
| The nearest hundreds, which don't balance | 10,000 | 100 | 100 | 10,100 |
| What you get | 10,000 | 100 | 0 | 10,100 |

- In the accounts, the flows give way first. Across the actual and recorded ones together, as few
  openings as possible do, and then as few closings. One has to if, say, a region sends 40 people to
  each of two others and nothing else happens.
- In a gap, only the reasons give way. Its moves, matched, departures and arrivals are the nearest.
- **A rounded opening can differ from the last year's rounded closing,** by one unit. So can a flow in
  an account and the same flow in a gap. Rounded gaps needn't add up to the regions' rounded flows.

## Rounding in a run

What's due is each month's rate times the people it applied to, added up with no rounding. A
region's births and deaths, and a route's moves and returns, are each within 3 people of what's due,
in every year and over the run so far. Over the run, so is each of their age groups and each month
of a stay, however many there are. Those who set out from a region, on all its routes together, are
within 5 people in every year and over the run. A rate of 0 takes nobody. A rate of 100% takes
everyone, and so do routes whose rates add up to 100%.

Lots decide who is taken, and they're the same on every run. No origin or length of stay is favored,
and each one's share is as close as lots make it: where 566 are due, usually within about 25.

**These bounds may give way where rates compete for the last few people of a group, or nobody is
left to take.** A route that misses out makes it up when it next has people to take. An age group
whose last people have gone can't, as when a population dies out one person at a time. No group ever
goes below zero. The bounds held in trials where a dozen routes took up to 100% of a region every
month, and where 200 took up to 60%.

With a handful of people, an age group or a month of a stay can also slip just past its bound when no
rates compete. The total comes first, and rounding can't foresee which of them will have people
again. That happened in 4 of 80,000 trials of tiny populations at high rates, which ran for 50
years. The worst was 3.6 people out.

Nor can rounding foresee which age groups or routes will have a rate again. The bounds held in
thousands of trials of seasonal and random revisions, but revisions can work against them:
- If they set each of 101 age groups to 0 as soon as someone is taken from it, the last ends up to 4.7
  people out, even in a large region, and further with more age groups. The total comes first here
  too, and still holds.
- If they do that to each of over 50 equal routes, the last ones reach their bounds together. Each
  route keeps its 3, and the region can pass its 5. It was 7 people out with 100 routes, 12 with 200
  and 51 with 1,000.

**An age group's bound comes before fair shares,** which matters where newcomers are alone in their
age groups and rates are high. They make up its rounding, and get likelier to be taken the longer they
stay. At 20% a month, the few who had stayed a year lost up to half as many again as were due. No lean
showed at 2.5% a month.

**Other sums have no bound of their own.** A sum over many regions, such as a country's deaths, can be
far out, since small regions that are alike all round the same way. So can a gap's small count of
those who moved on by many thin routes.

## What's proved

These hold for every call that returns, however a run is revised. Most of the claims are on
`advance_month`, `revise`, `year` and `rounded_year` in [populations.stet](populations.stet), and on
`State` in [state.stet](state.stet). They're about the exact figures, apart from the last group.

**People and accounts**
- Moves don't change the total population. A whole month changes it by just the births minus the
  deaths that it adds to the actual accounts.
- Rounding never takes more people from a group than it has, by deaths or by moves.
- In every region's actual and recorded accounts, closing equals opening plus births and arrivals,
  minus deaths and departures. The closing figure is a true count of the people. Each year opens
  with the last one's closing, and the opening doesn't change during the year.
- A month is refused just when there are over 10^16 people, and then it changes nothing.

**Thresholds**
- After every month, a country records people just where their whole history and its own thresholds
  put them. A stay counts when it first ends a month at or past that month's threshold, and never
  before, and no month is skipped or counted twice. [histories.stet](histories.stet) states that
  rule without the counters that the code keeps.
- A region's recorded departures are just those of people whose stay elsewhere reached the threshold.
- Groups are only joined when their people have the same age and the same stay.
- Each region is reported under its own country's threshold. Its recorded births are its actual ones.

**Revisions**
- One that's refused changes nothing, and one that's taken changes no table.
- One that's taken sets just the thresholds and the birth and death rates that it gives, and the next
  month uses them. For move and return rates, that's only tested.
- No revision changes what rounding has carried over, for any flow.

**Gaps**
- On each side of a gap, the reasons add up to the count, and no figure is negative.
- A gap's moves, departures and arrivals are just those in the regions' actual and recorded accounts
  that go from the one country to the other. No gap that has anything in it is left out.
- Those waiting at the closing are a true count. They're the people whose stay only one of the two
  countries has counted so far, where both agree on which country they came from.

**Rounding in a run**
- A region's actual births and its deaths are each within 3 people of what's due, over the run and
  in each year. This never gives way. It takes each person's age group as given.
- For moves and returns, less is proved. The library gathers people into *pools*, by age group and
  month of a stay. That the right people are gathered, and then moved, is only tested.
  - All that's due to a route from the pools is either given to it or carried over to a later month.
  - A route's returns carry over at most 3 people, over the run and in each year.
  - So do its moves, but only until a route out of that region first empties a pool. One newcomer
    can be a whole pool, so in most runs this bound is only tested.
  - If everyone in a pool is considered for moving, each route takes just the number it was given.
- Each of those bounds is for one region's births or deaths, or for one route. The bound of 5 on a
  region's routes together is only tested.

**Rounding for publication**
- A unit is refused just when it's below 1. Asking changes nothing, and the answer depends only on
  the run and the unit.
- The year's number and months are the exact ones, and every region has its row. That every gap with
  something to show has its row, once and in order, is only tested.
- Every count is a multiple of the unit, and less than one unit from the exact count.
- Every account balances, and on each side of a gap the reasons add up to the count.
- A region's births are the same in its two accounts. If every region's two exact accounts are alike,
  so are the rounded ones.
- If all the regions' exact arrivals equal their departures, so do the rounded ones. That goes for
  the actual accounts and for the recorded ones. It's checked on every call, by a search that goes on
  until they do. That the search always finds a rounding that follows these rules is only tested.
- A gap's moves, matched, departures and arrivals are the nearest multiples.
- So are the accounts, if the nearest multiples add up in every region and overall, both as it is and
  as it's recorded. If even one account's don't, as is likely with many regions, no count in the
  accounts is proved to be the nearest.

## What's only tested

- Each figure is the right one, where that's not proved above. That includes which reason a stay
  goes under, those waiting at a year's opening, aging, the tables by age and the list of newcomers.
  They're compared with a slow model that keeps every person's history. At rates of 0 and 100% it
  runs by itself, and at those in between it's told how many the library took from each group. Both
  are run with and without revisions.
- The bounds of 3 people for moves and returns, and for each age group and month of a stay, and that
  0 takes nobody and 100% everyone. An audit works out what's due, in populations from a handful to
  near the limit, in runs of up to 50 years, with routes that compete for up to 100%, and with
  revisions every month.
- The bound of 5 for a region's routes together, by the same audit, and in small regions whose many
  routes open and close.
- That each origin has its share of deaths and moves, in the first year of a stay and after it.
- That moves and returns use the rates that the scenario or a revision gave their routes, and who is
  past returning.
- Thresholds never change where anyone actually is, on random scenarios and revisions.
- A revision that repeats what's in force, or is undone before a month runs, changes no later figure.
- That countries come to share their records again after a threshold is put back.
- In rounded figures: which counts give way, and that a gap's reasons are the nearest whenever those
  add up. The number of openings and closings that give way is compared with a full search.
- Placing a scenario's people at the start, which scenarios and revisions are refused, and the C
  programs.

## What's checked at run time

Indexes, overflow, that groups come to a pool youngest first and before it gives anyone, and that a
year's accounts can be rounded. No valid scenario is known to fail those checks. That every call
returns is only tested.
