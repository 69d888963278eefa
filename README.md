# populations

A library for C that ages regional populations month by month through births, deaths and moves. It
keeps where people actually are apart from where each country's statistics have them living, and
explains the gap between one country's departures and another's arrivals. It counts whole people,
uses no randomness, and leaves files and tables to its caller.

## Build it, and run the demo

    stet release populations.stet --lib c -o out
    cc -O2 -iquote out hosts/c/batch.c out/populations_rt.c out/libpopulations.a -pthread -o out/batch
    out/batch

[hosts/c/batch.c](hosts/c/batch.c) is a small batch job to start from. It projects three invented
countries, and [prints](hosts/c/batch.txt) their accounts, populations and gaps. Alda needs a stay
of 12 months and Borea one of 3, so in the second year:

    Alda to Borea: 14280 moves, 8896 departures, 13893 arrivals, gap -4997
       +7682  counted by one country before this year
       -7500  not yet at the longer threshold
       -4873  returned early
         -52  moved on to a third country
         -33  died
        -220  already living there, by one threshold
          -1  from a third country, by one threshold

## Calling it

Fill in a `populations_Scenario`. Its lists are `{data, size, 0}`, and things are known by their
positions in them. Rates are monthly, in parts of `populations_rate_scale`, which is a billion.

| List | Each item has |
|-|-|
| `age_groups` | The age in months at which the group begins. The first is 0, and the last has no end. |
| `countries` | The `threshold`, which is the months that a stay must last to count as migration. |
| `regions` | Its `country`, and for each age group its `people`, `birth_rates` and `death_rates`. |
| `routes` | The regions `from` and `to`, `move_rates` by age group, and `return_rates` by month of the stay. |

| `populations_…` | What it does |
|-|-|
| `Projection_new` | Checks the scenario and starts it, or gives a `Problem`. |
| `Projection_advance_month` | Runs a month, or gives a `Problem` once there are over 10^16 people. |
| `Projection_populations` | Gives the actual and recorded people, by region and age group. |
| `Projection_newcomers` | Gives recent arrivals, by region, origin and months since arrival. |
| `Projection_year` | Gives the year's actual and recorded accounts, and its gaps. Read it after every twelfth month. |
| `Problem_message` | Says what's wrong, and in which country, region or route. |

Free each result with its `populations_drop_…` function. out/populations.h describes every field,
and [NOTES.md](NOTES.md) has the model's conventions.

Time and memory grow with the people whose stay is still remembered. That's for a year, or up to the
longest threshold or return table, so a threshold of many years is costly. A scenario of 460 million
people, 54 regions, 101 age groups and every possible route takes about 2 seconds a month and
1.6 GB. Running out of memory aborts the process, unless the call is made in `populations_TRY`.

## Rounding

What's due is each month's rate times the people it applied to, added up with no rounding. A
region's births and deaths, and a route's moves and returns, are each within 3 people of what's due,
in every year and over the run so far. Over the run, so is each of their age groups and each month
of a stay, however many there are. A rate of 0 takes nobody. A rate of 100% takes everyone, and so
do routes whose rates add up to 100%.

**These bounds may give way where rates compete for the last few people of a group, or nobody is
left to take.** Routes that add up to 100% always compete for the last few. A route that misses out
makes it up when it next has people to take. An age group whose last people have gone can't, as when
a population dies out one person at a time. No group ever goes below zero.

## What's proved

These hold for every call that returns.
- A month's moves don't change the total population.
- Rounding never takes more people from a group than it has, by deaths or by moves.
- The last step in rounding a month's births, deaths, moves or returns loses no part of a person.
  It leaves the run's total under 1.5 people behind, if the earlier steps offered it enough people.
- A move changes nobody's recorded residence. A month of a stay changes it when that stay reaches
  the threshold, and never before. Each region is reported under its own country's threshold.
- In every region's actual and recorded accounts, closing equals opening plus births and arrivals,
  minus deaths and departures. The closing figure is a true count of the people.
- On each side of a gap, the reasons add up to the count.
- A month that's refused changes nothing.

## What's only tested

- Each figure is the right one, including which reason a stay goes under, that a year opens with the
  last one's closing, the counting of a stay's months, and the tables by age. These are
  compared with a slow model that keeps every person's history, at rates of 0 and 100%.
- The bounds of 3 people, against an audit of what's due, on random scenarios and worked examples.
  That covers adding up what's due, and choosing the age groups and months that people come from.
- Thresholds never change where anyone actually is, on random scenarios.
- The list of newcomers, the refusal of bad scenarios, and the C programs.

Indexes and overflow are checked at run time, and no valid scenario is known to fail those checks.
