// Ages regional populations month by month through births, deaths and moves.

import ./books { RegionAccounts }
import ./fractions
import ./gaps { Gap }
import ./groups { headcount, no_rule, total }
import ./rates { Rates, is_paid_or_owed }
import ./residence { Rules }
import ./revisions { Revision }
import ./rounded_accounts {
  do_moves_cancel, do_nearest_add_up, is_account_nearest, is_account_rounded, round_accounts,
}
import ./rounded_gaps { is_gap_rounded, round_gaps }
import ./scenario { Problem, Scenario, max_people }
import ./state { State }

// A rate is a number of parts in this many, so this rate applies to everyone.
export const rate_scale = fractions.rate_scale

// A scenario's people, some number of months after its start.
pub type Projection {
  state: State,
  region_count: Size,
  // By country, for the next month. The state only adopts them as that begins, so one that's undone
  // before then leaves no trace.
  thresholds: List<Size>,
}
  // Each month goes into the histories after its moves, so they leave no move out.
  claim @state.is_still()
  claim @state.rates.births.size == @region_count
  claim @thresholds.size == @state.rules.threshold_by_country.size

// The people of one age group in one region.
pub data Population {
  region: Size,
  age_group: Size,
  // Those who are there.
  actual: Int = 0,
  // Those whom the region's country has living there, wherever they are.
  recorded: Int = 0,
}

// People who moved from `origin` to `region`, perhaps on their way back, and are still there.
pub data Newcomers { region: Size, origin: Size, months_since_arrival: Size, people: Int }

// The year that the latest month belongs to, as far as it has gone.
pub data Year {
  // The first year is 1.
  number: Int,
  // This is 12 when the year is complete.
  months: Int,
  regions: List<RegionAccounts>,
  // A row for each ordered pair of countries that has anything to report, sorted by the pair.
  gaps: List<Gap>,
}

// Starts a projection, which keeps its own copy of what it needs from the scenario.
export fn Projection.new(scenario: Scenario) -> Projection fails Problem {
  claim if succeeds {
    identical(result.state.rules, Rules.new(scenario))
      and identical(result.state.rates, Rates.new(scenario))
      and result.thresholds == result.state.rules.threshold_by_country
  }

  scenario.check()
  state = State.new(scenario)
  thresholds = state.rules.threshold_by_country
  Projection { state, region_count: scenario.regions.size, thresholds }
}

// Replaces some rates and thresholds from the next month on. It's taken whole, or else it's refused
// and changes nothing.
export fn Projection.revise(edit self, revision: Revision) fails Problem {
  spec was = old @state

  claim if fails { identical(self, old self) }

  // It never rewrites the past.
  claim identical(@state.groups, was.groups) and identical(@state.rules, was.rules)
  claim identical(@state.books, was.books) and identical(@state.gaps, was.gaps)
  claim @year() == (old self).year() and @newcomers() == (old self).newcomers()
  claim @populations() == (old self).populations()

  // Each item replaces what was there, and the rest stays, as does what rounding has carried over.
  claim if succeeds { @state.rates.follows(revision, was.rates) }
  claim if succeeds {
    every change in revision.thresholds { @thresholds.get(change.country) == change.threshold }
  }

  claim every country, threshold in @thresholds {
    threshold == (old @thresholds)[country]
      or any change in revision.thresholds { change.country == country }
  }

  revision.check(@state.rates, @thresholds.size)
  @state.revise_rates(revision)
  for change in revision.thresholds { @thresholds[change.country] = Size(change.threshold) }
}

// Runs a month. It's refused, and changes nothing, if the population has grown too large to count.
export fn Projection.advance_month(edit self) fails Problem {
  spec was = old @state
  spec is_new_year = was.months % 12 == 0

  claim fails == (total(was.groups) > max_people)
  claim if fails { identical(self, old self) } else { @state.months == was.months + 1 }
  claim @state.rules.country_by_region == was.rules.country_by_region
  claim identical(@state.rates.ages, was.rates.ages)

  // The month is counted under the latest thresholds, and they stay in force.
  claim @thresholds == old @thresholds
  claim if succeeds { @state.rules.threshold_by_country == @thresholds }

  // Each year opens with the last one's closing, in every account, and that's never revised. A
  // number that's no country's stands for the actual accounts.
  claim if succeeds {
    every country: Int, region: Int {
      rule = was.rules.rule(country)
      @state.books.opening(@state.rules.rule(country), region)
        == if is_new_year {
          was.books.closing(rule, region)
        } else {
          was.books.opening(rule, region)
        }
    }
  }

  // The total changes by just the births and deaths that the month adds to the accounts.
  claim if succeeds {
    earlier = if is_new_year { 0 } else { was.books.births() - was.books.deaths() }
    total(@state.groups)
      == total(was.groups) + @state.books.births() - @state.books.deaths() - earlier
  }

  // A region's births and deaths are what its rates ask of those who began the month, apart from
  // what's carried over. That's never more than 3 people, over the run or since the year began.
  claim if succeeds {
    every region, births in @state.rates.births {
      born = @state.books.births_in(region)
        - if is_new_year { 0 } else { was.books.births_in(region) }
      earlier = was.rates.births[region]
      is_paid_or_owed(births, earlier, born, was.groups, region, was.rates.ages)
        and births.opening(0) == if is_new_year { earlier.owed(0) } else { earlier.opening(0) }
    }
  }

  claim if succeeds {
    every region, deaths in @state.rates.deaths {
      died = @state.books.deaths_in(region)
        - if is_new_year { 0 } else { was.books.deaths_in(region) }
      earlier = was.rates.deaths[region]
      is_paid_or_owed(deaths, earlier, died, was.groups, region, was.rates.ages)
        and deaths.opening(0) == if is_new_year { earlier.owed(0) } else { earlier.opening(0) }
    }
  }

  if @state.groups.sum(group => group.people) > max_people { fail :too_many_people }
  if @state.months % 12 == 0 {
    @state.start_year()
    @state.rejoin_rules()
  }

  @state.adopt_thresholds(@thresholds)

  pools = @state.rates.pooled(@state.groups)
  babies = @state.draw_births(pools)
  @state.remove_dead(pools)
  @state.move_people()
  @state.pass_month()
  @state.add_babies(babies)
  @state.merge_groups()
}

// Returns a row for each age group of each region, ordered by region and then by age.
export fn Projection.populations(self) -> List<Population> {
  width = @state.rates.ages.count()
  var rows = List<Population>()
  for region in 0..@region_count {
    for age_group in 0..width { rows.push(Population { region, age_group }) }
  }

  for group in @state.groups {
    age_group = @state.rates.ages.group_of(group.age)
    rows[group.region * width + age_group].actual += group.people
    for rule in 0..@state.rules.thresholds.size {
      residence = group.residence(rule)
      if @state.rules.of_region(residence) == rule {
        rows[residence * width + age_group].recorded += group.people
      }
    }
  }

  rows
}

// Returns those who arrived less than a year ago, haven't reached the longest threshold, or still
// have a return rate ahead of them. No revision brings back someone who has dropped off this list.
// The rows are ordered by region, origin and months.
export fn Projection.newcomers(self) -> List<Newcomers> {
  var totals = Map<(Size, Size, Size), Int>()
  for group in @state.groups {
    stay = group.stay else continue
    totals.get_or_insert((group.region, stay.origin, stay.months), 0) += group.people
  }

  totals.keys().sorted().map(key => {
    Newcomers { region: key.0, origin: key.1, months_since_arrival: key.2, people: totals[key] }
  })
}

// Returns the year's accounts. Read them after every twelfth month, as the next one clears them.
export fn Projection.year(self) -> Year {
  claim result.regions.size == @region_count
  claim every region in result.regions {
    region.actual.is_balanced() and region.recorded.is_balanced()
  }

  claim every region, accounts in result.regions {
    accounts.actual.closing == headcount(@state.groups, no_rule, region)
      and accounts.recorded.closing
        == headcount(@state.groups, @state.rules.of_region(region), region)
  }

  claim every region, accounts in result.regions {
    accounts.actual == @state.books.actual.accounts[region]
      and accounts.recorded
        == @state.books.recorded[@state.rules.of_region(region)].accounts[region]
  }

  claim (result.number - 1) * 12 + result.months == @state.months
  claim 1 <= result.months <= 12 or @state.months == 0
  claim every gap in result.gaps { gap.is_explained() and gap.has_nothing_negative() }
  claim result.gaps == @state.gaps.rows()

  years_before = max(@state.months - 1, 0) / 12
  Year {
    number: years_before + 1,
    months: @state.months - years_before * 12,
    regions: List.filled_by(@region_count, region => RegionAccounts {
      actual: @state.books.actual.accounts[region],
      recorded: @state.books.recorded[@state.rules.of_region(region)].accounts[region],
    }),
    gaps: @state.gaps.rows(),
  }
}

// Returns the year with every count of people rounded to a multiple of `unit`, for publication.
// That's the nearest multiple, with a half going up, unless the figures then wouldn't add up, or a
// region's two accounts would have different births. It's always less than a unit from the exact
// count. A gap whose counts all come to 0 is left out.
export fn Projection.rounded_year(self, unit: Int) -> Year fails Problem {
  spec year = @year()
  spec exact_actual = year.regions.map(region => region.actual)
  spec exact_recorded = year.regions.map(region => region.recorded)

  // Any year can be rounded to any unit from 1 up.
  claim terminates
  claim fails == (unit < 1)
  claim if succeeds {
    result.number == year.number
      and result.months == year.months
      and result.regions.size == @region_count
  }

  // Every count is a multiple of the unit, and less than one unit from the exact count.
  claim if succeeds {
    every at, region in result.regions {
      is_account_rounded(region.actual, year.regions[at].actual, unit)
        and is_account_rounded(region.recorded, year.regions[at].recorded, unit)
    }
  }

  claim if succeeds {
    every gap in result.gaps {
      any row in year.gaps { is_gap_rounded(gap, row, unit) }
    }
  }

  // The same babies are never published as two numbers.
  claim if succeeds {
    every region in result.regions { region.actual.births == region.recorded.births }
  }

  // Whoever reads the published figures can add them up.
  claim if succeeds {
    every region in result.regions {
      region.actual.is_balanced() and region.recorded.is_balanced()
    }
  }

  claim if succeeds and do_moves_cancel(exact_actual) {
    do_moves_cancel(result.regions.map(region => region.actual))
  }

  claim if succeeds and do_moves_cancel(exact_recorded) {
    do_moves_cancel(result.regions.map(region => region.recorded))
  }

  claim if succeeds {
    every gap in result.gaps { gap.is_explained() and gap.has_nothing_negative() }
  }

  // The accounts only leave the nearest multiples if those wouldn't add up.
  claim if succeeds
      and do_nearest_add_up(exact_actual, unit)
      and do_nearest_add_up(exact_recorded, unit) {
    every at, region in result.regions {
      is_account_nearest(region.actual, exact_actual[at], unit)
        and is_account_nearest(region.recorded, exact_recorded[at], unit)
    }
  }

  claim if succeeds and exact_actual == exact_recorded {
    every region in result.regions { region.actual == region.recorded }
  }

  if unit < 1 { fail :bad_unit(unit) }

  exact = @year()
  Year { ..exact, regions: round_accounts(exact.regions, unit), gaps: round_gaps(exact.gaps, unit) }
}
