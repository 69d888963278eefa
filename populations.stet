// Ages regional populations month by month through births, deaths and moves.

import ./books { Account, Books }
import ./gaps { Gap, Gaps }
import ./groups { Group, headcount, merged, no_rule, presorted, total }
import ./pools { Pools }
import ./rates { Move, Rates }
import ./residence { Rules }
import ./rounding
import ./scenario { Problem, Scenario, max_people }

// A rate is a number of parts in this many, so this rate applies to everyone.
export const rate_scale = rounding.rate_scale

// A scenario's people, some number of months after its start.
pub type Projection {
  rates: Rates,
  rules: Rules,
  region_count: Size,
  groups: List<Group>,
  books: Books,
  gaps: Gaps,
  months: Size = 0,
}
  claim @books.recorded.size == @rules.thresholds.size
  // Every closing population in the books is a true count of the people.
  claim every rule in no_rule..@books.recorded.size, region: Int {
    @books.excess(@groups, rule, region) == 0
  }

// The people of one age group in one region.
pub data Population {
  region: Size,
  age_group: Size,
  // Those who are there.
  actual: Int = 0,
  // Those whom the region's country has living there, wherever they are.
  recorded: Int = 0,
}

// People who moved from `origin` to `region`, perhaps on their way back, and are still there.
pub data Newcomers { region: Size, origin: Size, months_since_arrival: Size, people: Int }

pub data RegionAccounts { actual: Account, recorded: Account }

// The year that the latest month belongs to, as far as it has gone.
pub data Year {
  // The first year is 1.
  number: Int,
  // This is 12 when the year is complete.
  months: Int,
  regions: List<RegionAccounts>,
  // A row for each ordered pair of countries that has anything to report, sorted by the pair.
  gaps: List<Gap>,
}

// Starts a projection, which keeps its own copy of what it needs from the scenario.
export fn Projection.new(scenario: Scenario) -> Projection fails Problem {
  scenario.check()

  rates = Rates.new(scenario)
  var groups = List<Group>()
  for region, given in scenario.regions {
    for age_group, people in given.people {
      for cohort in rates.ages.spread(age_group, people) {
        groups.push(Group { region, age: cohort.age, people: cohort.people })
      }
    }
  }

  rules = Rules.new(scenario)
  books = Books.new(groups, scenario.regions.size, rules.thresholds.size)
  Projection {
    rates,
    rules,
    region_count: scenario.regions.size,
    groups: merged(groups),
    books,
    gaps: Gaps.new(),
  }
}

// Runs a month. It's refused, and changes nothing, if the population has grown too large to count.
export fn Projection.advance_month(edit self) fails Problem {
  claim fails == (total(old @groups) > max_people)
  claim if fails { identical(self, old self) }
  claim if succeeds { @months == old @months + 1 }

  // Each year opens with the last one's closing, in every account, and that's never revised.
  spec is_new_year = old @months % 12 == 0
  claim if succeeds {
    if is_new_year { @books.opens_after(old @books) } else { @books.opens_like(old @books) }
  }

  // The total changes by just the births and deaths that the month adds to the accounts.
  spec earlier = if is_new_year { 0 } else { (old @books).births() - (old @books).deaths() }
  claim if succeeds {
    total(@groups) == total(old @groups) + @books.births() - @books.deaths() - earlier
  }

  if @groups.sum(group => group.people) > max_people { fail :too_many_people }
  if @months % 12 == 0 { @start_year() }

  pools = @rates.pooled(@groups)
  babies = @rates.draw_births(pools)
  @remove_dead(pools)
  @move_people()
  @pass_month()
  @add_babies(babies)
  @groups = merged(replace(edit @groups, []))
  @months += 1
}

fn Projection.start_year(edit self) {
  @books.start_year()
  @gaps.start_year()
}

fn Projection.remove_dead(edit self, take pools: List<Pools>) {
  claim @books.opens_like(old @books) and @books.births() == (old @books).births()
  claim total(@groups) + @books.deaths() == total(old @groups) + (old @books).deaths()

  var deaths = @rates.plan_deaths(pools)
  for edit group in @groups {
    dead = deaths.draw(group, @rates.ages)
    if dead == 0 { continue }

    group.people -= dead
    @books.add_deaths(group, dead)
    @gaps.add_deaths(@rules, group, dead)
  }
}

fn Projection.move_people(edit self) {
  claim total(@groups) == total(old @groups)
  claim @books.adds_only_moves_to(old @books)

  // Those who arrive are kept apart until the end, so that nobody moves twice in a month.
  var arrived = List<Group>(), moves = @rates.plan_moves(@groups)
  for edit group in @groups {
    spec start = group
    spec books_before = @books
    spec arrived_before = arrived
    for move in moves.draw(group, @rates) {
      invariant total(arrived) + group.people == total(arrived_before) + start.people

      // Whoever the books move is taken from the group and added to those who arrive.
      invariant @books.recorded.size == books_before.recorded.size
      invariant every rule in no_rule..@books.recorded.size, region: Int {
        @books.excess(arrived, rule, region) - group.living_in(rule, region)
          == books_before.excess(arrived_before, rule, region) - start.living_in(rule, region)
      }

      @gaps.add_move(@rules, group, move.to, move.people)
      arrived.push(send(edit group, move, @rules, edit @books))
    }
  }

  prove total(@groups) + total(arrived) == total(old @groups)
  prove every rule in no_rule..@books.recorded.size, region: Int {
    @books.excess(@groups, rule, region) == headcount(arrived, rule, region)
  }

  @groups.append(presorted(arrived))
}

// Takes some people out of a group, and returns them as they arrive.
fn send(edit group: Group, move: Move, rules: Rules, edit books: Books) -> Group {
  proved require books.recorded.size == rules.thresholds.size

  claim books.recorded.size == old books.recorded.size
  claim books.adds_only_moves_to(old books)
  claim result.people + group.people == old group.people

  // Moving starts the clock, and changes no residence by itself.
  claim result.stay?.months == 0
  claim if rules.country_of(move.to) != rules.country_of(group.region) {
    result.stay?.months_in_country == 0
  }

  claim every rule in 0..rules.thresholds.size { result.home(rule) == group.home(rule) }

  claim every rule in no_rule..books.recorded.size, region: Int {
    books.closing(rule, region) - group.living_in(rule, region) - result.living_in(rule, region)
      == (old books).closing(rule, region) - (old group).living_in(rule, region)
  }

  group.people -= move.people
  books.add_moves(group.region, move.to, move.people)
  stay = rules.begin_stay(group, move.to, move.route)
  Group { region: move.to, age: group.age, people: move.people, stay }
}

// Adds the month to every age and every stay.
fn Projection.pass_month(edit self) {
  claim total(@groups) == total(old @groups)
  claim @books.adds_only_moves_to(old @books)

  for at in 0..@groups.size {
    // Waiting for each group's records to come from memory is much of a large run's time.
    if @groups.get(at + 32)?.stay is some(stay) { stay.records.prefetch(0) }

    edit group = @groups[at]
    group.age = @rates.ages.next_age(group.age)
    extend_stay(edit group, @rates, @rules, edit @books, edit @gaps)
  }
}

// Makes a group's stay a month longer, and counts it under each rule whose threshold it reaches.
fn extend_stay(edit group: Group, rates: Rates, rules: Rules, edit books: Books, edit gaps: Gaps) {
  proved require books.recorded.size == rules.thresholds.size

  claim books.recorded.size == old books.recorded.size
  claim every rule in no_rule..books.recorded.size, region: Int {
    books.closing(rule, region) - group.living_in(rule, region)
      == (old books).closing(rule, region) - (old group).living_in(rule, region)
  }

  claim group.people == old group.people and books.adds_only_moves_to(old books)

  // A residence follows people when their stay reaches the threshold, and never before.
  claim group.region == old group.region
  claim every rule in 0..rules.thresholds.size {
    group.home(rule)
      == if rules.is_due(rule, old group) { group.region } else { (old group).home(rule) }
  }

  edit stay = group.stay else return
  stay.months_in_country += 1
  stay.months += 1
  for rule in 0..rules.thresholds.size {
    invariant books.recorded.size == old books.recorded.size
    invariant every each in no_rule..books.recorded.size, region: Int {
      books.closing(each, region) - group.living_in(each, region)
        == (old books).closing(each, region) - (old group).living_in(each, region)
    }

    invariant stay.months == ((old group).stay?.months else 0) + 1
    invariant stay.months_in_country == ((old group).stay?.months_in_country else 0) + 1
    invariant every each in rule..rules.thresholds.size {
      group.home(each) == (old group).home(each)
    }

    invariant every each in 0..rule {
      group.home(each)
        == if rules.is_due(each, old group) { group.region } else { (old group).home(each) }
    }

    if not rules.is_migration(rule, group.region, stay) { continue }

    from = replace(edit stay.records[rule].residence, group.region)
    books.add_migrations(rule, from, group.region, group.people)
    country = rules.country_of(group.region)
    if rules.country_of(from) != country {
      gaps.add_migration(rules, rule, country, stay, group.people)
    }
  }

  if stay.route is some(route) and not rates.can_return(route, stay.months) { stay.route = none }
  if rules.is_settled(stay) { group.stay = none }
}

fn Projection.add_babies(edit self, babies: [Size]) {
  claim @books.opens_like(old @books) and @books.deaths() == (old @books).deaths()
  claim total(@groups) - @books.births() == total(old @groups) - (old @books).births()

  for region, people in babies {
    @groups.push(Group { region, age: 0, people })
    @books.add_births(region, people)
  }
}

// Returns a row for each age group of each region, ordered by region and then by age.
export fn Projection.populations(self) -> List<Population> {
  width = @rates.ages.count()
  var rows = List<Population>()
  for region in 0..@region_count {
    for age_group in 0..width { rows.push(Population { region, age_group }) }
  }

  for group in @groups {
    age_group = @rates.ages.group_of(group.age)
    rows[group.region * width + age_group].actual += group.people
    for rule in 0..@rules.thresholds.size {
      residence = group.residence(rule)
      if @rules.of_region(residence) == rule {
        rows[residence * width + age_group].recorded += group.people
      }
    }
  }

  rows
}

// Returns those who arrived less than a year ago, haven't reached the longest threshold, or still
// have a return rate ahead of them. The rows are ordered by region, origin and months.
export fn Projection.newcomers(self) -> List<Newcomers> {
  var totals = Map<(Size, Size, Size), Int>()
  for group in @groups {
    stay = group.stay else continue
    totals.get_or_insert((group.region, stay.origin, stay.months), 0) += group.people
  }

  totals.keys().sorted().map(key => {
    Newcomers { region: key.0, origin: key.1, months_since_arrival: key.2, people: totals[key] }
  })
}

// Returns the year's accounts. Read them after every twelfth month, as the next one clears them.
export fn Projection.year(self) -> Year {
  claim result.regions.size == @region_count
  claim every region in result.regions {
    region.actual.is_balanced() and region.recorded.is_balanced()
  }

  claim every region, accounts in result.regions {
    accounts.actual.closing == headcount(@groups, no_rule, region)
      and accounts.recorded.closing == headcount(@groups, @rules.of_region(region), region)
  }

  claim every region, accounts in result.regions {
    accounts.actual == @books.actual.accounts[region]
      and accounts.recorded == @books.recorded[@rules.of_region(region)].accounts[region]
  }

  claim (result.number - 1) * 12 + result.months == @months
  claim 1 <= result.months <= 12 or @months == 0
  claim every gap in result.gaps { gap.is_explained() }

  years_before = max(@months - 1, 0) / 12
  Year {
    number: years_before + 1,
    months: @months - years_before * 12,
    regions: List.filled_by(@region_count, region => RegionAccounts {
      actual: @books.actual.accounts[region],
      recorded: @books.recorded[@rules.of_region(region)].accounts[region],
    }),
    gaps: @gaps.rows(),
  }
}
