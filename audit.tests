// Works out what's due with no rounding, for comparison with the people who were really taken.

import ./draws { Draws, Fate, watch_month }
import ./fractions { rate_scale }
import ./populations { Projection }
import ./revisions { Revision }
import ./scenario { Scenario }
import ./schedules { apply, no_revisions }

// What's due less what's been taken, in parts of `rate_scale`, for one flow.
data Shortfall {
  this_year: i128 = 0,
  whole_run: i128 = 0,
  by_age_group: List<i128> = [],
  by_month_of_stay: List<i128> = [],
}

// Births and deaths are by region, and moves and returns are by route.
pub type Audit {
  scenario: Scenario,
  births: List<Shortfall>,
  deaths: List<Shortfall>,
  moves: List<Shortfall>,
  returns: List<Shortfall>,
}

pub fn Audit.new(take scenario: Scenario) -> Audit {
  by_region = scenario.regions.map(_ => Shortfall {})
  by_route = scenario.routes.map(_ => Shortfall {})
  Audit { scenario, births: by_region, deaths: by_region, moves: by_route, returns: by_route }
}

pub fn Audit.revise(edit self, revision: Revision) { apply(edit @scenario, revision) }

// A revision can leave a stay past the end of its route's list, and then nobody is due back.
fn Audit.return_rate(self, route: Size, months: Size) -> Int {
  @scenario.routes[route].return_rates.get(months - 1) else 0
}

fn Shortfall.add(edit self, age_group: Int, month: Int, parts: i128) {
  @this_year += parts
  @whole_run += parts
  @by_age_group.grow_to(age_group + 1, 0)
  @by_age_group[age_group] += parts
  @by_month_of_stay.grow_to(month + 1, 0)
  @by_month_of_stay[month] += parts
}

fn in_parts(people: Int, rate: Int = rate_scale) -> i128 { i128(people) * rate }

pub fn Audit.add_month(edit self, draws: Draws) {
  for each in draws.parents {
    expect @scenario.regions[each.region].birth_rates[each.age_group] > 0
    @births[each.region].add(each.age_group, each.month, -in_parts(each.babies))
  }

  for fate in draws.fates {
    group = fate.group
    region = @scenario.regions[group.region]
    age_group = @scenario.age_groups.partition_point(start => start <= group.age) - 1
    @expect_all_or_nobody(fate, age_group)

    // Not every stay is remembered after its first year, so those months are counted together.
    month = min(group.stay?.months else 12, 12)
    left = group.people - fate.deaths
    deaths = in_parts(group.people, region.death_rates[age_group]) - in_parts(fate.deaths)
    @deaths[group.region].add(age_group, month, deaths)
    births = in_parts(group.people, region.birth_rates[age_group])
    @births[group.region].add(age_group, month, births)

    var returned = 0
    for move in fate.moves {
      if move.route is some(route) {
        @moves[route].add(age_group, month, -in_parts(move.people))
      } else {
        returned += move.people
      }
    }

    if group.stay is some(stay) and stay.route is some(route) {
      due = in_parts(left, @return_rate(route, stay.months))
      @returns[route].add(age_group, stay.months, due - in_parts(returned))
    }

    for number, route in @scenario.routes {
      if route.from != group.region { continue }
      due = in_parts(left - returned, route.move_rates[age_group])
      @moves[number].add(age_group, month, due)
    }
  }
}

// A rate of 0 takes nobody, and one of 100% takes everyone, as do routes that add up to it.
fn Audit.expect_all_or_nobody(self, fate: Fate, age_group: Int) {
  group = fate.group
  expect_taken(fate.deaths, group.people, @scenario.regions[group.region].death_rates[age_group])

  left = group.people - fate.deaths
  returned = fate.moves.sum(move => if move.route is none { move.people } else { 0 })
  if group.stay is some(stay) and stay.route is some(route) {
    expect_taken(returned, left, @return_rate(route, stay.months))
  } else {
    expect returned == 0
  }

  leaving = @scenario.routes.sum(route => if route.from == group.region {
    route.move_rates[age_group]
  } else {
    0
  })

  expect_taken(fate.moves.sum(move => move.people) - returned, left - returned, leaving)
  for move in fate.moves {
    if move.route is some(route) { expect @scenario.routes[route].move_rates[age_group] > 0 }
  }
}

fn expect_taken(taken: Int, people: Int, rate: Int) {
  if rate == 0 { expect taken == 0 }
  if rate == rate_scale { expect taken == people }
}

pub fn Audit.start_year(edit self) {
  for edit flow in @births { flow.this_year = 0 }
  for edit flow in @deaths { flow.this_year = 0 }
  for edit flow in @moves { flow.this_year = 0 }
  for edit flow in @returns { flow.this_year = 0 }
}

pub fn Audit.expect_within(self, people: Int) {
  for flow in @births + @deaths + @moves + @returns { flow.expect_within(in_parts(people)) }
}

// Expects those who set out from each region, by all its routes together, to be near what's due.
pub fn Audit.expect_regions_within(self, people: Int) {
  var by_region = @scenario.regions.map(_ => Shortfall {})
  for number, route in @scenario.routes {
    by_region[route.from].this_year += @moves[number].this_year
    by_region[route.from].whole_run += @moves[number].whole_run
  }

  for region in by_region { region.expect_within(in_parts(people)) }
}

fn Shortfall.expect_within(self, most: i128) {
  expect @this_year.abs() <= most and @whole_run.abs() <= most
  expect @by_age_group.all(parts => parts.abs() <= most)
  expect @by_month_of_stay.all(parts => parts.abs() <= most)
}

// Runs a scenario, and after each month expects every flow to be within 3 people of what's due,
// and each region's routes to be within 5 together.
pub fn expect_rates_followed(scenario: Scenario, months: Int) {
  expect_schedule_followed(scenario, no_revisions(months))
}

// Does the same with a revision before each month.
pub fn expect_schedule_followed(scenario: Scenario, schedule: [Revision]) {
  var projection = Projection.new(scenario), audit = Audit.new(scenario)
  for month, revision in schedule {
    projection.revise(revision)
    audit.revise(revision)
    if month % 12 == 0 { audit.start_year() }
    audit.add_month(watch_month(edit projection))
    audit.expect_within(3)
    audit.expect_regions_within(5)
  }
}
