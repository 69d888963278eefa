// Works out what's due with no rounding, for comparison with the people who were really taken.

import random
import ./builders { Spoke, hub, percent, region }
import ./draws { Draws, Fate }
import ./revisions { Revision, RouteRates }
import ./rounding { rate_scale }
import ./scenario { Country, Region, Route, Scenario }
import ./schedules { apply }

// What's due less what's been taken, in parts of `rate_scale`, for one flow.
data Shortfall {
  this_year: i128 = 0,
  whole_run: i128 = 0,
  by_age_group: List<i128> = [],
  by_month_of_stay: List<i128> = [],
}

// Births and deaths are by region, and moves and returns are by route.
pub type Audit {
  scenario: Scenario,
  births: List<Shortfall>,
  deaths: List<Shortfall>,
  moves: List<Shortfall>,
  returns: List<Shortfall>,
}

pub fn Audit.new(take scenario: Scenario) -> Audit {
  by_region = scenario.regions.map(_ => Shortfall {})
  by_route = scenario.routes.map(_ => Shortfall {})
  Audit { scenario, births: by_region, deaths: by_region, moves: by_route, returns: by_route }
}

pub fn Audit.revise(edit self, revision: Revision) { apply(edit @scenario, revision) }

// A revision can leave a stay past the end of its route's list, and then nobody is due back.
fn Audit.return_rate(self, route: Size, months: Size) -> Int {
  @scenario.routes[route].return_rates.get(months - 1) else 0
}

fn Shortfall.add(edit self, age_group: Int, month: Int, parts: i128) {
  @this_year += parts
  @whole_run += parts
  @by_age_group.grow_to(age_group + 1, 0)
  @by_age_group[age_group] += parts
  @by_month_of_stay.grow_to(month + 1, 0)
  @by_month_of_stay[month] += parts
}

fn in_parts(people: Int, rate: Int = rate_scale) -> i128 { i128(people) * rate }

pub fn Audit.add_month(edit self, draws: Draws) {
  for each in draws.parents {
    expect @scenario.regions[each.region].birth_rates[each.age_group] > 0
    @births[each.region].add(each.age_group, each.month, -in_parts(each.babies))
  }

  for fate in draws.fates {
    group = fate.group
    region = @scenario.regions[group.region]
    age_group = @scenario.age_groups.partition_point(start => start <= group.age) - 1
    @expect_all_or_nobody(fate, age_group)

    // Not every stay is remembered after its first year, so those months are counted together.
    month = min(group.stay?.months else 12, 12)
    left = group.people - fate.deaths
    deaths = in_parts(group.people, region.death_rates[age_group]) - in_parts(fate.deaths)
    @deaths[group.region].add(age_group, month, deaths)
    births = in_parts(group.people, region.birth_rates[age_group])
    @births[group.region].add(age_group, month, births)

    var returned = 0
    for move in fate.moves {
      if move.route is some(route) {
        @moves[route].add(age_group, month, -in_parts(move.people))
      } else {
        returned += move.people
      }
    }

    if group.stay is some(stay) and stay.route is some(route) {
      due = in_parts(left, @return_rate(route, stay.months))
      @returns[route].add(age_group, stay.months, due - in_parts(returned))
    }

    for number, route in @scenario.routes {
      if route.from != group.region { continue }
      due = in_parts(left - returned, route.move_rates[age_group])
      @moves[number].add(age_group, month, due)
    }
  }
}

// A rate of 0 takes nobody, and one of 100% takes everyone, as do routes that add up to it.
fn Audit.expect_all_or_nobody(self, fate: Fate, age_group: Int) {
  group = fate.group
  expect_taken(fate.deaths, group.people, @scenario.regions[group.region].death_rates[age_group])

  left = group.people - fate.deaths
  returned = fate.moves.sum(move => if move.route is none { move.people } else { 0 })
  if group.stay is some(stay) and stay.route is some(route) {
    expect_taken(returned, left, @return_rate(route, stay.months))
  } else {
    expect returned == 0
  }

  leaving = @scenario.routes.sum(route => if route.from == group.region {
    route.move_rates[age_group]
  } else {
    0
  })

  expect_taken(fate.moves.sum(move => move.people) - returned, left - returned, leaving)
  for move in fate.moves {
    if move.route is some(route) { expect @scenario.routes[route].move_rates[age_group] > 0 }
  }
}

fn expect_taken(taken: Int, people: Int, rate: Int) {
  if rate == 0 { expect taken == 0 }
  if rate == rate_scale { expect taken == people }
}

pub fn Audit.start_year(edit self) {
  for edit flow in @births { flow.this_year = 0 }
  for edit flow in @deaths { flow.this_year = 0 }
  for edit flow in @moves { flow.this_year = 0 }
  for edit flow in @returns { flow.this_year = 0 }
}

pub fn Audit.expect_within(self, people: Int) {
  for flow in @births + @deaths + @moves + @returns { flow.expect_within(in_parts(people)) }
}

// Expects those who set out from each region, by all its routes together, to be near what's due.
pub fn Audit.expect_regions_within(self, people: Int) {
  var by_region = @scenario.regions.map(_ => Shortfall {})
  for number, route in @scenario.routes {
    by_region[route.from].this_year += @moves[number].this_year
    by_region[route.from].whole_run += @moves[number].whole_run
  }

  for region in by_region { region.expect_within(in_parts(people)) }
}

fn Shortfall.expect_within(self, most: i128) {
  expect @this_year.abs() <= most and @whole_run.abs() <= most
  expect @by_age_group.all(parts => parts.abs() <= most)
  expect @by_month_of_stay.all(parts => parts.abs() <= most)
}

fn random_profile(edit rng: random.Rng, count: Size, most: Int) -> List<Int> {
  top = most / [1, 2, 10, 100][rng.below(4)]
  random_shape(edit rng, count, top)
}

// Returns numbers up to `top` that are all the same, rise, fall, have gaps, or follow no pattern.
// Rounding goes wrong most easily where they're regular, and many remainders fill at once.
fn random_shape(edit rng: random.Rng, count: Size, top: Int) -> List<Int> {
  step = 2 + rng.below(12)
  match rng.below(7) {
    0 | 1 => List.filled(count, top)
    2 => List.filled_by(count, at => top * (at + 1) / count)
    3 => List.filled_by(count, at => if at % step == 0 { top } else { 0 })
    4 => List.filled_by(count, at => top / (at + 1))
    5 => List.filled_by(count, at => top / (count - at))
    else => List.filled_by(count, _ => rng.below(top + 1))
  }
}

// Makes three regions whose ages are finely divided, and whose rates are too low to compete.
pub fn finely_divided(seed: u32, crowd: Int = 200) -> Scenario {
  var rng = random.new(seed)
  (ages, width) = [(101, 1), (30, 3), (12, 12), (1, 1)][rng.below(4)]
  regions = [0, 1, 2].map(country => Region {
    country,
    people: random_profile(edit rng, ages, crowd),
    birth_rates: random_profile(edit rng, ages, percent),
    death_rates: random_profile(edit rng, ages, percent),
  })

  var routes = List<Route>()
  for (from, to) in [(0, 1), (0, 2), (1, 0), (1, 2)] {
    move_rates = random_profile(edit rng, ages, 2 * percent)
    return_months = [0, 3, 11, 30][rng.below(4)]
    return_rates = random_profile(edit rng, return_months, 10 * percent)
    routes.push(Route { from, to, move_rates, return_rates })
  }

  Scenario {
    age_groups: List.filled_by(ages, at => at * width),
    countries: List.filled_by(3, _ => Country { threshold: rng.below(15) }),
    regions,
    routes,
  }
}

// Makes two small regions with a route each way, so that no rates compete, however high they are.
// Most months, a flow has just one or two people to choose from.
pub fn few_travelers(seed: u32) -> Scenario {
  var rng = random.new(seed)
  (ages, width) = [(1, 1), (4, 3), (5, 60), (12, 12)][rng.below(4)]
  regions = [0, 1].map(country => Region {
    country,
    people: List.filled_by(ages, _ => Int(rng.below(3))),
    birth_rates: random_profile(edit rng, ages, rate_scale / 500),
    death_rates: random_profile(edit rng, ages, rate_scale / 500),
  })

  routes = [0, 1].map(from => {
    move_rates = random_shape(edit rng, ages, rate_scale / 10 * (1 + rng.below(9)))
    return_months = [0, 3, 14, 40][rng.below(4)]
    return_rates = random_shape(edit rng, return_months, rate_scale / 10 * (1 + rng.below(10)))
    Route { from, to: 1 - from, move_rates, return_rates }
  })

  Scenario {
    age_groups: List.filled_by(ages, at => at * width),
    countries: List.filled_by(2, _ => Country { threshold: rng.below(15) }),
    regions,
    routes,
  }
}

// Returns a rate for each route out of a region. They add up to `most`, or to just under it.
fn competing_rates(edit rng: random.Rng, routes: Size, most: Int) -> List<Int> {
  if rng.below(3) == 0 { return List.filled(routes, most / routes) }

  cuts = [0] + List.filled_by(routes - 1, _ => Int(rng.below(most + 1))).sorted() + [most]
  List.filled_by(routes, at => cuts[at + 1] - cuts[at])
}

// Makes four regions with up to `crowd` people in an age group. Three routes compete for each
// region's people, and their rates add up to `leaving`.
pub fn competing(seed: u32, crowd: Int, leaving: Int) -> Scenario {
  var rng = random.new(seed)
  (ages, width) = [(12, 1), (4, 3), (1, 1)][rng.below(3)]
  regions = [0, 1, 1, 2].map(country => Region {
    country,
    people: random_profile(edit rng, ages, crowd),
    birth_rates: random_profile(edit rng, ages, rate_scale / 10),
    death_rates: random_profile(edit rng, ages, rate_scale / [1, 10, 100][rng.below(3)]),
  })

  var routes = List<Route>()
  for from in 0..4 {
    by_age = List.filled_by(ages, _ => competing_rates(edit rng, 3, leaving))
    for at in 0..3 {
      return_months = [0, 3, 14][rng.below(3)]
      return_rates = random_profile(edit rng, return_months, rate_scale)
      move_rates = by_age.map(rates => rates[at])
      routes.push(Route { from, to: (from + 1 + at) % 4, move_rates, return_rates })
    }
  }

  Scenario {
    age_groups: List.filled_by(ages, at => at * width),
    countries: List.filled_by(3, _ => Country { threshold: rng.below(4) }),
    regions,
    routes,
  }
}

// Makes one region with up to a dozen routes out of it, whose rates add up to `leaving`. Everyone
// is back within two months, so the routes go on competing for as long as the run lasts.
pub fn busy_hub(seed: u32, crowd: Int, leaving: Int) -> Scenario {
  var rng = random.new(seed)
  (ages, width) = [(4, 3), (2, 1), (1, 1)][rng.below(3)]
  count = 2 + rng.below(11)
  turnover = List.filled(ages, rate_scale / [10, 100, 1000][rng.below(3)])
  people = random_shape(edit rng, ages, crowd)
  center = Region { country: 0, people, birth_rates: turnover, death_rates: turnover }
  by_age = List.filled_by(ages, _ => competing_rates(edit rng, count, leaving))
  spokes = List.filled_by(count, at => Spoke {
    move_rates: by_age.map(rates => rates[at]),
    return_rates: [rng.below(rate_scale), rate_scale],
  })

  hub(center, spokes, months_apart: width)
}

// Makes a region that has few people for its many routes. Their rates are equal, scattered, each
// for its own age groups, or rising with age, so that they may only compete for the old.
pub fn many_routes(seed: u32) -> Scenario {
  var rng = random.new(seed)
  (ages, count) = ([1, 4, 30][rng.below(3)], [8, 26, 60][rng.below(3)])
  leaving = [10, 50, 95, 150, 600][rng.below(5)] * rate_scale / 1000
  (shape, return_months) = (rng.below(4), rng.below(2))
  spokes = List.filled_by(count, at => {
    move_rates = List.filled_by(ages, age => match shape {
      0 => leaving / count
      1 => rng.below(leaving / count * 3 / 2)
      2 => if (age - at) % min(ages, count) == 0 { leaving / count.ceil_div(ages) } else { 0 }
      else => leaving / count * (age + 1) / ages
    })

    Spoke { move_rates, return_rates: List.filled(return_months, rate_scale) }
  })

  hub(region(List.filled(ages, [1, 2, 5, 40][rng.below(4)])), spokes)
}

// Returns a revision for each month that closes some routes, which are left with whatever they're
// owed. They're open always, at random, in turn, or until a month of their own.
pub fn closures(seed: u32, scenario: Scenario, months: Size) -> List<Revision> {
  var rng = random.new(~seed)
  (pattern, count) = (rng.below(4), scenario.routes.size)
  List.filled_by(months, month => Revision {
    move_rates: List.filled_by(count, route => {
      is_open = match pattern {
        0 => true
        1 => rng.below(3) == 0
        2 => route % 6 == month % 6
        else => route * months / count >= month
      }

      RouteRates {
        route,
        rates: scenario.routes[route].move_rates.map(rate => rate * Int(is_open)),
      }
    }),
  })
}
