// Works out what's due with no rounding, for comparison with the people who were really taken.

import random
import ./draws { Draws }
import ./rounding { rate_scale }
import ./scenario { Country, Region, Route, Scenario }

// What's due less what's been taken, in parts of `rate_scale`, for one flow.
data Shortfall {
  this_year: Int = 0,
  whole_run: Int = 0,
  by_age_group: List<Int> = [],
  by_month_of_stay: List<Int> = [],
}

// Births and deaths are by region, and moves and returns are by route.
pub type Audit {
  scenario: Scenario,
  births: List<Shortfall>,
  deaths: List<Shortfall>,
  moves: List<Shortfall>,
  returns: List<Shortfall>,
}

pub fn Audit.new(take scenario: Scenario) -> Audit {
  by_region = scenario.regions.map(_ => Shortfall {})
  by_route = scenario.routes.map(_ => Shortfall {})
  Audit { scenario, births: by_region, deaths: by_region, moves: by_route, returns: by_route }
}

fn Shortfall.add_to_total(edit self, parts: Int) {
  @this_year += parts
  @whole_run += parts
}

fn Shortfall.add(edit self, age_group: Int, month: Int, parts: Int) {
  @add_to_total(parts)
  @by_age_group.grow_to(age_group + 1, 0)
  @by_age_group[age_group] += parts
  @by_month_of_stay.grow_to(month + 1, 0)
  @by_month_of_stay[month] += parts
}

pub fn Audit.add_month(edit self, draws: Draws) {
  for region, people in draws.babies { @births[region].add_to_total(-people * rate_scale) }

  for fate in draws.fates {
    group = fate.group
    region = @scenario.regions[group.region]
    age_group = @scenario.age_groups.partition_point(start => start <= group.age) - 1

    // Not every stay is remembered after its first year, so those months are counted together.
    month = min(group.stay?.months else 12, 12)
    left = group.people - fate.deaths
    deaths = group.people * region.death_rates[age_group] - fate.deaths * rate_scale
    @deaths[group.region].add(age_group, month, deaths)
    @births[group.region].add_to_total(group.people * region.birth_rates[age_group])

    var returned = 0
    for move in fate.moves {
      if move.route is some(route) {
        @moves[route].add(age_group, month, -move.people * rate_scale)
      } else {
        returned += move.people
      }
    }

    if group.stay is some(stay) and stay.route is some(route) {
      due = left * @scenario.routes[route].return_rates[stay.months - 1]
      @returns[route].add(age_group, stay.months, due - returned * rate_scale)
    }

    for number, route in @scenario.routes {
      if route.from != group.region { continue }
      due = (left - returned) * route.move_rates[age_group]
      @moves[number].add(age_group, month, due)
    }
  }
}

pub fn Audit.start_year(edit self) {
  for edit flow in @births { flow.this_year = 0 }
  for edit flow in @deaths { flow.this_year = 0 }
  for edit flow in @moves { flow.this_year = 0 }
  for edit flow in @returns { flow.this_year = 0 }
}

pub fn Audit.expect_within(self, people: Int) {
  most = people * rate_scale
  for flow in @births + @deaths + @moves + @returns {
    expect flow.this_year.abs() <= most and flow.whole_run.abs() <= most
    expect flow.by_age_group.all(parts => parts.abs() <= most)
    expect flow.by_month_of_stay.all(parts => parts.abs() <= most)
  }
}

// Returns numbers up to `most` that are all the same, rise, fall, have gaps, or follow no pattern.
// Rounding goes wrong most easily where they're regular, and many remainders fill at once.
fn random_profile(edit rng: random.Rng, count: Size, most: Int) -> List<Int> {
  top = most / [1, 2, 10, 100][rng.below(4)]
  step = 2 + rng.below(12)
  match rng.below(7) {
    0 | 1 => List.filled(count, top)
    2 => List.filled_by(count, at => top * (at + 1) / count)
    3 => List.filled_by(count, at => if at % step == 0 { top } else { 0 })
    4 => List.filled_by(count, at => top / (at + 1))
    5 => List.filled_by(count, at => top / (count - at))
    else => List.filled_by(count, _ => rng.below(top + 1))
  }
}

// Makes three regions whose ages are finely divided, and whose rates are too low to compete.
pub fn finely_divided(seed: u32) -> Scenario {
  var rng = random.new(seed)
  (ages, width) = [(101, 1), (30, 3), (12, 12), (1, 1)][rng.below(4)]
  percent = rate_scale / 100
  regions = [0, 1, 2].map(country => Region {
    country,
    people: random_profile(edit rng, ages, 200),
    birth_rates: random_profile(edit rng, ages, percent),
    death_rates: random_profile(edit rng, ages, percent),
  })

  var routes = List<Route>()
  for (from, to) in [(0, 1), (0, 2), (1, 0), (1, 2)] {
    move_rates = random_profile(edit rng, ages, 2 * percent)
    return_months = [0, 3, 11, 30][rng.below(4)]
    return_rates = random_profile(edit rng, return_months, 10 * percent)
    routes.push(Route { from, to, move_rates, return_rates })
  }

  Scenario {
    age_groups: List.filled_by(ages, at => at * width),
    countries: List.filled_by(3, _ => Country { threshold: rng.below(15) }),
    regions,
    routes,
  }
}
