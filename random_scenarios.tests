// Makes up scenarios of several shapes for other tests. schedules.tests makes up their revisions.

import random
import ./builders { Spoke, hub, percent, region }
import ./fractions { rate_scale }
import ./scenario { Country, Region, Route, Scenario }

fn random_rates(edit rng: random.Rng, count: Size, most: Int) -> List<Int> {
  List.filled_by(count, _ => if rng.below(4) == 0 { 0 } else { rng.below(most + 1) })
}

pub fn random_countries(edit rng: random.Rng) -> List<Country> {
  List.filled_by(3, _ => Country { threshold: rng.below(15) })
}

// Makes four regions in three countries, with groups of fewer than `crowd` people.
pub fn random_scenario(edit rng: random.Rng, crowd: Int) -> Scenario {
  age_groups: List<Int> = [0, 2, 5]
  regions = [0, 1, 1, 2].map(country => Region {
    country,
    people: age_groups.map(_ => rng.below(crowd)),
    birth_rates: random_rates(edit rng, 3, rate_scale / 10),
    death_rates: random_rates(edit rng, 3, rate_scale / 10),
  })

  most_moving = rate_scale / [3, 10, 100][rng.below(3)]
  var routes = List<Route>()
  for from in 0..4 {
    for to in 0..4 {
      if from == to or rng.below(5) == 0 { continue }
      move_rates = random_rates(edit rng, 3, most_moving)
      return_months = rng.below(8)
      return_rates = random_rates(edit rng, return_months, rate_scale / 2)
      routes.push(Route { from, to, move_rates, return_rates })
    }
  }

  rng.shuffle(edit routes)
  Scenario { age_groups, countries: random_countries(edit rng), regions, routes }
}

// Makes five regions in three countries, in which each month of age has its own fate.
pub fn all_or_nothing(seed: u32) -> Scenario {
  var rng = random.new(seed)
  ages = 30
  regions = [0, 0, 1, 1, 2].map(country => Region {
    country,
    people: List.filled_by(ages, age => if age < 6 { rng.below(3) } else { 0 }),
    birth_rates: List.filled_by(ages, age => Int(age < 29 and rng.below(30) == 0) * rate_scale),
    death_rates: List.filled_by(ages, _ => Int(rng.below(30) == 0) * rate_scale),
  })

  var routes = List<Route>()
  for from in 0..regions.size {
    destinations = List.filled_by(ages, _ => rng.below(16))
    for to in 0..regions.size {
      if to == from { continue }
      move_rates = destinations.map(each => Int(each == to) * rate_scale)
      return_rates = List.filled_by(rng.below(9), _ => Int(rng.below(8) == 0) * rate_scale)
      routes.push(Route { from, to, move_rates, return_rates })
    }
  }

  Scenario {
    age_groups: List.filled_by(ages, age => Int(age)),
    countries: List.filled_by(3, _ => Country { threshold: [0, 1, 2, 3, 4, 6, 14][rng.below(7)] }),
    regions,
    routes,
  }
}

fn random_profile(edit rng: random.Rng, count: Size, most: Int) -> List<Int> {
  top = most / [1, 2, 10, 100][rng.below(4)]
  random_shape(edit rng, count, top)
}

// Returns numbers up to `top` that are all the same, rise, fall, have gaps, or follow no pattern.
// Rounding goes wrong most easily where they're regular, and many remainders fill at once.
fn random_shape(edit rng: random.Rng, count: Size, top: Int) -> List<Int> {
  step = 2 + rng.below(12)
  match rng.below(7) {
    0 | 1 => List.filled(count, top)
    2 => List.filled_by(count, at => top * (at + 1) / count)
    3 => List.filled_by(count, at => if at % step == 0 { top } else { 0 })
    4 => List.filled_by(count, at => top / (at + 1))
    5 => List.filled_by(count, at => top / (count - at))
    else => List.filled_by(count, _ => rng.below(top + 1))
  }
}

// Makes three regions whose ages are finely divided, and whose rates are too low to compete.
pub fn finely_divided(seed: u32, crowd: Int = 200) -> Scenario {
  var rng = random.new(seed)
  (ages, width) = [(101, 1), (30, 3), (12, 12), (1, 1)][rng.below(4)]
  regions = [0, 1, 2].map(country => Region {
    country,
    people: random_profile(edit rng, ages, crowd),
    birth_rates: random_profile(edit rng, ages, percent),
    death_rates: random_profile(edit rng, ages, percent),
  })

  var routes = List<Route>()
  for (from, to) in [(0, 1), (0, 2), (1, 0), (1, 2)] {
    move_rates = random_profile(edit rng, ages, 2 * percent)
    return_months = [0, 3, 11, 30][rng.below(4)]
    return_rates = random_profile(edit rng, return_months, 10 * percent)
    routes.push(Route { from, to, move_rates, return_rates })
  }

  Scenario {
    age_groups: List.filled_by(ages, at => at * width),
    countries: List.filled_by(3, _ => Country { threshold: rng.below(15) }),
    regions,
    routes,
  }
}

// Makes two small regions with a route each way, so that no rates compete, however high they are.
// Most months, a flow has just one or two people to choose from.
pub fn few_travelers(seed: u32) -> Scenario {
  var rng = random.new(seed)
  (ages, width) = [(1, 1), (4, 3), (5, 60), (12, 12)][rng.below(4)]
  regions = [0, 1].map(country => Region {
    country,
    people: List.filled_by(ages, _ => Int(rng.below(3))),
    birth_rates: random_profile(edit rng, ages, rate_scale / 500),
    death_rates: random_profile(edit rng, ages, rate_scale / 500),
  })

  routes = [0, 1].map(from => {
    move_rates = random_shape(edit rng, ages, rate_scale / 10 * (1 + rng.below(9)))
    return_months = [0, 3, 14, 40][rng.below(4)]
    return_rates = random_shape(edit rng, return_months, rate_scale / 10 * (1 + rng.below(10)))
    Route { from, to: 1 - from, move_rates, return_rates }
  })

  Scenario {
    age_groups: List.filled_by(ages, at => at * width),
    countries: List.filled_by(2, _ => Country { threshold: rng.below(15) }),
    regions,
    routes,
  }
}

// Returns a rate for each route out of a region. They add up to `most`, or to just under it.
fn competing_rates(edit rng: random.Rng, routes: Size, most: Int) -> List<Int> {
  if rng.below(3) == 0 { return List.filled(routes, most / routes) }

  cuts = [0] + List.filled_by(routes - 1, _ => Int(rng.below(most + 1))).sorted() + [most]
  List.filled_by(routes, at => cuts[at + 1] - cuts[at])
}

// Makes four regions with up to `crowd` people in an age group. Three routes compete for each
// region's people, and their rates add up to `leaving`.
pub fn competing(seed: u32, crowd: Int, leaving: Int) -> Scenario {
  var rng = random.new(seed)
  (ages, width) = [(12, 1), (4, 3), (1, 1)][rng.below(3)]
  regions = [0, 1, 1, 2].map(country => Region {
    country,
    people: random_profile(edit rng, ages, crowd),
    birth_rates: random_profile(edit rng, ages, rate_scale / 10),
    death_rates: random_profile(edit rng, ages, rate_scale / [1, 10, 100][rng.below(3)]),
  })

  var routes = List<Route>()
  for from in 0..4 {
    by_age = List.filled_by(ages, _ => competing_rates(edit rng, 3, leaving))
    for at in 0..3 {
      return_months = [0, 3, 14][rng.below(3)]
      return_rates = random_profile(edit rng, return_months, rate_scale)
      move_rates = by_age.map(rates => rates[at])
      routes.push(Route { from, to: (from + 1 + at) % 4, move_rates, return_rates })
    }
  }

  Scenario {
    age_groups: List.filled_by(ages, at => at * width),
    countries: List.filled_by(3, _ => Country { threshold: rng.below(4) }),
    regions,
    routes,
  }
}

// Makes one region with up to a dozen routes out of it, whose rates add up to `leaving`. Everyone
// is back within two months, so the routes go on competing for as long as the run lasts.
pub fn busy_hub(seed: u32, crowd: Int, leaving: Int) -> Scenario {
  var rng = random.new(seed)
  (ages, width) = [(4, 3), (2, 1), (1, 1)][rng.below(3)]
  count = 2 + rng.below(11)
  turnover = List.filled(ages, rate_scale / [10, 100, 1000][rng.below(3)])
  people = random_shape(edit rng, ages, crowd)
  center = Region { country: 0, people, birth_rates: turnover, death_rates: turnover }
  by_age = List.filled_by(ages, _ => competing_rates(edit rng, count, leaving))
  spokes = List.filled_by(count, at => Spoke {
    move_rates: by_age.map(rates => rates[at]),
    return_rates: [rng.below(rate_scale), rate_scale],
  })

  hub(center, spokes, months_apart: width)
}

// Makes a region that has few people for its many routes. Their rates are equal, scattered, each
// for its own age groups, or rising with age, so that they may only compete for the old.
pub fn many_routes(seed: u32) -> Scenario {
  var rng = random.new(seed)
  (ages, count) = ([1, 4, 30][rng.below(3)], [8, 26, 60][rng.below(3)])
  leaving = [10, 50, 95, 150, 600][rng.below(5)] * rate_scale / 1000
  (shape, return_months) = (rng.below(4), rng.below(2))
  spokes = List.filled_by(count, at => {
    move_rates = List.filled_by(ages, age => match shape {
      0 => leaving / count
      1 => rng.below(leaving / count * 3 / 2)
      2 => if (age - at) % min(ages, count) == 0 { leaving / count.ceil_div(ages) } else { 0 }
      else => leaving / count * (age + 1) / ages
    })

    Spoke { move_rates, return_rates: List.filled(return_months, rate_scale) }
  })

  hub(region(List.filled(ages, [1, 2, 5, 40][rng.below(4)])), spokes)
}

// Returns a unit to round to. Small units give many halves and exact multiples.
pub fn random_unit(edit rng: random.Rng) -> Int {
  [1, 2, 2, 3, 4, 7, 10, 100, 1000, Int.max_value()][rng.below(10)]
}

// Returns a count of people to round.
pub fn random_count(edit rng: random.Rng) -> Int {
  if rng.below(3) == 0 { 0 } else { rng.below(300) }
}
