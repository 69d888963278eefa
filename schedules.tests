// Makes up a revision for each month of a run, and says plainly what a revision does.

import random
import ./revisions { CountryThreshold, RegionRates, Revision, RouteRates }
import ./scenario { Scenario }

// Replaces each item that the revision gives, without checking it.
pub fn apply(edit scenario: Scenario, revision: Revision) {
  for each in revision.birth_rates { scenario.regions[each.region].birth_rates = each.rates }
  for each in revision.death_rates { scenario.regions[each.region].death_rates = each.rates }
  for each in revision.move_rates { scenario.routes[each.route].move_rates = each.rates }
  for each in revision.return_rates { scenario.routes[each.route].return_rates = each.rates }
  for each in revision.thresholds { scenario.countries[each.country].threshold = each.threshold }
}

pub fn no_revisions(months: Size) -> List<Revision> { List.filled(months, Revision {}) }

// Returns a revision to make before each month. They only rearrange or drop the scenario's rates,
// so thin ones stay thin and busy ones go on competing. Most schedules repeat, as seasons do, since
// rounding can fall into step with a cycle.
pub fn random_schedule(seed: u32, scenario: Scenario, months: Size) -> List<Revision> {
  var rng = random.new(~seed)
  period = [2, 3, 12, months][rng.below(4)]
  odds = [1, 2, 6][rng.below(3)]
  cycle = List.filled_by(period, _ => random_revision(edit rng, scenario, odds))
  List.filled_by(months, month => cycle[month % period])
}

// Revises each item with a chance of one in `odds`.
fn random_revision(edit rng: random.Rng, scenario: Scenario, odds: Size) -> Revision {
  var revision = Revision {}
  ages = scenario.age_groups.size
  for region, given in scenario.regions {
    if rng.below(odds) == 0 {
      rates = pick(given.birth_rates, random_picks(edit rng, ages))
      revision.birth_rates.push(RegionRates { region, rates })
    }

    if rng.below(odds) == 0 {
      rates = pick(given.death_rates, random_picks(edit rng, ages))
      revision.death_rates.push(RegionRates { region, rates })
    }

    if rng.below(odds) == 0 {
      revision.move_rates.append(traded_moves(edit rng, scenario, region))
    }
  }

  for route in 0..scenario.routes.size {
    if rng.below(odds) > 0 { continue }
    other = scenario.routes[rng.below(scenario.routes.size)].return_rates
    rates = pick(other, random_picks(edit rng, other.size))
    revision.return_rates.push(RouteRates { route, rates })
  }

  for country in 0..scenario.countries.size {
    if rng.below(odds) > 0 { continue }
    threshold = [0, 2, 3, 3, 6, 6, 14, 18][rng.below(8)]
    revision.thresholds.push(CountryThreshold { country, threshold })
  }

  revision
}

// Has a region's routes trade their rates. All get the same picks, so they take no more in all.
fn traded_moves(edit rng: random.Rng, scenario: Scenario, region: Int) -> List<RouteRates> {
  routes = List
    .filled_by(scenario.routes.size, route => route)
    .filter(route => scenario.routes[route].from == region)
  var others = copy routes
  rng.shuffle(edit others)
  picks = random_picks(edit rng, scenario.age_groups.size)
  List.filled_by(routes.size, at => RouteRates {
    route: routes[at],
    rates: pick(scenario.routes[others[at]].move_rates, picks),
  })
}

// Returns where each item of a new list comes from in an old one, or none if it's to be 0.
fn random_picks(edit rng: random.Rng, count: Size) -> List<Size?> {
  var picks = List<Size?>.filled_by(count, at => at)
  if rng.below(2) == 0 { rng.shuffle(edit picks) }

  odds = [1, 1, 2, count + 1, 100 * count + 1][rng.below(5)]
  picks.map(each => if rng.below(odds) == 0 { each } else { none })
}

fn pick(rates: [Int], picks: [Size?]) -> List<Int> {
  picks.map(each => if each is some(at) { rates[at] } else { 0 })
}

// Returns a revision that gives every rate and threshold of a scenario.
pub fn everything_in(scenario: Scenario) -> Revision {
  var revision = Revision {}
  for region, given in scenario.regions {
    revision.birth_rates.push(RegionRates { region, rates: given.birth_rates })
    revision.death_rates.push(RegionRates { region, rates: given.death_rates })
  }

  for route, given in scenario.routes {
    revision.move_rates.push(RouteRates { route, rates: given.move_rates })
    revision.return_rates.push(RouteRates { route, rates: given.return_rates })
  }

  for country, given in scenario.countries {
    revision.thresholds.push(CountryThreshold { country, threshold: given.threshold })
  }

  revision
}

// Returns a revision for each month that closes some routes, which are left with whatever they're
// owed. They're open always, at random, in turn, or until a month of their own.
pub fn closures(seed: u32, scenario: Scenario, months: Size) -> List<Revision> {
  var rng = random.new(~seed)
  (pattern, count) = (rng.below(4), scenario.routes.size)
  List.filled_by(months, month => Revision {
    move_rates: List.filled_by(count, route => {
      is_open = match pattern {
        0 => true
        1 => rng.below(3) == 0
        2 => route % 6 == month % 6
        else => route * months / count >= month
      }

      RouteRates {
        route,
        rates: scenario.routes[route].move_rates.map(rate => rate * Int(is_open)),
      }
    }),
  })
}
