// Changes to a scenario that's under way, and the checks on them. As in a scenario, the numbers are
// plain Ints, so that a bad one is a failure.

import ./fractions { rate_scale }
import ./rates { Rates }
import ./scenario { Problem, are_rates }

// A region's position in the scenario, and a whole list to replace one of its own.
pub data RegionRates { region: Int, rates: List<Int> }

// The same for a route.
pub data RouteRates { route: Int, rates: List<Int> }

pub data CountryThreshold { country: Int, threshold: Int }

// Each item replaces what was there, and whatever is left out stays.
pub data Revision {
  birth_rates: List<RegionRates> = [],
  death_rates: List<RegionRates> = [],
  move_rates: List<RouteRates> = [],
  // These may change in length, and apply to those who are already away.
  return_rates: List<RouteRates> = [],
  // These apply to stays that are under way, with all the months that they've lasted.
  thresholds: List<CountryThreshold> = [],
}

pub spec fn Revision.gives_each_once(self) -> Bool {
  has_each_region_once(@birth_rates)
    and has_each_region_once(@death_rates)
    and every j in 0..@thresholds.size, i in 0..j {
      @thresholds[i].country != @thresholds[j].country
    }
}

pub spec fn has_each_region_once(changes: [RegionRates]) -> Bool {
  every j in 0..changes.size, i in 0..j { changes[i].region != changes[j].region }
}

// `rates` are those in force.
pub fn Revision.check(self, rates: Rates, country_count: Size) fails Problem {
  claim if succeeds { @gives_each_once() }

  check_regions(@birth_rates, rates)
  check_regions(@death_rates, rates)
  check_routes(@move_rates, rates)
  check_routes(@return_rates, rates)
  check_leaving(@move_rates, rates)
  check_countries(@thresholds, country_count)
}

fn check_regions(changes: [RegionRates], rates: Rates) fails Problem {
  var seen = Set<Int>()
  for change in changes {
    region = change.region
    if not 0 <= region < rates.births.size { fail :no_such_region(region) }
    if seen.has(region) { fail :region_revised_twice(region) }
    seen.add(region)

    if change.rates.size != rates.ages.count() { fail :wrong_region_size(region) }
    if not are_rates(change.rates) { fail :bad_region_rate(region) }
  }
}

fn check_routes(changes: [RouteRates], rates: Rates) fails Problem {
  var seen = Set<Int>()
  for change in changes {
    route = change.route
    if not 0 <= route < rates.routes.size { fail :no_such_route(route) }
    if seen.has(route) { fail :route_revised_twice(route) }
    seen.add(route)

    if not are_rates(change.rates) { fail :bad_route_rate(route) }
  }
}

// A region is judged once all its changes are in, since one route may make room for another.
fn check_leaving(changes: [RouteRates], rates: Rates) fails Problem {
  var leaving = Map<Int, List<Int>>()
  for change in changes {
    if change.rates.size != rates.ages.count() { fail :wrong_route_size(change.route) }

    from = rates.routes[change.route].from
    in_force = rates.move_rates(change.route)
    edit totals = leaving.get_or_insert_by(from, () => rates.leaving(from))
    for age_group, edit total in totals { total += change.rates[age_group] - in_force[age_group] }
  }

  for region, totals in leaving {
    if totals.any(total => total > rate_scale) { fail :too_many_leaving(region) }
  }
}

fn check_countries(changes: [CountryThreshold], country_count: Size) fails Problem {
  var seen = Set<Int>()
  for change in changes {
    country = change.country
    if not 0 <= country < country_count { fail :no_such_country(country) }
    if seen.has(country) { fail :country_revised_twice(country) }
    seen.add(country)

    if Size.of(change.threshold) is none { fail :bad_threshold(country) }
  }
}
