// Changes to a scenario that's under way, and the checks on them. As in a scenario, the numbers are
// plain Ints, so that a bad one is a failure.

import ./rates { Rates }
import ./scenario { Problem, are_rates }

// A region's position in the scenario, and a whole list to replace one of its own.
pub data RegionRates { region: Int, rates: List<Int> }

// Each item replaces what was there, and whatever is left out stays.
pub data Revision { birth_rates: List<RegionRates> = [], death_rates: List<RegionRates> = [] }

// `rates` are those in force.
pub fn Revision.check(self, rates: Rates) fails Problem {
  check_regions(@birth_rates, rates)
  check_regions(@death_rates, rates)
}

fn check_regions(changes: [RegionRates], rates: Rates) fails Problem {
  var seen = Set<Int>()
  for change in changes {
    region = change.region
    if not 0 <= region < rates.births.size { fail :no_such_region(region) }
    if seen.has(region) { fail :region_revised_twice(region) }
    seen.add(region)

    if change.rates.size != rates.ages.count() { fail :wrong_region_size(region) }
    if not are_rates(change.rates) { fail :bad_region_rate(region) }
  }
}
