// Says what a stay's counters and records ought to be, given all the places that people have been.
// It's all for the claims, and none of it is built.

import ./groups { Group }
import ./residence { Rules }

// The region that someone began in, and then the one where they spent each month up to `month`.
pub spec data History { regions: List<Int>, month: Int }

pub spec fn History.begun(region: Int, month: Int) -> History {
  History { regions: [region], month }
}

pub spec fn History.then(self, region: Int) -> History {
  History { regions: @regions + [region], month: @month + 1 }
}

// Returns how many of the latest months were spent in a region, without a break.
spec fn months_in_region(regions: [Int], region: Int) -> Int {
  claim 0 <= result <= regions.size

  if regions.last() != region { return 0 }
  months_in_region(regions[..regions.size - 1], region) + 1
}

spec fn months_in_country(rules: Rules, regions: [Int], country: Int) -> Int {
  claim result >= 0

  last = regions.last() else return 0
  if rules.country(last) != country { return 0 }
  months_in_country(rules, regions[..regions.size - 1], country) + 1
}

// Returns where a threshold has someone living. That follows them once they've stayed for so long
// in another country, or in another region of the country that they live in, and never before.
spec fn residence(rules: Rules, regions: [Int], threshold: Int) -> Int {
  here = regions.last() else return 0
  if regions.size == 1 { return here }

  home = residence(rules, regions[..regions.size - 1], threshold)
  stayed = if rules.country(home) == rules.country(here) {
    months_in_region(regions, here)
  } else {
    months_in_country(rules, regions, rules.country(here))
  }

  if stayed >= threshold { here } else { home }
}

// Says that a group's residences, origin and counts of months are those that its history gives,
// as far back as that can matter.
pub spec fn fits_history(rules: Rules, group: Group) -> Bool {
  regions = group.history.regions
  has_right_homes = every rule, threshold in rules.thresholds {
    group.home(rule) == residence(rules, regions, threshold)
  }

  stay = group.stay else return has_right_homes and regions.last() == group.region
  country = rules.country(group.region)
  has_right_homes
    and stay.records.size == rules.thresholds.size
    and stay.months == months_in_region(regions, group.region)
    and regions.get(regions.size - stay.months - 1) == stay.origin
    and rules.is_coherent(stay, country)
    and stay.origin != group.region
    and rules.has_short_memory(stay)
    and every record in stay.records {
      rules.country(record.residence) == country
        or stay.months_in_country == months_in_country(rules, regions, country)
    }
}
