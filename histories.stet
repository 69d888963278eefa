// Says what a stay's counters and records ought to be, given all the places that people have been.
// It's all for the claims, and none of it is built.

import ./groups { Group }
import ./residence { Rules }
import ./stays { Stay }

// The region that someone began in, and then the one where they spent each month up to `month`.
// `thresholds` has what every country's was in each of those months.
pub spec data History { regions: List<Int>, thresholds: List<List<Size>>, month: Int }

pub spec fn History.begun(region: Int, month: Int) -> History {
  History { regions: [region], thresholds: [], month }
}

pub spec fn History.then(self, region: Int, thresholds: List<Size>) -> History {
  History {
    regions: @regions + [region],
    thresholds: @thresholds + [thresholds],
    month: @month + 1,
  }
}

// Returns how many of the latest months were spent in a region, without a break.
spec fn months_in_region(regions: [Int], region: Int) -> Int {
  claim 0 <= result <= regions.size

  if regions.last() != region { return 0 }
  months_in_region(regions[..regions.size - 1], region) + 1
}

// `countries` has each region's country.
spec fn months_in_country(countries: [Size], regions: [Int], country: Int) -> Int {
  claim result >= 0

  last = regions.last() else return 0
  if (countries.get(last) else 0) != country { return 0 }
  months_in_country(countries, regions[..regions.size - 1], country) + 1
}

// Returns where a country has someone living. That follows them once they end a month having stayed
// for its threshold of that month in another country, or in another region of the country that they
// live in, and never before. No other country's threshold comes into it.
spec fn residence(
  countries: [Size],
  regions: [Int],
  thresholds: [List<Size>],
  counting: Int,
) -> Int {
  here = regions.last() else return 0
  in_force = thresholds.last() else return here

  home =
    residence(countries, regions[..regions.size - 1], thresholds[..thresholds.size - 1], counting)
  country = countries.get(here) else 0
  stayed = if (countries.get(home) else 0) == country {
    months_in_region(regions, here)
  } else {
    months_in_country(countries, regions, country)
  }

  if stayed >= (in_force.get(counting) else 0) { here } else { home }
}

// Says that a stay looks back past its own start for less than the longest threshold of the month
// before it. Otherwise the kinds of stay, and so the time and memory that a month takes, could grow
// for as long as a run lasts.
spec fn History.has_short_memory(self, stay: Stay) -> Bool {
  earlier = stay.months_in_country - stay.months
  in_force = @thresholds.get(@thresholds.size - stay.months - 1) else []
  earlier == 0 or any threshold in in_force { earlier < threshold }
}

// Says that a group's residences, origin and counts of months are those that its history gives,
// as far back as that can matter.
pub spec fn fits_history(rules: Rules, group: Group) -> Bool {
  (countries, regions) = (rules.country_by_region, group.history.regions)
  has_right_homes = every counting, rule in rules.rule_by_country {
    group.home(rule) == residence(countries, regions, group.history.thresholds, counting)
  }

  if regions.size != group.history.thresholds.size + 1 { return false }
  stay = group.stay else return has_right_homes and regions.last() == group.region
  country = rules.country(group.region)
  has_right_homes
    and stay.records.size == rules.thresholds.size
    and stay.months == months_in_region(regions, group.region)
    and regions.get(regions.size - stay.months - 1) == stay.origin
    and rules.is_coherent(stay, country)
    and stay.origin != group.region
    and group.history.has_short_memory(stay)
    and every record in stay.records {
      rules.country(record.residence) == country
        or stay.months_in_country == months_in_country(countries, regions, country)
    }
}
