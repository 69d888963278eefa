// What the caller supplies, and the checks on it. Its numbers are plain Ints and not ranged types,
// so that a bad cell in a table is a failure that names its row, and doesn't abort the C program.

import ./fractions { Rate, rate_scale }

// This leaves room in 64 bits for a year's flows, which can count each person many times.
pub const max_people = 10_000_000_000_000_000

// Each month of age gets a group of its own, so a mistyped age could otherwise fill the memory.
pub const max_age = 150 * 12

pub data Country {
  // The months that a stay has to last for this country to count it as migration, in or out.
  threshold: Int,
}

// Each list has an item for each age group.
pub data Region {
  country: Int,
  // The people at the start. They're spread evenly over their age group's months.
  people: List<Int>,
  // Births in a month for each person of the age group, in parts of `rate_scale`.
  birth_rates: List<Int>,
  // The share of the age group that dies in a month.
  death_rates: List<Int>,
}

// Moves in one direction between two regions. Nobody sets out between two that have no route.
pub data Route {
  from: Int,
  to: Int,
  // For each age group, the share of those in `from` who take this route in a month.
  move_rates: List<Int>,
  // Of those who took this route and are still in `to`, the share who go back after exactly 1
  // month, after 2 months, and so on. It can be any length, or empty.
  return_rates: List<Int> = [],
}

// Age groups, countries and regions are known by their positions in these lists, from 0.
pub data Scenario {
  // The age in months at which each age group begins. The first is 0, and the last has no end.
  age_groups: List<Int>,
  countries: List<Country>,
  regions: List<Region>,
  routes: List<Route> = [],
}

// Why a scenario, a revision, a month or a unit was refused. Each number but the unit is a position
// in one of the scenario's lists.
pub type Problem =
  | bad_age_groups
  | bad_threshold(Size)
  | unknown_country(Size)
  | wrong_region_size(Size)
  | negative_people(Size)
  | bad_region_rate(Size)
  | bad_route_ends(Size)
  | repeated_route(Size)
  | wrong_route_size(Size)
  | bad_route_rate(Size)
  | too_many_leaving(Size)
  | too_many_people
  | no_such_region(Int)
  | region_revised_twice(Size)
  | no_such_route(Int)
  | route_revised_twice(Size)
  | no_such_country(Int)
  | country_revised_twice(Size)
  | bad_unit(Int)

Problem is Shown {
  fn text(self) -> Text {
    match self {
      :bad_age_groups => "the age groups must start at 0 months and rise, to at most {max_age}"
      :bad_threshold(country) => "country {country} has a threshold outside 0 to 2^56 months"
      :unknown_country(region) => "region {region} isn't in a country of the scenario"
      :wrong_region_size(region) => "region {region} needs one value for each age group"
      :negative_people(region) => "region {region} has a negative number of people"
      :bad_region_rate(region) => "region {region} has a rate outside 0 to {rate_scale}"
      :bad_route_ends(route) => "route {route} must join two different regions of the scenario"
      :repeated_route(route) => "route {route} has the same ends as an earlier one"
      :wrong_route_size(route) => "route {route} needs one move rate for each age group"
      :bad_route_rate(route) => "route {route} has a rate outside 0 to {rate_scale}"
      :too_many_leaving(region) => "the routes from region {region} take over 100% of an age group"
      :too_many_people => "there are more than {max_people.with_commas()} people"
      :no_such_region(region) => "the scenario has no region {region}"
      :region_revised_twice(region) => "region {region} has its birth or death rates given twice"
      :no_such_route(route) => "the scenario has no route {route}"
      :route_revised_twice(route) => "route {route} has its move or return rates given twice"
      :no_such_country(country) => "the scenario has no country {country}"
      :country_revised_twice(country) => "country {country} has its threshold given twice"
      :bad_unit(unit) => "the unit to round to must be 1 or more, and not {unit}"
    }
  }
}

// Returns a message for the person who supplied what was refused.
export fn Problem.message(self) -> Text { "{self}" }

pub fn Scenario.check(self) fails Problem {
  claim if succeeds {
    every route in @routes { route.from != route.to }
  }

  check_age_groups(@age_groups)
  for at, country in @countries {
    if Size.of(country.threshold) is none { fail :bad_threshold(at) }
  }

  @check_regions()
  @check_routes()
}

fn check_age_groups(starts: [Int]) fails Problem {
  if starts.first() != 0 { fail :bad_age_groups }
  for at in 1..starts.size {
    if not starts[at - 1] < starts[at] <= max_age { fail :bad_age_groups }
  }
}

fn Scenario.check_regions(self) fails Problem {
  var total = 0
  for at, region in @regions {
    if not 0 <= region.country < @countries.size { fail :unknown_country(at) }

    sizes = [region.people.size, region.birth_rates.size, region.death_rates.size]
    if sizes.any(size => size != @age_groups.size) { fail :wrong_region_size(at) }
    if not are_rates(region.birth_rates) or not are_rates(region.death_rates) {
      fail :bad_region_rate(at)
    }

    for people in region.people {
      if people < 0 { fail :negative_people(at) }
      if people > max_people - total { fail :too_many_people }
      total += people
    }
  }
}

fn Scenario.check_routes(self) fails Problem {
  var seen = Set<(Int, Int)>()
  var leaving = @regions.map(_ => List.filled(@age_groups.size, 0))
  for at, route in @routes {
    has_regions = 0 <= route.from < @regions.size and 0 <= route.to < @regions.size
    if not has_regions or route.from == route.to { fail :bad_route_ends(at) }
    if seen.has((route.from, route.to)) { fail :repeated_route(at) }
    seen.add((route.from, route.to))

    if route.move_rates.size != @age_groups.size { fail :wrong_route_size(at) }
    if not are_rates(route.move_rates) or not are_rates(route.return_rates) {
      fail :bad_route_rate(at)
    }

    for age_group, rate in route.move_rates {
      edit total = leaving[route.from][age_group]
      total += rate
      if total > rate_scale { fail :too_many_leaving(route.from) }
    }
  }
}

pub fn are_rates(numbers: [Int]) -> Bool { numbers.all(number => Rate.of(number) is not none) }
