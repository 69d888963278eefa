fn valid() -> Scenario {
  region = Region {
    country: 0,
    people: [10, 20],
    birth_rates: [0, rate_scale],
    death_rates: [1, 2],
  }

  routes: List<Route> = [
    Route { from: 2, to: 0, move_rates: [0, rate_scale - 1] },
    Route { from: 2, to: 1, move_rates: [rate_scale, 1] },
  ]

  countries: List<Country> = [Country { threshold: 12 }, Country { threshold: 0 }]
  Scenario { age_groups: [0, 12], countries, regions: [region, region, region], routes }
}

test "a valid scenario is accepted, up to the limits" {
  var scenario = valid()
  scenario.age_groups[1] = max_age
  scenario.regions[1].people[1] = max_people - 70
  scenario.check()
}

test "age groups have to start at zero and rise" {
  starts: List<Int> = each([], [1, 12], [0, 0], [0, 12, 6], [0, -1], [0, max_age + 1])
  expect Scenario { ..valid(), age_groups: starts }.check() fails :bad_age_groups
}

test "a threshold is a number of months" {
  var scenario = valid()
  scenario.countries[1].threshold = each(-1, Int.max_value())
  expect scenario.check() fails :bad_threshold(1)
}

test "a region is in one of the countries" {
  var scenario = valid()
  scenario.regions[1].country = each(-1, 2)
  expect scenario.check() fails :unknown_country(1)
}

test "a region needs a value for each age group" {
  var scenario = valid()
  edit region = scenario.regions[1]
  match each(0..3) {
    0 => region.people.push(5)
    1 => region.birth_rates.clear()
    else => region.death_rates.push(5)
  }

  expect scenario.check() fails :wrong_region_size(1)
}

test "people can't be negative, or too many to count" {
  var scenario = valid()
  scenario.regions[1].people[1] = -1
  expect scenario.check() fails :negative_people(1)
  scenario.regions[1].people[1] = each(max_people - 69, Int.max_value())
  expect scenario.check() fails :too_many_people
}

test "a region's rates are from nobody to everyone" {
  var scenario = valid()
  edit region = scenario.regions[1]
  edit rates = if each(true, false) { region.birth_rates } else { region.death_rates }
  rates[1] = each(-1, rate_scale + 1)
  expect scenario.check() fails :bad_region_rate(1)
}

test "a route joins two different regions" {
  var scenario = valid()
  (from, to) = each((2, 2), (-1, 0), (0, -1), (3, 0), (0, 3))
  scenario.routes[1] = Route { ..scenario.routes[1], from, to }
  expect scenario.check() fails :bad_route_ends(1)
}

test "a route is given once" {
  var scenario = valid()
  scenario.routes[1].to = 0
  expect scenario.check() fails :repeated_route(1)
}

test "a route needs a valid rate for each age group" {
  var scenario = valid()
  scenario.routes[1].move_rates[0] = each(-1, Int.max_value())
  expect scenario.check() fails :bad_route_rate(1)
  scenario.routes[1].move_rates = [0]
  expect scenario.check() fails :wrong_route_size(1)
}

test "the routes from a region can't take more than everyone" {
  var scenario = valid()
  scenario.routes[1].move_rates[1] = 2
  expect scenario.check() fails :too_many_leaving(2)
}

test "a route's return rates are checked too" {
  var scenario = valid()
  scenario.routes[1].return_rates = [0, rate_scale, each(-1, rate_scale + 1)]
  expect scenario.check() fails :bad_route_rate(1)
}
