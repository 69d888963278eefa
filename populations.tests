import ./audit { expect_rates_followed, expect_schedule_followed }
import ./builders { Spoke, actual_people, advance, hub, percent, region, route, scenario_of }
import ./draws { watch_month }
import ./random_scenarios { busy_hub, competing, few_travelers, finely_divided, many_routes }
import ./revisions { RegionRates }
import ./scenario { Region, Route }
import ./schedules { closures, random_schedule }

test "people pass through the age groups, and stay in the last" {
  var projection = Projection.new(scenario_of([region([120, 0, 7])]))

  advance(edit projection, 1)
  expect actual_people(projection) == [110, 10, 7]
  advance(edit projection, 12)
  expect actual_people(projection) == [0, 110, 17]
  advance(edit projection, 100)
  expect actual_people(projection) == [0, 0, 127]
}

test "births and deaths come from the people who began the month" {
  town = Region {
    country: 0,
    people: [0, 1000],
    birth_rates: [0, 10 * percent],
    death_rates: [100 * percent, 50 * percent],
  }

  var projection = Projection.new(scenario_of([town]))
  advance(edit projection, 1)
  expect actual_people(projection) == [100, 500]
  advance(edit projection, 1)
  expect actual_people(projection) == [50, 250]
  expect projection.year().regions[0].actual
    == Account { opening: 1000, births: 150, deaths: 850, closing: 300 }
}

test "a year opens with what the last one closed with" {
  town = Region { ..region([1000]), death_rates: [1 * percent] }
  var projection = Projection.new(scenario_of([town]))
  expect projection.year() is Year { number: 1, months: 0, .. }

  advance(edit projection, 12)
  expect projection.year() is Year { number: 1, months: 12, .. }
  expect projection.year().regions[0].actual == Account { opening: 1000, deaths: 114, closing: 886 }

  advance(edit projection, 1)
  expect projection.year() is Year { number: 2, months: 1, .. }
  expect projection.year().regions[0].actual == Account { opening: 886, deaths: 8, closing: 878 }
}

test "a population that outgrows the counts is refused, and left as it was" {
  town = Region { ..region([max_people]), birth_rates: [100 * percent] }
  var projection = Projection.new(scenario_of([town]))
  advance(edit projection, 1)
  year = projection.year()
  expect projection.advance_month() fails :too_many_people
  expect projection.year() == year and actual_people(projection) == [2 * max_people]
}

// Starts regions that have one age group, and no births or deaths.
fn start(people: [Int], routes: [Route]) -> Projection {
  Projection.new(scenario_of(people.map(each => region([each])), routes))
}

test "each route takes its share of the region" {
  var projection = start([1000, 0, 0], [route(0, 1, 10 * percent), route(0, 2, 30 * percent)])
  advance(edit projection, 1)
  expect actual_people(projection) == [600, 100, 300]
  expect projection.year().regions.map(accounts => accounts.actual) == [
    Account { opening: 1000, departures: 400, closing: 600 },
    Account { arrivals: 100, closing: 100 },
    Account { arrivals: 300, closing: 300 },
  ]
}

test "one person isn't sent along two routes that would each round up" {
  var projection = start([1, 0, 0], [route(0, 1, 50 * percent), route(0, 2, 50 * percent)])
  advance(edit projection, 1)
  expect actual_people(projection) == [0, 1, 0]
}

test "nobody moves twice in a month" {
  var projection = start([5, 0, 0], [route(0, 1, 100 * percent), route(1, 2, 100 * percent)])
  advance(edit projection, 1)
  expect actual_people(projection) == [0, 5, 0]
}

test "a route that takes less than a person a month still takes its share" {
  var projection = start([1000, 0], [route(0, 1, percent / 100)])
  advance(edit projection, 100)
  expect actual_people(projection) == [990, 10]
}

test "people go back at the rate for the length of their stay" {
  var projection = start([1000, 0], [route(0, 1, 10 * percent, [0, 50 * percent])])
  advance(edit projection, 2)
  expect projection.newcomers() == [
    Newcomers { region: 1, origin: 0, months_since_arrival: 1, people: 90 },
    Newcomers { region: 1, origin: 0, months_since_arrival: 2, people: 100 },
  ]

  advance(edit projection, 1)
  expect actual_people(projection) == [810 - 81 + 50, 190 + 81 - 50]
}

test "people go back to their own origin" {
  back = 100 * percent
  var projection = start([3, 5, 0], [route(0, 2, back, [back]), route(1, 2, back, [back])])
  advance(edit projection, 2)
  expect actual_people(projection) == [3, 5, 0]
}

test "going back isn't a trip that has a return of its own" {
  routes = [route(0, 1, 10 * percent, [100 * percent]), route(1, 0, 0, [100 * percent])]
  var projection = start([100, 0], routes)
  advance(edit projection, 3)
  expect actual_people(projection) == [91, 9]
}

test "the largest population can move every month of a year" {
  var projection = start([max_people, 0], [route(0, 1, 100 * percent), route(1, 0, 100 * percent)])
  advance(edit projection, 12)
  flow = 6 * max_people
  expect projection.year().regions[1].recorded == Account { arrivals: flow, departures: flow }
}

test "a scenario with no regions runs, and has nothing to report" {
  var projection = Projection.new(Scenario { age_groups: [0], countries: [], regions: [] })
  advance(edit projection, 13)
  expect projection.populations().is_empty() and projection.newcomers().is_empty()
  expect projection.year() == Year { number: 2, months: 1, regions: [], gaps: [] }
}

test "every flow, age group and month of a stay is within 3 people of what's due" (seed: u32) {
  set_time_limit(120s)
  expect_rates_followed(finely_divided(seed), 36)
}

test "so is each in a population of thousands, of billions, or near the limit" (seed: u32) {
  set_time_limit(120s)
  crowd = [5000, 3 * rate_scale, max_people / 500][seed % 3]
  expect_rates_followed(finely_divided(seed, crowd), 15)
}

test "so is each for a handful of people, over fifty years" (seed: u32) {
  set_time_limit(120s)
  expect_rates_followed(few_travelers(seed), 600)
}

test "so is each where routes compete for half of a region every month" (seed: u32) {
  set_time_limit(120s)
  crowd = [10, 1000, 3 * rate_scale][seed % 3]
  expect_rates_followed(competing(seed, crowd, 50 * percent), 15)
}

test "so is each where they compete for nearly all of it, or all" (seed: u32) {
  set_time_limit(120s)
  crowd = [10, 1000, 3 * rate_scale, max_people / 500][seed % 4]
  leaving = [90 * percent, rate_scale - percent / 10, rate_scale][seed % 3]
  expect_rates_followed(competing(seed, crowd, leaving), 15)
}

test "so is each where a dozen routes compete for years" (seed: u32) {
  set_time_limit(120s)
  crowd = [10, 1000, 3 * rate_scale][seed % 3]
  staying = [50 * percent, 40 * percent, 10 * percent, percent, percent / 100, 1, 0][seed % 7]
  expect_rates_followed(busy_hub(seed, crowd, rate_scale - staying), 60)
}

test "the bounds hold across revisions, however finely the ages are divided" (seed: u32) {
  set_time_limit(120s)
  scenario = finely_divided(seed, [200, 200, 5000, max_people / 500][seed % 4])
  expect_schedule_followed(scenario, random_schedule(seed, scenario, 26))
}

test "they hold across fifty years of revisions for a handful of people" (seed: u32) {
  set_time_limit(120s)
  scenario = few_travelers(seed)
  expect_schedule_followed(scenario, random_schedule(seed, scenario, 600))
}

test "they hold across revisions of routes that compete" (seed: u32) {
  set_time_limit(120s)
  crowd = [10, 1000, 3 * rate_scale][seed % 3]
  leaving = [50 * percent, 90 * percent, rate_scale - 1, rate_scale][seed % 4]
  scenario = competing(seed, crowd, leaving)
  expect_schedule_followed(scenario, random_schedule(seed, scenario, 15))
}

test "they hold across years of revisions of a dozen routes" (seed: u32) {
  set_time_limit(120s)
  crowd = [10, 1000, 3 * rate_scale][seed % 3]
  staying = [50 * percent, 10 * percent, percent, 1, 0][seed % 5]
  scenario = busy_hub(seed, crowd, rate_scale - staying)
  expect_schedule_followed(scenario, random_schedule(seed, scenario, 60))
}

test "they hold for a small region with many routes, as those open and close" (seed: u32) {
  set_time_limit(120s)
  scenario = many_routes(seed)
  expect_schedule_followed(scenario, closures(seed, scenario, 36))
}

test "they hold for such a region when its routes trade their rates" (seed: u32) {
  set_time_limit(120s)
  scenario = many_routes(seed)
  expect_schedule_followed(scenario, random_schedule(seed, scenario, 26))
}

// This is the limit that README.md gives. Those that are left open fall further and further behind,
// since the total can't get far enough ahead to take someone from each of them.
test "the total comes first if revisions close each age group once it's been taken from" {
  scenario = scenario_of([region(List.filled(101, 12_000))])
  var projection = Projection.new(scenario), is_open = List.filled(101, true)
  var owed = List.filled(101, 0), worst = 0
  due = each(30, 100, 250) * percent
  while is_open.has(true) {
    people = actual_people(projection)
    share = due / is_open.count(open => open)
    rates = List.filled_by(101, at => if is_open[at] { share / max(people[at], 1) } else { 0 })
    projection.revise(Revision { birth_rates: [RegionRates { region: 0, rates }] })
    for at, rate in rates { owed[at] += people[at] * rate }
    for parents in watch_month(edit projection).parents {
      owed[parents.age_group] -= parents.babies * rate_scale
      is_open[parents.age_group] = false
    }

    expect owed.sum().abs() <= 3 * rate_scale
    for parts in owed { worst = max(worst, parts.abs()) }
  }

  expect worst <= 470 * percent
}

// Only one month of the stay has anyone in it at a time, so the months never meet to be compared.
test "parties that set out once a year don't always return in the same month" {
  ages = 12 * 30
  people = List.filled_by(ages + 1, age => if age % 12 == 11 { 10 } else { 0 })
  move_rates = List.filled_by(ages + 1, age => if age == ages - 1 { rate_scale } else { 0 })
  return_rates = List.filled(each(2, 4, 10), each(1, 3, 5) * percent)
  scenario = hub(region(people), [Spoke { move_rates, return_rates }], months_apart: 1)
  expect_rates_followed(scenario, ages)
}

test "routes whose rates add up to 100% leave nobody behind" {
  people = each(1, 2, 7, 1000)
  third = rate_scale / 3
  routes = [route(0, 1, 0), route(0, 2, third), route(0, 3, third), route(0, 4, third + 1)]
  var projection = start([people, 0, 0, 0, 0], routes)
  advance(edit projection, 1)
  expect actual_people(projection)[..2] == [0, 0]
  expect actual_people(projection)[2..].all(arrived => people / 3 <= arrived <= people / 3 + 1)
}

// Most of the settled, and nearly all the newcomers, end up in the last age group. Its pool of the
// settled is then in the fullest age group and the fullest month of a stay at once.
test "a crowded age group doesn't pay for the rounding of the others" {
  set_time_limit(120s)
  ages = 40
  rates = List.filled(ages, each(1, 5) * percent / 2)
  town = Region {
    ..region(List.filled(ages, 500)),
    birth_rates: List.filled(ages, percent / 2),
    death_rates: rates,
  }

  inward = Route { from: 0, to: 1, move_rates: List.filled(ages, each(1, 2) * percent / 5) }
  scenario = scenario_of([region(List.filled(ages, 500)), town], [inward], months_apart: 1)
  expect_rates_followed(scenario, 240)
}

// With 2 people a month, the first two routes sometimes take both, and the third has to catch up.
test "a route that loses the last people of a group to others makes it up later" {
  ages = 200
  spokes = [25, 25, each(49, 50)].map(rate => Spoke {
    move_rates: List.filled_by(ages + 1, age => if age == ages - 1 { rate * percent } else { 0 }),
  })

  center = region(List.filled(ages + 1, each(1, 2)))
  expect_rates_followed(hub(center, spokes, months_apart: 1), ages)
}

test "a few deaths in a wide age group don't all fall at one end of it" {
  town = Region { ..region([1200, 0]), death_rates: [percent / 20, 0] }
  regions = List.filled(50, town)
  var projection = Projection.new(scenario_of(regions, months_apart: 1200))
  advance(edit projection, 120)

  // Everyone now aged 10 to 100 was at risk all along, and 5.8% of them should have died. Lots
  // decide which, so this goes by the towns' average.
  for decade in 1..10 {
    alive = projection.state.groups.count(group => group.age / 120 == decade)
    expect 111 * regions.size <= alive <= 115 * regions.size
  }
}

// Each age group is one person, whom the first route nearly always takes before the second looks.
test "a thin route gets its share of what a busy one leaves" {
  ages = 400
  people = List.filled_by(ages, age => Int(age < 100))
  busy = Spoke { move_rates: List.filled(ages, 99 * percent), return_rates: [100 * percent] }
  thin = Spoke { move_rates: List.filled(ages, percent / 20) }
  expect_rates_followed(hub(region(people), [busy, thin], months_apart: 1), 300)
}

test "people who keep moving inside a country don't make each year slower than the last" {
  var projection = start([1_000_000, 0], [route(0, 1, 20 * percent), route(1, 0, 20 * percent)])
  advance(edit projection, 120)

  // Each region has its settled people, and newcomers of 1 to 11 months.
  expect projection.state.groups.size == 24
}

test "a month in which nearly everyone goes back isn't passed over for the later ones" {
  return_rates = List.filled_by(14, month => 90 * percent / (month + 1))
  center = region([each(5, 10, 20, 50, 100, 200)])
  spoke = Spoke { move_rates: [each(1, 2, 5, 10) * percent], return_rates }
  expect_rates_followed(hub(center, [spoke]), 600)
}

test "someone who has just come back isn't passed over for setting out again" {
  move_rates = [10, 20, 30, 40, 50].map(rate => rate * percent)
  spoke = Spoke { move_rates, return_rates: [rate_scale] }
  expect_rates_followed(hub(region([1, 0, 0, 0, 0]), [spoke], months_apart: 60), 600)
}

// Sixths can't be written exactly, so these rates add up to just under 100%.
test "the last of several equal routes gets its share of a large region" {
  rate = each(rate_scale, rate_scale - percent / 100) / 6
  var routes = List<Route>()
  for from in 0..7 {
    for step in 1..7 { routes.push(route(from, (from + step) % 7, rate)) }
  }

  regions = List.filled_by(7, at => region([1_000_000 * (at + 1)]))
  expect_rates_followed(scenario_of(regions, routes), 120)
}

test "200 routes that take half of a region between them each get their share" {
  set_time_limit(120s)
  turnover = List.filled(2, percent / 2)
  center = Region { ..region([30, 30]), birth_rates: turnover, death_rates: turnover }
  spoke = Spoke {
    move_rates: List.filled(2, 50 * percent / 200),
    return_rates: [50 * percent, 100 * percent],
  }

  expect_rates_followed(hub(center, List.filled(200, spoke), months_apart: 1), 600)
}

test "busy routes with the same rate don't all take someone at once" {
  spokes = List.filled(20, Spoke { move_rates: [3 * percent] })
  var projection = Projection.new(hub(region([50]), spokes))
  advance(edit projection, 1)
  expect 27 <= projection.year().regions[0].actual.departures <= 33
}
