// Revises small scenarios through the public functions.

import ./books { Account }
import ./builders { Spoke, hub, percent, region, route, scenario_of }
import ./gaps { Gap, Tally }
import ./populations { Newcomers, Population, Projection, Year }
import ./scenario { Country, Region, Route, Scenario }

const alda = 0
const borea = 1

// Alda has 1,000 people and Borea has nobody. Route 0 goes from Alda to Borea.
fn two_countries(thresholds: [Int] = [12, 3], returns: [Int] = []) -> Scenario {
  scenario_of([region([1000]), region([0])], [route(alda, borea, 0, returns)], thresholds)
}

fn birth_rates(region: Int, rates: [Int]) -> Revision {
  Revision { birth_rates: [RegionRates { region, rates }] }
}

fn death_rates(region: Int, rates: [Int]) -> Revision {
  Revision { death_rates: [RegionRates { region, rates }] }
}

fn move_rates(route: Int, rates: [Int]) -> Revision {
  Revision { move_rates: [RouteRates { route, rates }] }
}

fn return_rates(route: Int, rates: [Int]) -> Revision {
  Revision { return_rates: [RouteRates { route, rates }] }
}

fn threshold(country: Int, months: Int) -> Revision {
  Revision { thresholds: [CountryThreshold { country, threshold: months }] }
}

data Tables { populations: List<Population>, newcomers: List<Newcomers>, year: Year }

fn Projection.tables(self) -> Tables {
  Tables { populations: @populations(), newcomers: @newcomers(), year: @year() }
}

fn Projection.run_to(edit self, month: Int) {
  expect @state.months <= month
  while @state.months < month { @advance_month() }
}

// Runs the months before `month`, and then makes a revision, which mustn't change any table.
fn Projection.revise_before(edit self, month: Int, revision: Revision) {
  @run_to(month - 1)
  before = @tables()
  @revise(revision)
  expect @tables() == before
}

// Has everyone take route 0 in one month, and nobody after it.
fn Projection.move_all_in(edit self, month: Int) {
  @revise_before(month, move_rates(0, [100 * percent]))
  @revise_before(month + 1, move_rates(0, [0]))
}

fn Projection.whereabouts(self) -> List<Int> { @year().regions.map(each => each.actual.closing) }

fn Projection.recorded(self, region: Size) -> Account { @year().regions[region].recorded }

fn Projection.actual(self, region: Size) -> Account { @year().regions[region].actual }

// Runs on to the end of `last`, and returns each month that adds to a region's recorded figure,
// with how many it adds.
fn Projection.by_month(
  edit self,
  region: Size,
  last: Int,
  figure: fn(Account) -> Int,
) -> List<(Int, Int)> {
  var added = List<(Int, Int)>()
  for month in @state.months + 1..=last {
    before = if month % 12 == 1 { 0 } else { figure(@recorded(region)) }
    @advance_month()
    people = figure(@recorded(region)) - before
    if people != 0 { added.push((month, people)) }
  }

  added
}

fn Projection.arrivals_by_month(edit self, region: Size, last: Int) -> List<(Int, Int)> {
  @by_month(region, last, account => account.arrivals)
}

fn Projection.departures_by_month(edit self, region: Size, last: Int) -> List<(Int, Int)> {
  @by_month(region, last, account => account.departures)
}

// Returns why a revision is refused, or none if it's taken.
fn Projection.refusal(edit self, revision: Revision) -> Text? {
  @revise(revision) catch problem { return problem.message() }
  none
}

test "birth and death rates hold from the next month, until they're revised again" {
  var projection = Projection.new(two_countries())
  projection.revise_before(2, birth_rates(alda, [10 * percent]))
  projection.run_to(3)
  expect projection.actual(alda) == Account { opening: 1000, births: 210, closing: 1210 }

  projection.revise_before(4, death_rates(alda, [10 * percent]))
  projection.revise_before(5, birth_rates(alda, [0]))
  projection.run_to(5)
  expect projection.actual(alda)
    == Account { opening: 1000, births: 331, deaths: 242, closing: 1089 }
}

test "a revision doesn't lose the part of a person that rounding has carried over" {
  var projection = Projection.new(two_countries())
  for month in 1..=12 {
    projection.revise_before(month, death_rates(alda, [month % 2 * percent / 30]))
  }

  projection.run_to(12)
  expect projection.actual(alda).deaths == 2
}

test "a rate of 0 takes nobody and 100% everyone, whatever has been carried over" {
  var projection = Projection.new(two_countries())
  projection.revise_before(1, death_rates(alda, [each(4, 6, 14, 16) * percent / 100]))
  projection.revise_before(2, death_rates(alda, [0]))
  alive = projection.actual(alda).closing
  projection.revise_before(30, death_rates(alda, [100 * percent]))
  expect projection.actual(alda).closing == alive
  projection.run_to(30)
  expect projection.actual(alda).closing == 0
}

test "a region's rates are refused if it doesn't exist, or a scenario couldn't have them" {
  var projection = Projection.new(two_countries())
  good = RegionRates { region: alda, rates: [50 * percent] }
  (bad, message) = each(
    (RegionRates { region: 2, rates: [0] }, "the scenario has no region 2"),
    (RegionRates { region: -1, rates: [0] }, "the scenario has no region -1"),
    (RegionRates { region: 1, rates: [0, 0] }, "region 1 needs one value for each age group"),
    (RegionRates { region: 1, rates: [] }, "region 1 needs one value for each age group"),
    (RegionRates { region: 1, rates: [-1] }, "region 1 has a rate outside 0 to 1000000000"),
    (
      RegionRates { region: 1, rates: [rate_scale + 1] },
      "region 1 has a rate outside 0 to 1000000000",
    ),
    (good, "region 0 has its birth or death rates given twice"),
  )

  revision = each(
    Revision { birth_rates: [good, bad], death_rates: [good] },
    Revision { birth_rates: [good], death_rates: [good, bad] },
  )

  expect projection.refusal(revision) == message
  projection.run_to(1)
  expect projection.actual(alda) == Account { opening: 1000, closing: 1000 }
}

test "an empty revision is taken" {
  var projection = Projection.new(two_countries())
  expect projection.refusal(Revision {}) is none
}

test "a thin route that's only open in odd months has its moves every year" {
  closed = Spoke { move_rates: List.filled(101, 0) }
  var projection = Projection.new(hub(region(List.filled(101, 5000)), [closed], [12, 3]))
  for month in 1..=120 {
    projection.revise_before(month, move_rates(0, List.filled(101, month % 2 * 8000)))
    before = projection.whereabouts()
    projection.advance_month()
    if month % 2 == 0 { expect projection.whereabouts() == before }
    if month % 12 == 0 { expect 22 <= projection.actual(borea).arrivals <= 27 }
  }
}

test "new return rates apply to those who are already away" {
  var projection = Projection.new(two_countries(returns: List.filled(12, 0)))
  projection.move_all_in(5)
  for month in 5..=12 {
    if month == 10 {
      projection.revise_before(10, return_rates(0, List.filled(12, rate_scale)))
    }

    projection.run_to(month)
    expect projection.whereabouts() == if month <= 9 { [0, 1000] } else { [1000, 0] }
    expect projection.recorded(borea).arrivals == Int(month >= 7) * 1000
    expect projection.recorded(borea).departures == Int(month >= 12) * 1000
    expect projection.recorded(alda) == Account { opening: 1000, closing: 1000 }
  }

  arrivals = Tally { counted: 1000, returned_early: 1000 }
  expect projection.year().gaps[0] == Gap { from: alda, to: borea, moves: 1000, arrivals }
}

test "a longer list of return rates only brings back those who weren't past the old one" {
  var projection = Projection.new(two_countries(each([12, 3], [60, 60]), [0, 0]))
  projection.move_all_in(1)
  revised = each(3, 4)
  projection.revise_before(revised, return_rates(0, [0, 0, 0, 100 * percent]))
  for month in 4..=72 {
    projection.run_to(month)
    expect projection.whereabouts()
      == if revised == 3 and month >= 5 { [1000, 0] } else { [0, 1000] }
  }
}

test "a shorter list only ends people's returns once a month has run under it" {
  rates = [0, 0, 0, 0, 100 * percent]
  var projection = Projection.new(two_countries(returns: rates))
  projection.move_all_in(1)
  projection.revise_before(4, return_rates(0, List.filled(each(0..=3), 0)))
  restored = each(4, 5)
  projection.revise_before(restored, return_rates(0, rates))
  projection.run_to(12)
  expect projection.whereabouts() == if restored == 4 { [1000, 0] } else { [0, 1000] }
}

// Alda has routes to Borea at 60% and to a third country at 40%.
fn three_countries() -> Scenario {
  var scenario = two_countries([12, 3, 6])
  scenario.regions.push(region([0], country: 2))
  scenario.routes[0].move_rates = [60 * percent]
  scenario.routes.push(route(alda, 2, 40 * percent))
  scenario
}

test "a revision whose routes take over 100% is refused whole" {
  var projection = Projection.new(three_countries())
  revision = Revision {
    ..move_rates(1, [60 * percent]),
    death_rates: [RegionRates { region: alda, rates: [50 * percent] }],
  }

  expect projection.refusal(revision) == "the routes from region 0 take over 100% of an age group"
  projection.run_to(1)
  expect projection.actual(alda).deaths == 0 and projection.whereabouts() == [0, 600, 400]
}

test "a route may take the room that another gives up later in the same revision" {
  var projection = Projection.new(three_countries())
  projection.revise(Revision {
    move_rates: [
      RouteRates { route: 1, rates: [60 * percent] },
      RouteRates { route: 0, rates: [40 * percent] },
    ],
  })

  // The next revision is judged by the new rates.
  expect projection.revise(move_rates(0, [40 * percent + 1])) fails :too_many_leaving(0)
  projection.run_to(1)
  expect projection.whereabouts() == [0, 400, 600]
}

test "a route's rates are refused if it doesn't exist, or a scenario couldn't have them" {
  var projection = Projection.new(three_countries())
  good = RouteRates { route: 0, rates: [50 * percent] }
  (bad, message) = each(
    (RouteRates { route: 2, rates: [0] }, "the scenario has no route 2"),
    (RouteRates { route: -1, rates: [0] }, "the scenario has no route -1"),
    (RouteRates { route: 1, rates: [-1] }, "route 1 has a rate outside 0 to 1000000000"),
    (
      RouteRates { route: 1, rates: [rate_scale + 1] },
      "route 1 has a rate outside 0 to 1000000000",
    ),
    (good, "route 0 has its move or return rates given twice"),
  )

  revision = each(
    Revision { move_rates: [good, bad], return_rates: [good] },
    Revision { move_rates: [good], return_rates: [good, bad] },
  )

  expect projection.refusal(revision) == message
  expect projection.revise(move_rates(1, List.filled(each(0, 2), 0))) fails :wrong_route_size(1)
  projection.run_to(2)
  expect projection.whereabouts() == [0, 600, 400]
}

test "after a lowering, those who are still there are counted as the next month ends" {
  var projection = Projection.new(two_countries(returns: [0, 0, 0, 0, 40 * percent]))
  projection.move_all_in(8)
  expect projection.arrivals_by_month(borea, 12) == [(10, 1000)]

  projection.revise_before(13, threshold(alda, 3))
  expect projection.recorded(alda).departures == 0
  expect projection.year().gaps[0].arrivals.waiting_at_closing == 1000

  projection.run_to(13)
  expect projection.whereabouts() == [400, 600]
  expect projection.recorded(alda) == Account { opening: 1000, departures: 600, closing: 400 }
  expect projection.departures_by_month(borea, 24) == [(15, 400)]
  expect projection.year().gaps[0] == Gap {
    from: alda,
    to: borea,
    matched: 600,
    departures: Tally { counted: 600 },
    arrivals: Tally { waiting_at_opening: 1000, returned_early: 400 },
  }
}

test "after a raising, those already counted stay counted, and the rest wait" {
  var projection = Projection.new(two_countries([3, 3]))
  projection.revise_before(1, move_rates(0, [50 * percent]))
  projection.revise_before(2, move_rates(0, [0]))
  projection.revise_before(3, move_rates(0, [100 * percent]))
  projection.run_to(3)
  expect projection.recorded(alda).departures == 500 and projection.recorded(borea).arrivals == 500

  projection.revise_before(4, threshold(borea, 12))
  var later = copy projection
  expect later.arrivals_by_month(borea, 36) == [(14, 500)]
  expect projection.departures_by_month(alda, 12) == [(5, 500)]
  expect projection.recorded(alda).closing == 0 and projection.recorded(borea).closing == 500

  departures = Tally { counted: 1000, waiting_at_closing: 500 }
  arrivals = Tally { counted: 500 }
  expect projection.year().gaps
    == [Gap { from: alda, to: borea, moves: 1000, matched: 500, departures, arrivals }]
}

test "a lowered threshold counts the months in a country's other regions" {
  var scenario = two_countries([12, 12])
  scenario.regions.push(region([0], borea))
  scenario.routes.push(route(1, 2, 0))
  var projection = Projection.new(scenario)
  projection.move_all_in(1)
  projection.revise_before(5, move_rates(1, [100 * percent]))
  projection.revise_before(7, threshold(borea, 6))
  expect projection.year().regions.all(each => each.recorded.arrivals == 0)

  var first = copy projection, second = copy projection
  expect first.arrivals_by_month(1, 36).is_empty()
  expect second.arrivals_by_month(2, 36) == [(7, 1000)]
  expect projection.departures_by_month(alda, 36) == [(12, 1000)]
}

test "two countries that come to share a threshold each keep what they've recorded" {
  var projection = Projection.new(two_countries())
  projection.move_all_in(10)
  projection.revise_before(13, threshold(borea, 12))
  projection.run_to(20)
  expect projection.recorded(alda) == Account { opening: 1000, closing: 1000 }
  expect projection.recorded(borea) == Account { opening: 1000, closing: 1000 }
  expect projection.departures_by_month(alda, 24) == [(21, 1000)]
  expect projection.recorded(borea).arrivals == 0 and projection.year().gaps[0].matched == 1000
}

test "each country can be waited for in the same year" {
  var projection = Projection.new(two_countries())
  projection.revise_before(3, move_rates(0, [30 * percent]))
  projection.revise_before(4, move_rates(0, [0]))
  projection.revise_before(6, threshold(borea, 24))
  projection.move_all_in(6)
  projection.revise_before(8, threshold(alda, 2))
  projection.run_to(12)
  expect projection.year().gaps[0] == Gap {
    from: alda,
    to: borea,
    moves: 1000,
    matched: 300,
    departures: Tally { counted: 1000, waiting_at_closing: 700 },
    arrivals: Tally { counted: 300 },
  }
}

test "a raising keeps newcomers on the list, and brings none back to it" {
  var projection = Projection.new(two_countries())
  projection.move_all_in(1)
  revised = each(12, 13)
  projection.revise_before(revised, threshold(each(alda, borea), 24))
  projection.run_to(23)
  expect projection.newcomers().size == Int(revised == 12)
  projection.run_to(24)
  expect projection.newcomers().is_empty()
}

test "a threshold is refused if its country doesn't exist, or a scenario couldn't have it" {
  var projection = Projection.new(three_countries())
  (country, months, message) = each(
    (3, 6, "the scenario has no country 3"),
    (-1, 6, "the scenario has no country -1"),
    (1, -1, "country 1 has a threshold outside 0 to 2^56 months"),
    (1, Int.max_value(), "country 1 has a threshold outside 0 to 2^56 months"),
    (0, 1, "country 0 has its threshold given twice"),
  )

  var revision = Revision { ..move_rates(0, [0]), thresholds: threshold(alda, 1).thresholds }
  revision.thresholds.push(CountryThreshold { country, threshold: months })
  expect projection.refusal(revision) == message
  projection.run_to(1)
  expect projection.whereabouts() == [0, 600, 400] and projection.recorded(alda).departures == 0
}

test "thresholds that are tried and put back leave no lasting cost" {
  var scenario = two_countries(List.filled(10, 6))
  scenario.regions = List.filled_by(10, country => region([1000], country))
  scenario.routes = List.filled_by(10, from => {
    Route { from, to: (from + 1) % 10, move_rates: [2 * percent], return_rates: [0, 0, 0, percent] }
  })

  var projection = Projection.new(scenario), plain = Projection.new(scenario)
  for month in 1..=100 by 2 {
    projection.revise_before(month, threshold(month / 2 % 10, month % 17))
    projection.revise_before(month + 1, threshold(month / 2 % 10, 6))
    expect projection.state.rules.thresholds.size <= 10
  }

  projection.run_to(150)
  plain.run_to(150)
  expect projection.state.rules.thresholds == [6]
  expect projection.state.groups.size == plain.state.groups.size
}

test "countries with the same totals don't share their records while they disagree about someone" {
  var scenario = two_countries([3, 12])
  scenario.regions[borea].people = [1000]
  scenario.routes.push(route(borea, alda, 0))
  var projection = Projection.new(scenario)
  for month, rate in Map.of_pairs([(8, rate_scale), (9, 0)]) {
    projection.revise_before(month, move_rates(0, [rate]))
    projection.revise_before(month, move_rates(1, [rate]))
  }

  projection.revise_before(12, threshold(alda, 12))
  expect projection.arrivals_by_month(borea, 24) == [(19, 1000)]
  expect projection.recorded(alda) == Account { opening: 1000, closing: 1000 }
}
