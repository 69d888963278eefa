// Revises small scenarios through the public functions.

import ./books { Account }
import ./populations { Newcomers, Population, Projection, Year, rate_scale }
import ./scenario { Country, Region, Route, Scenario }

const percent = rate_scale / 100
const alda = 0
const borea = 1

fn region(country: Int, people: Int = 0) -> Region {
  Region { country, people: [people], birth_rates: [0], death_rates: [0] }
}

// Alda has 1,000 people and Borea has nobody. Route 0 goes from Alda to Borea.
fn two_countries(thresholds: [Int] = [12, 3], return_rates: [Int] = []) -> Scenario {
  Scenario {
    age_groups: [0],
    countries: thresholds.map(threshold => Country { threshold }),
    regions: [region(alda, 1000), region(borea)],
    routes: [Route { from: alda, to: borea, move_rates: [0], return_rates }],
  }
}

fn birth_rates(region: Int, rates: [Int]) -> Revision {
  Revision { birth_rates: [RegionRates { region, rates }] }
}

fn death_rates(region: Int, rates: [Int]) -> Revision {
  Revision { death_rates: [RegionRates { region, rates }] }
}

data Tables { populations: List<Population>, newcomers: List<Newcomers>, year: Year }

fn Projection.tables(self) -> Tables {
  Tables { populations: @populations(), newcomers: @newcomers(), year: @year() }
}

fn Projection.run_to(edit self, month: Int) {
  expect @state.months <= month
  while @state.months < month { @advance_month() }
}

// Runs the months before `month`, and then makes a revision, which mustn't change any table.
fn Projection.revise_before(edit self, month: Int, revision: Revision) {
  @run_to(month - 1)
  before = @tables()
  @revise(revision)
  expect @tables() == before
}

fn Projection.actual(self, region: Size) -> Account { @year().regions[region].actual }

// Returns why a revision is refused, or none if it's taken.
fn Projection.refusal(edit self, revision: Revision) -> Text? {
  @revise(revision) catch problem { return problem.message() }
  none
}

test "birth and death rates hold from the next month, until they're revised again" {
  var projection = Projection.new(two_countries())
  projection.revise_before(2, birth_rates(alda, [10 * percent]))
  projection.run_to(3)
  expect projection.actual(alda) == Account { opening: 1000, births: 210, closing: 1210 }

  projection.revise_before(4, death_rates(alda, [10 * percent]))
  projection.revise_before(5, birth_rates(alda, [0]))
  projection.run_to(5)
  expect projection.actual(alda)
    == Account { opening: 1000, births: 331, deaths: 242, closing: 1089 }
}

test "a revision doesn't lose the part of a person that rounding has carried over" {
  var projection = Projection.new(two_countries())
  for month in 1..=12 {
    projection.revise_before(month, death_rates(alda, [month % 2 * percent / 30]))
  }

  projection.run_to(12)
  expect projection.actual(alda).deaths == 2
}

test "a rate of 0 takes nobody and 100% everyone, whatever has been carried over" {
  var projection = Projection.new(two_countries())
  projection.revise_before(1, death_rates(alda, [each(4, 6, 14, 16) * percent / 100]))
  projection.revise_before(2, death_rates(alda, [0]))
  alive = projection.actual(alda).closing
  projection.revise_before(30, death_rates(alda, [100 * percent]))
  expect projection.actual(alda).closing == alive
  projection.run_to(30)
  expect projection.actual(alda).closing == 0
}

test "a region's rates are refused if it doesn't exist, or a scenario couldn't have them" {
  var projection = Projection.new(two_countries())
  good = RegionRates { region: alda, rates: [50 * percent] }
  (bad, message) = each(
    (RegionRates { region: 2, rates: [0] }, "the scenario has no region 2"),
    (RegionRates { region: -1, rates: [0] }, "the scenario has no region -1"),
    (RegionRates { region: 1, rates: [0, 0] }, "region 1 needs one value for each age group"),
    (RegionRates { region: 1, rates: [] }, "region 1 needs one value for each age group"),
    (RegionRates { region: 1, rates: [-1] }, "region 1 has a rate outside 0 to 1000000000"),
    (
      RegionRates { region: 1, rates: [rate_scale + 1] },
      "region 1 has a rate outside 0 to 1000000000",
    ),
    (good, "region 0 has its birth or death rates given twice"),
  )

  revision = each(
    Revision { birth_rates: [good, bad], death_rates: [good] },
    Revision { birth_rates: [good], death_rates: [good, bad] },
  )

  expect projection.refusal(revision) == message
  projection.run_to(1)
  expect projection.actual(alda) == Account { opening: 1000, closing: 1000 }
}

test "an empty revision is taken" {
  var projection = Projection.new(two_countries())
  expect projection.refusal(Revision {}) is none
}
