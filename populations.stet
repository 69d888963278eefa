// Ages regional populations month by month through births, deaths and moves.

import ./ages { AgeGroups }
import ./groups { Group, merged }
import ./rounding
import ./scenario { Problem, Scenario }

// A rate is a number of parts in this many, so this rate applies to everyone.
export const rate_scale = rounding.rate_scale

// A scenario's people, some number of months after its start.
pub type Projection { ages: AgeGroups, region_count: Size, groups: List<Group>, months: Size = 0 }

// The people of one age group in one region.
pub data Population {
  region: Size,
  age_group: Size,
  // Those who are there.
  actual: Int = 0,
}

// Starts a projection, which keeps its own copy of what it needs from the scenario.
export fn Projection.new(scenario: Scenario) -> Projection fails Problem {
  scenario.check()

  ages = AgeGroups.new(scenario.age_groups)
  var groups = List<Group>()
  for region, given in scenario.regions {
    for age_group, people in given.people {
      for cohort in ages.spread(age_group, people) {
        groups.push(Group { region, age: cohort.age, people: cohort.people })
      }
    }
  }

  Projection { ages, region_count: scenario.regions.size, groups: merged(groups) }
}

// Makes everyone a month older.
export fn Projection.advance_month(edit self) {
  for edit group in @groups { group.age = @ages.next_age(group.age) }
  @groups = merged(replace(edit @groups, []))
  @months += 1
}

// Returns a row for each age group of each region, ordered by region and then by age.
export fn Projection.populations(self) -> List<Population> {
  width = @ages.count()
  var rows = List<Population>()
  for region in 0..@region_count {
    for age_group in 0..width { rows.push(Population { region, age_group }) }
  }

  for group in @groups {
    rows[group.region * width + @ages.group_of(group.age)].actual += group.people
  }

  rows
}
