// Applies a scenario's rates to groups of people.

import ./ages { AgeGroups }
import ./groups { Group }
import ./rounding { Share }
import ./scenario { Scenario }

// The rates of one age group in one region.
type Cell { births: Share, deaths: Share }

pub type Rates { pub readonly ages: AgeGroups, cells: List<List<Cell>> }

// The scenario has to have passed its check.
pub fn Rates.new(scenario: Scenario) -> Rates {
  ages = AgeGroups.new(scenario.age_groups)
  cells = scenario.regions.map(region => {
    List.filled_by(ages.count(), age_group => Cell {
      births: Share.new(region.birth_rates[age_group]),
      deaths: Share.new(region.death_rates[age_group]),
    })
  })

  Rates { ages, cells }
}

fn Rates.cell(self, group: Group) -> edit Cell { @cells[group.region][@ages.group_of(group.age)] }

pub fn Rates.draw_births(edit self, group: Group) -> Size { @cell(group).births.draw(group.people) }

pub fn Rates.draw_deaths(edit self, group: Group) -> Size { @cell(group).deaths.draw(group.people) }
