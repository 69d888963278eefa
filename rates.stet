// Applies a scenario's rates to groups of people.

import ./ages { AgeGroups }
import ./groups { Group }
import ./rounding { Share }
import ./scenario { Region, Route, Scenario }

// The rates of one age group in one region. Leavers are drawn first and then shared among the
// exits, so that the routes can't each round up and together take more people than there are.
type Cell { births: Share, deaths: Share, leavers: Share, exits: List<Exit> }

// Its share is of the leavers that the earlier exits didn't take, so the last takes all the rest.
type Exit { to: Size, share: Share }

fn Cell.new(region: Region, routes: [Route], age_group: Size) -> Cell {
  total = routes.sum(route => route.move_rates[age_group])
  var exits = List<Exit>(), remaining = total
  for route in routes {
    rate = route.move_rates[age_group]
    if rate > 0 {
      exits.push(Exit { to: route.to, share: Share.new(rate, remaining) })
    }

    remaining -= rate
  }

  Cell {
    births: Share.new(region.birth_rates[age_group]),
    deaths: Share.new(region.death_rates[age_group]),
    leavers: Share.new(total),
    exits,
  }
}

pub type Rates { pub readonly ages: AgeGroups, cells: List<List<Cell>> }

// The scenario has to have passed its check.
pub fn Rates.new(scenario: Scenario) -> Rates {
  ages = AgeGroups.new(scenario.age_groups)
  var routes_from = scenario.regions.map(_ => List<Route>())
  for route in scenario.routes { routes_from[route.from].push(route) }

  var cells = List<List<Cell>>()
  for at, region in scenario.regions {
    cells.push(List.filled_by(ages.count(), group => Cell.new(region, routes_from[at], group)))
  }

  Rates { ages, cells }
}

fn Rates.cell(self, group: Group) -> edit Cell { @cells[group.region][@ages.group_of(group.age)] }

pub fn Rates.draw_births(edit self, group: Group) -> Size { @cell(group).births.draw(group.people) }

pub fn Rates.draw_deaths(edit self, group: Group) -> Size { @cell(group).deaths.draw(group.people) }

pub data Move { to: Size, people: Size }

// Returns the parts of a group that leave its region this month.
pub fn Rates.draw_moves(edit self, group: Group) -> List<Move> {
  edit cell = @cell(group)
  var moves = List<Move>(), leavers = cell.leavers.draw(group.people)
  for edit exit in cell.exits {
    if leavers == 0 { break }
    people = exit.share.draw(leavers)
    if people > 0 { moves.push(Move { to: exit.to, people }) }
    leavers -= people
  }

  moves
}
