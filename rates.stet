// Applies a scenario's rates to groups of people.

import ./ages { AgeGroups }
import ./flows { Flows }
import ./groups { Group }
import ./pools { Pools }
import ./rounding { Share }
import ./scenario { Region, Route, Scenario }

// The rates of one age group in one region. Leavers are drawn first and then shared among the
// exits, so that the routes can't each round up and together take more people than there are.
type Cell { leavers: Share, exits: List<Exit> }

// Its share is of the leavers that the earlier exits didn't take, so the last takes all the rest.
type Exit { route: Size, to: Size, share: Share }

// `leading_out` has the positions in `routes` of those that start in the region.
fn Cell.new(age_group: Size, routes: [Route], leading_out: [Size]) -> Cell {
  total = leading_out.sum(route => routes[route].move_rates[age_group])
  var exits = List<Exit>(), remaining = total
  for route in leading_out {
    rate = routes[route].move_rates[age_group]
    if rate > 0 {
      exits.push(Exit { route, to: routes[route].to, share: Share.new(rate, remaining) })
    }

    remaining -= rate
  }

  Cell { leavers: Share.new(total), exits }
}

pub type Rates {
  pub readonly ages: AgeGroups,
  regions: List<Region>,
  births: Flows,
  deaths: Flows,
  // By region, and then by age group.
  cells: List<List<Cell>>,
  // The same rates, with remainders of their own, for people in the first year of a stay. Their
  // groups are tiny, and a remainder that came through large ones would hit them too often or too
  // seldom for years on end.
  newcomer_cells: List<List<Cell>>,
  // By route, and then by month of the stay.
  returns: List<List<Share>>,
}

// The scenario has to have passed its check.
pub fn Rates.new(scenario: Scenario) -> Rates {
  ages = AgeGroups.new(scenario.age_groups)
  var routes_from = scenario.regions.map(_ => List<Size>())
  for at, route in scenario.routes { routes_from[route.from].push(at) }

  var cells = List<List<Cell>>()
  for at in 0..scenario.regions.size {
    cells.push(List.filled_by(ages.count(), age_group => {
      Cell.new(age_group, scenario.routes, routes_from[at])
    }))
  }

  returns = scenario.routes.map(route => route.return_rates.map(rate => Share.new(rate)))
  by_region = Flows.new(scenario.regions.size, ages.count())
  Rates {
    ages,
    regions: scenario.regions,
    births: by_region,
    deaths: by_region,
    cells,
    newcomer_cells: cells,
    returns,
  }
}

fn Rates.cell(self, group: Group) -> edit Cell {
  age_group = @ages.group_of(group.age)
  if group.stay is some(stay) and stay.is_in_first_year() {
    @newcomer_cells[group.region][age_group]
  } else {
    @cells[group.region][age_group]
  }
}

// Returns each region's pools. The groups have to be in order of age within each region.
pub fn Rates.pooled(self, groups: [Group]) -> List<Pools> {
  var by_region = @regions.map(_ => Pools {})
  for group in groups {
    by_region[group.region].add(group.month_of_stay(), @ages.group_of(group.age), group.people)
  }

  by_region
}

// Returns how many are born in each region.
pub fn Rates.draw_births(edit self, take by_region: List<Pools>) -> List<Size> {
  for region, edit pools in by_region {
    @births.draw(region, edit pools, pool => @regions[region].birth_rates[pool.age_group])
  }

  by_region.map(pools => pools.given())
}

// How many die in each region's pools this month.
pub type Deaths { by_region: List<Pools> }

pub fn Rates.plan_deaths(edit self, take by_region: List<Pools>) -> Deaths {
  for region, edit pools in by_region {
    @deaths.draw(region, edit pools, pool => @regions[region].death_rates[pool.age_group])
    pools.drop_untouched()
  }

  Deaths { by_region }
}

// Returns how many of a group die. Call it once for each group that was pooled.
pub fn Deaths.draw(edit self, group: Group, ages: AgeGroups) -> Size {
  claim result <= group.people

  edit pools = @by_region[group.region]
  pools.draw(group.month_of_stay(), ages.group_of(group.age), group.people)
    .sum(drawn => drawn.people)
}

// Returns whether a route has a return rate for a stay of this length.
pub fn Rates.can_return(self, route: Size, months: Size) -> Bool { months <= @returns[route].size }

// The route is none for people who are going back where they came from.
pub data Move { to: Size, route: Size?, people: Size }

// Returns the parts of a group that leave its region this month. Returns are drawn first, and the
// routes' rates apply to those who are left.
pub fn Rates.draw_moves(edit self, group: Group) -> List<Move> {
  claim result.sum(move => move.people) <= group.people

  var moves = List<Move>(), remaining = group.people
  if group.stay is some(stay) and stay.route is some(route) {
    people = @returns[route][stay.months - 1].draw(remaining)
    if people > 0 { moves.push(Move { to: stay.origin, route: none, people }) }
    remaining -= people
  }

  edit cell = @cell(group)
  var leavers = cell.leavers.draw(remaining)
  for edit exit in cell.exits {
    invariant moves.sum(move => move.people) + leavers <= group.people

    if leavers == 0 { break }
    people = exit.share.draw(leavers)
    if people > 0 { moves.push(Move { to: exit.to, route: exit.route, people }) }
    leavers -= people
  }

  moves
}
