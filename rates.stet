// Applies a scenario's rates to groups of people.
//
// Deaths and moves take two steps. A plan says how many each pool gives up this month, and then
// each group that it was made for is drawn from, once.

import ./ages { AgeGroups }
import ./flows { Flows }
import ./groups { Group }
import ./pools { Pools }
import ./rounding { rate_scale }
import ./scenario { Region, Route, Scenario }
import ./stays { first_year }

pub type Rates {
  pub readonly ages: AgeGroups,
  regions: List<Region>,
  routes: List<Route>,
  // Births and deaths have a flow for each region, and moves and returns have one for each route.
  births: Flows,
  deaths: Flows,
  moves: Flows,
  returns: Flows,
  exits: List<Exits>,
}

// The routes out of a region, and for each age group, whether their rates add up to 100%.
type Exits { routes: List<Size>, take_everyone: List<Bool> }

// The scenario has to have passed its check.
pub fn Rates.new(scenario: Scenario) -> Rates {
  ages = AgeGroups.new(scenario.age_groups)
  var routes_from = scenario.regions.map(_ => List<Size>())
  for at, route in scenario.routes { routes_from[route.from].push(at) }

  exits = routes_from.map(routes => Exits {
    routes,
    take_everyone: List.filled_by(ages.count(), age_group => {
      routes.sum(route => scenario.routes[route].move_rates[age_group]) == rate_scale
    }),
  })

  by_region = Flows.new(scenario.regions.size, ages.count())
  by_route = Flows.new(scenario.routes.size, ages.count())
  Rates {
    ages,
    regions: scenario.regions,
    routes: scenario.routes,
    births: by_region,
    deaths: by_region,
    moves: by_route,
    returns: by_route,
    exits,
  }
}

// Returns each region's pools. The groups have to be in order of age within each region.
pub fn Rates.pooled(self, groups: [Group]) -> List<Pools> {
  var by_region = @regions.map(_ => Pools {})
  for group in groups {
    by_region[group.region].add(group.month_of_stay(), @ages.group_of(group.age), group.people)
  }

  by_region
}

// Returns how many are born in each region.
pub fn Rates.draw_births(edit self, take by_region: List<Pools>) -> List<Size> {
  for region, edit pools in by_region {
    @births.draw(region, edit pools, pool => @regions[region].birth_rates[pool.age_group])
  }

  by_region.map(pools => pools.given())
}

// How many die in each region's pools this month.
pub type Deaths { by_region: List<Pools> }

pub fn Rates.plan_deaths(edit self, take by_region: List<Pools>) -> Deaths {
  for region, edit pools in by_region {
    @deaths.draw(region, edit pools, pool => @regions[region].death_rates[pool.age_group])
    pools.drop_untouched()
  }

  Deaths { by_region }
}

// Returns how many of a group die.
pub fn Deaths.draw(edit self, group: Group, ages: AgeGroups) -> Size {
  claim result <= group.people

  edit pools = @by_region[group.region]
  pools.draw(group.month_of_stay(), ages.group_of(group.age), group.people)
    .sum(drawn => drawn.people)
}

// Returns whether a route has a return rate for a stay of this length.
pub fn Rates.can_return(self, route: Size, months: Size) -> Bool {
  months <= @routes[route].return_rates.size
}

// How many go back from each route's pools this month, and how many set out from each region's.
pub type Moves { by_route: List<Pools>, by_region: List<Pools> }

// Returns are drawn first, and the routes' rates apply to those who are left.
pub fn Rates.plan_moves(edit self, groups: [Group]) -> Moves {
  var by_route = @routes.map(_ => Pools {}), by_region = @regions.map(_ => Pools {})
  for group in groups {
    age_group = @ages.group_of(group.age)
    by_region[group.region].add(group.month_of_stay(), age_group, group.people)
    if group.stay is some(stay) and stay.route is some(route) {
      by_route[route].add(stay.months, age_group, group.people)
    }
  }

  for route, edit pools in by_route {
    @plan_returns(route, edit pools, edit by_region[@routes[route].to])
  }

  for region, edit pools in by_region { @plan_setting_out(region, edit pools) }
  Moves { by_route, by_region }
}

// Decides how many of a route's visitors go back, and takes them out of their region's pools.
fn Rates.plan_returns(edit self, route: Size, edit visitors: Pools, edit everyone: Pools) {
  rates = @routes[route].return_rates
  @returns.draw(route, edit visitors, pool => rates[pool.month - 1])
  visitors.drop_untouched()
  for month, row in visitors.by_month {
    for pool in row {
      everyone.remove(min(month, first_year), pool.age_group, pool.given())
    }
  }
}

fn Rates.plan_setting_out(edit self, region: Size, edit pools: Pools) {
  exits = @exits[region]

  // Pools that have to be emptied come first, so that the others can make up for their rounding.
  for edit row in pools.by_month {
    for edit pool in row {
      age_group = pool.age_group
      if exits.take_everyone[age_group] {
        @moves.share_out(exits.routes, edit pool, route => @routes[route].move_rates[age_group])
      }
    }
  }

  for route in exits.routes {
    rates = @routes[route].move_rates
    @moves.draw(route, edit pools, pool => if exits.take_everyone[pool.age_group] {
      0
    } else {
      rates[pool.age_group]
    })
  }

  pools.drop_untouched()
}

// The route is none for people who are going back where they came from.
pub data Move { to: Size, route: Size?, people: Size }

// Returns the parts of a group that leave its region.
pub fn Moves.draw(edit self, group: Group, rates: Rates) -> List<Move> {
  claim result.sum(move => move.people) <= group.people

  age_group = rates.ages.group_of(group.age)
  var moves = List<Move>(), remaining = group.people
  if group.stay is some(stay) and stay.route is some(route) {
    people = @by_route[route].draw(stay.months, age_group, remaining).sum(drawn => drawn.people)
    if people > 0 { moves.push(Move { to: stay.origin, route: none, people }) }
    remaining -= people
  }

  for drawn in @by_region[group.region].draw(group.month_of_stay(), age_group, remaining) {
    moves.push(Move { to: rates.routes[drawn.flow].to, route: drawn.flow, people: drawn.people })
  }

  moves
}
