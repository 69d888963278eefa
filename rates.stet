// Applies a scenario's rates to groups of people.
//
// Deaths and moves take two steps. A plan says how many each pool gives up this month, and then
// each group that it was made for is drawn from, once.

import ./ages { AgeGroups }
import ./flows { Flows }
import ./groups { Group }
import ./pools { Pools }
import ./scenario { Region, Route, Scenario }
import ./stays { first_year }

pub type Rates {
  pub readonly ages: AgeGroups,
  regions: List<Region>,
  routes: List<Route>,
  // These three are by region. A flow of moves is known by its route.
  births: List<Flows>,
  deaths: List<Flows>,
  moves: List<Flows>,
  // By route.
  returns: List<Flows>,
}

// The scenario has to have passed its check.
pub fn Rates.new(scenario: Scenario) -> Rates {
  ages = AgeGroups.new(scenario.age_groups)
  var routes_from = scenario.regions.map(_ => List<Size>())
  for at, route in scenario.routes { routes_from[route.from].push(at) }

  alone = Flows.new([0], ages.count())
  Rates {
    ages,
    regions: scenario.regions,
    routes: scenario.routes,
    births: scenario.regions.map(_ => alone),
    deaths: scenario.regions.map(_ => alone),
    moves: routes_from.map(routes => Flows.new(routes, ages.count())),
    returns: scenario.routes.map(_ => alone),
  }
}

// Returns each region's pools. The groups have to be in order of age within each region.
pub fn Rates.pooled(self, groups: [Group]) -> List<Pools> {
  var by_region = @regions.map(_ => Pools {})
  for group in groups {
    by_region[group.region].add(group.month_of_stay(), @ages.group_of(group.age), group.people)
  }

  by_region
}

// Returns how many are born in each region.
pub fn Rates.draw_births(edit self, take by_region: List<Pools>) -> List<Size> {
  for region, edit pools in by_region {
    @births[region].draw(edit pools, (_, pool) => @regions[region].birth_rates[pool.age_group])
  }

  by_region.map(pools => pools.given())
}

// How many die in each region's pools this month.
pub type Deaths { by_region: List<Pools> }

pub fn Rates.plan_deaths(edit self, take by_region: List<Pools>) -> Deaths {
  for region, edit pools in by_region {
    @deaths[region].draw(edit pools, (_, pool) => @regions[region].death_rates[pool.age_group])
    pools.drop_untouched()
  }

  Deaths { by_region }
}

// Returns how many of a group die.
pub fn Deaths.draw(edit self, group: Group, ages: AgeGroups) -> Size {
  claim result <= group.people

  edit pools = @by_region[group.region]
  pools.draw(group.month_of_stay(), ages.group_of(group.age), group.people)
    .sum(drawn => drawn.people)
}

// Returns whether a route has a return rate for a stay of this length.
pub fn Rates.can_return(self, route: Size, months: Size) -> Bool {
  months <= @routes[route].return_rates.size
}

// How many go back from each route's pools this month, and how many set out from each region's.
pub type Moves { by_route: List<Pools>, by_region: List<Pools> }

// Returns are drawn first, and the routes' rates apply to those who are left.
pub fn Rates.plan_moves(edit self, groups: [Group]) -> Moves {
  var by_route = @routes.map(_ => Pools {}), by_region = @regions.map(_ => Pools {})
  for group in groups {
    age_group = @ages.group_of(group.age)
    by_region[group.region].add(group.month_of_stay(), age_group, group.people)
    if group.stay is some(stay) and stay.route is some(route) {
      by_route[route].add(stay.months, age_group, group.people)
    }
  }

  for route, edit pools in by_route {
    @plan_returns(route, edit pools, edit by_region[@routes[route].to])
  }

  for region, edit pools in by_region {
    @moves[region].draw(edit pools, (route, pool) => @routes[route].move_rates[pool.age_group])
    pools.drop_untouched()
  }

  Moves { by_route, by_region }
}

// Decides how many of a route's visitors go back, and takes them out of their region's pools.
fn Rates.plan_returns(edit self, route: Size, edit visitors: Pools, edit everyone: Pools) {
  rates = @routes[route].return_rates
  @returns[route].draw(edit visitors, (_, pool) => rates[pool.month - 1])
  visitors.drop_untouched()
  for month, row in visitors.by_month {
    for pool in row {
      everyone.remove(min(month, first_year), pool.age_group, pool.given())
    }
  }
}

// The route is none for people who are going back where they came from.
pub data Move { to: Size, route: Size?, people: Size }

// Returns the parts of a group that leave its region.
pub fn Moves.draw(edit self, group: Group, rates: Rates) -> List<Move> {
  claim result.sum(move => move.people) <= group.people

  age_group = rates.ages.group_of(group.age)
  var moves = List<Move>(), remaining = group.people
  if group.stay is some(stay) and stay.route is some(route) {
    people = @by_route[route].draw(stay.months, age_group, remaining).sum(drawn => drawn.people)
    if people > 0 { moves.push(Move { to: stay.origin, route: none, people }) }
    remaining -= people
  }

  for drawn in @by_region[group.region].draw(group.month_of_stay(), age_group, remaining) {
    moves.push(Move { to: rates.routes[drawn.flow].to, route: drawn.flow, people: drawn.people })
  }

  moves
}
