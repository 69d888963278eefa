// Applies a scenario's rates to groups of people.
//
// Deaths and moves take two steps. A plan says how many each pool gives up this month, and then
// each group that it was made for is drawn from, once.

import ./ages { AgeGroups }
import ./flows { Flows }
import ./groups { Group }
import ./pools { Plan, Pools }
import ./scenario { Route, Scenario }
import ./stays { first_year }

pub type Rates {
  pub readonly ages: AgeGroups,
  routes: List<Route>,
  // These are by region. The flows of moves are in the order of `routes_from`.
  routes_from: List<List<Size>>,
  routes_into: List<List<Size>>,
  births: List<Flows>,
  deaths: List<Flows>,
  moves: List<Flows>,
  // By route.
  returns: List<Flows>,
}
  claim every region, leaving in @routes_from {
    every at in leaving { @routes.get(at) is some(route) and route.to != region }
  }

// The scenario has to have passed its check.
pub fn Rates.new(scenario: Scenario) -> Rates {
  proved require every route in scenario.routes { route.from != route.to }

  ages = AgeGroups.new(scenario.age_groups)
  var routes_from = scenario.regions.map(_ => List<Size>()), routes_into = routes_from
  for at, route in scenario.routes {
    routes_from[route.from].push(at)
    routes_into[route.to].push(at)
  }

  count = ages.count()
  Rates {
    ages,
    routes: scenario.routes,
    routes_from,
    routes_into,
    births: scenario.regions.map(region => Flows.new([region.birth_rates], :age_group, count)),
    deaths: scenario.regions.map(region => Flows.new([region.death_rates], :age_group, count)),
    moves: routes_from.map(
      routes => Flows.new(routes.map(at => scenario.routes[at].move_rates), :age_group, count)
    ),
    returns: scenario.routes.map(route => Flows.new([route.return_rates], :month_of_stay, count)),
  }
}

fn Rates.empty_by_region(self) -> List<Pools> { List.filled(@routes_from.size, Pools.new()) }

// Returns each region's pools. Here and below, the groups have to be in order of region and age.
pub fn Rates.pooled(self, groups: [Group]) -> List<Pools> {
  var by_region = @empty_by_region()
  for group in groups {
    by_region[group.region].add(group.month_of_stay(), @ages.group_of(group.age), group.people)
  }

  by_region
}

// Returns how many are born in each region.
pub fn Rates.draw_births(edit self, take by_region: List<Pools>) -> List<Size> {
  for region, edit pools in by_region { @births[region].draw(edit pools) }

  by_region.map(pools => pools.portions.sum(portion => portion.share.parts))
}

// How many die in each region's pools this month.
pub type Deaths { by_region: List<Plan> }

pub fn Rates.plan_deaths(edit self, take by_region: List<Pools>) -> Deaths {
  for region, edit pools in by_region { @deaths[region].draw(edit pools) }

  Deaths { by_region: by_region.map(pools => pools.plan()) }
}

// Returns how many of a group die.
pub fn Deaths.draw(edit self, group: Group, ages: AgeGroups) -> Size {
  claim result <= group.people

  edit plan = @by_region[group.region]
  plan.draw(group.month_of_stay(), ages.group_of(group.age), group.people)
    .sum(drawn => drawn.people)
}

// Returns whether a route has a return rate for a stay of this length.
pub fn Rates.can_return(self, route: Size, months: Size) -> Bool {
  months <= @routes[route].return_rates.size
}

// How many go back from each route's pools this month, and how many set out from each region's.
pub type Moves { by_route: List<Plan>, by_region: List<Plan> }

// Returns are drawn first, and the routes' rates apply to those who are left. It goes a region at a
// time, since the pools of all the routes at once would take much memory.
pub fn Rates.plan_moves(edit self, groups: [Group]) -> Moves {
  var moves = Moves {
    by_route: @routes.map(_ => Pools.new().plan()),
    by_region: @empty_by_region().map(pools => pools.plan()),
  }

  // By origin.
  var visitors = @empty_by_region()
  for neighbors in groups.chunks_by(group => group.region) {
    var everyone = Pools.new()
    for group in neighbors {
      age_group = @ages.group_of(group.age)
      everyone.add(group.month_of_stay(), age_group, group.people)
      if group.stay is some(stay) and stay.route is not none {
        visitors[stay.origin].add(stay.months, age_group, group.people)
      }
    }

    region = neighbors[0].region
    for route in copy @routes_into[region] {
      edit pools = visitors[@routes[route].from]
      moves.by_route[route] = @plan_returns(route, edit pools, edit everyone)
      pools.clear()
    }

    @moves[region].draw(edit everyone)
    moves.by_region[region] = everyone.plan()
  }

  moves
}

// Decides how many of a route's visitors go back, and takes them out of their region's pools.
fn Rates.plan_returns(edit self, route: Size, edit visitors: Pools, edit everyone: Pools) -> Plan {
  @returns[route].draw(edit visitors)
  for gone in visitors.portions {
    everyone.remove(min(gone.month, first_year), gone.age_group, gone.share.parts)
  }

  visitors.plan()
}

// The route is none for people who are going back where they came from.
pub data Move { to: Size, route: Size?, people: Size }

// Returns the parts of a group that leave its region.
pub fn Moves.draw(edit self, group: Group, rates: Rates) -> List<Move> {
  claim result.sum(move => move.people) <= group.people
  claim every move in result {
    if move.route is none { group.stay?.origin == move.to } else { move.to != group.region }
  }

  age_group = rates.ages.group_of(group.age)
  var moves = List<Move>(), remaining = group.people
  if group.stay is some(stay) and stay.route is some(route) {
    people = @by_route[route].draw(stay.months, age_group, remaining).sum(drawn => drawn.people)
    if people > 0 { moves.push(Move { to: stay.origin, route: none, people }) }
    remaining -= people
  }

  for drawn in @by_region[group.region].draw(group.month_of_stay(), age_group, remaining) {
    route = rates.routes_from[group.region][drawn.flow]
    moves.push(Move { to: rates.routes[route].to, route, people: drawn.people })
  }

  moves
}
