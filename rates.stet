// Applies a scenario's rates to groups of people.
//
// Deaths and moves take two steps. A plan says how many each pool gives up this month, and then
// each group that it was made for is drawn from, once.

import ./ages { AgeGroups }
import ./flows { Flows }
import ./fractions { Rate, rate_scale }
import ./groups { Group }
import ./pools { Plan, Pools, are_for_first_flow }
import ./revisions { RegionRates, Revision, has_each_region_once }
import ./scenario { Scenario }
import ./stays { Stay, first_year }

// The regions that a route joins. Its rates are kept by its flows.
pub data Ends { from: Int, to: Int }

pub type Rates {
  pub readonly ages: AgeGroups,
  pub readonly routes: List<Ends>,
  // These are by region. The flows of moves are in the order of `routes_from`.
  routes_from: List<List<Size>>,
  routes_into: List<List<Size>>,
  pub readonly births: List<Flows>,
  pub readonly deaths: List<Flows>,
  moves: List<Flows>,
  // By route.
  returns: List<Flows>,
}
  claim every region, leaving in @routes_from {
    every at in leaving { @routes.get(at) is some(route) and route.to != region }
  }
  claim every flows in @births { flows.is_one_flow(:age_group) }
  claim every flows in @deaths { flows.is_one_flow(:age_group) }
  claim every flows in @returns { flows.is_one_flow(:month_of_stay) }
  claim @births.size == @deaths.size == @routes_from.size

// Returns what rates by age group ask of a region's people, in parts of a person.
pub spec fn due(groups: [Group], region: Int, rates: [Rate], ages: AgeGroups) -> Int {
  groups.sum(group => {
    if group.region == region {
      group.people * (rates.get(ages.group(group.age)) else 0)
    } else {
      0
    }
  })
}

// Says that what a region's births or deaths were due in a month was taken, or is now owed, and
// that what's owed is within 3 people of nothing, and of what was owed as the year began.
pub spec fn is_paid_or_owed(
  now: Flows,
  was: Flows,
  taken: Int,
  groups: [Group],
  region: Int,
  ages: AgeGroups,
) -> Bool {
  now.rates(0) == was.rates(0)
    and now.owed(0) + taken * rate_scale == was.owed(0) + due(groups, region, was.rates(0), ages)
    and -3 * rate_scale <= now.owed(0) <= 3 * rate_scale
    and -3 * rate_scale <= now.owed(0) - now.opening(0) <= 3 * rate_scale
}

// Returns how many people belong in one of a region's pools.
pub spec fn in_pool(
  groups: [Group],
  region: Int,
  month: Int,
  age_group: Int,
  ages: AgeGroups,
) -> Int {
  groups.sum(group => {
    belongs = group.region == region
      and group.month_of_stay() == month
      and ages.group(group.age) == age_group
    if belongs { group.people } else { 0 }
  })
}

pub spec fn are_pooled(groups: [Group], by_region: [Pools], ages: AgeGroups) -> Bool {
  every region, pools in by_region {
    (every rates: List<Rate> {
      pools.due(rates, :age_group) == due(groups, region, rates, ages)
    })
      and every month: Size, age_group: Size {
        pools.census.of(month, age_group) == in_pool(groups, region, month, age_group, ages)
      }
  }
}

// The scenario has to have passed its check.
pub fn Rates.new(scenario: Scenario) -> Rates {
  proved require every route in scenario.routes { route.from != route.to }

  claim result.births.size == scenario.regions.size
  claim every at, region in scenario.regions {
    (births, deaths) = (result.births[at], result.deaths[at])
    births.rates(0).map(rate => Int(rate)) == region.birth_rates
      and deaths.rates(0).map(rate => Int(rate)) == region.death_rates
      and births.owed(0) == deaths.owed(0) == 0
  }

  ages = AgeGroups.new(scenario.age_groups)
  var routes_from = scenario.regions.map(_ => List<Size>()), routes_into = routes_from
  for at, route in scenario.routes {
    routes_from[route.from].push(at)
    routes_into[route.to].push(at)
  }

  // No two of these have the same seed, or their lots would fall together.
  (regions, routes, count) = (scenario.regions, scenario.routes, ages.count())
  Rates {
    ages,
    routes: routes.map(route => Ends { from: route.from, to: route.to }),
    routes_from,
    routes_into,
    births: List.filled_by(regions.size, at => {
      Flows.new([regions[at].birth_rates], :age_group, count, 4 * at)
    }),
    deaths: List.filled_by(regions.size, at => {
      Flows.new([regions[at].death_rates], :age_group, count, 4 * at + 1)
    }),
    moves: List.filled_by(regions.size, at => {
      rates = routes_from[at].map(route => routes[route].move_rates)
      Flows.new(rates, :age_group, count, 4 * at + 2)
    }),
    returns: List.filled_by(routes.size, at => {
      Flows.new([routes[at].return_rates], :month_of_stay, count, 4 * at + 3)
    }),
  }
}

spec fn are_owed_alike(now: [Flows], was: [Flows]) -> Bool {
  now.size == was.size and every at, flows in now { flows.has_ledgers_of(was[at]) }
}

// Says that each region has the rates that it was given, or if it wasn't, those that it had.
spec fn are_revised(now: [Flows], was: [Flows], changes: [RegionRates]) -> Bool {
  (every change in changes {
    now.get(change.region)?.rates(0).map(rate => Int(rate)) == change.rates
  })
    and every region, flows in now {
      identical(flows, was.get(region)) or any change in changes { change.region == region }
    }
}

// Says that births and deaths have a revision's rates, and that no flow's ledger has changed.
pub spec fn Rates.follows(self, revision: Revision, was: Rates) -> Bool {
  identical(@ages, was.ages)
    and are_revised(@births, was.births, revision.birth_rates)
    and are_revised(@deaths, was.deaths, revision.death_rates)
    and are_owed_alike(@births, was.births)
    and are_owed_alike(@deaths, was.deaths)
    and are_owed_alike(@moves, was.moves)
    and are_owed_alike(@returns, was.returns)
}

// The revision has to have passed its check.
pub fn Rates.revise(edit self, revision: Revision) {
  proved require revision.gives_each_once()

  claim @follows(revision, old self)

  revise_each(edit @births, revision.birth_rates)
  revise_each(edit @deaths, revision.death_rates)
  for change in revision.move_rates {
    @moves[@routes[change.route].from].set_rates(@flow_of(change.route), change.rates)
  }

  for change in revision.return_rates { @returns[change.route].set_rates(0, change.rates) }
}

// Revises some regions' births, or their deaths.
fn revise_each(edit flows: [Flows], changes: [RegionRates]) {
  proved require has_each_region_once(changes)
  proved require every each in flows { each.is_one_flow(:age_group) }

  claim every each in flows { each.is_one_flow(:age_group) }
  claim are_revised(flows, old flows, changes) and are_owed_alike(flows, old flows)

  for change in changes { flows[change.region].set_rates(0, change.rates) }
}

// Returns a route's position among the flows of moves out of its region.
fn Rates.flow_of(self, route: Size) -> Size {
  @routes_from[@routes[route].from].partition_point(each => each < route)
}

pub fn Rates.move_rates(self, route: Size) -> [Rate] {
  @moves[@routes[route].from].rates_of(@flow_of(route))
}

// Returns the move rates of all a region's routes added together, by age group.
pub fn Rates.leaving(self, region: Size) -> List<Int> { @moves[region].all_rates }

spec fn all_open_after(now: [Flows], last_year: [Flows]) -> Bool {
  now.size == last_year.size and every at, flows in now { flows.opens_after(last_year[at]) }
}

pub spec fn Rates.opens_after(self, last_year: Rates) -> Bool {
  all_open_after(@births, last_year.births)
    and all_open_after(@deaths, last_year.deaths)
    and all_open_after(@moves, last_year.moves)
    and all_open_after(@returns, last_year.returns)
}

pub fn Rates.start_year(edit self) {
  claim @opens_after(old self)

  for edit flows in @births { flows.start_year() }
  for edit flows in @deaths { flows.start_year() }
  for edit flows in @moves { flows.start_year() }
  for edit flows in @returns { flows.start_year() }
}

fn Rates.empty_by_region(self) -> List<Pools> { List.filled(@routes_from.size, Pools.new()) }

// Returns each region's pools. Here and below, the groups have to be in order of region and age.
pub fn Rates.pooled(self, groups: [Group]) -> List<Pools> {
  claim result.size == @births.size and are_pooled(groups, result, @ages)

  var by_region = @empty_by_region()
  for at, group in groups {
    invariant by_region.size == @births.size and are_pooled(groups[..at], by_region, @ages)

    by_region[group.region].add(group.month_of_stay(), @ages.group_of(group.age), group.people)
  }

  by_region
}

// Returns how many are born in each region.
pub fn Rates.draw_births(edit self, take by_region: List<Pools>) -> List<Size> {
  claim result.size == (old by_region).size
  claim every region, pools in old by_region {
    (now, was) = (@births[region], (old @births)[region])
    now.rates(0) == was.rates(0)
      and now.opening(0) == was.opening(0)
      and now.owed(0) + result[region] * rate_scale
        == was.owed(0) + pools.due(was.rates(0), :age_group)
  }

  draw_each(edit @births, edit by_region)
  by_region.map(pools => pools.portions.sum(portion => portion.share.parts))
}

// Draws each region's births, or its deaths.
fn draw_each(edit flows: [Flows], edit by_region: [Pools]) {
  proved require every each in flows { each.is_one_flow(:age_group) }

  claim by_region.size <= flows.size
  claim every each in flows { each.is_one_flow(:age_group) }
  claim every region, pools in by_region {
    has_drawn(flows[region], (old flows)[region], pools, (old by_region)[region])
  }

  for region, edit pools in by_region { flows[region].draw(edit pools) }
}

spec fn has_drawn(now: Flows, was: Flows, pools: Pools, fresh: Pools) -> Bool {
  now.rates(0) == was.rates(0)
    and now.opening(0) == was.opening(0)
    and now.owed(0) + pools.given(0) * rate_scale
      == was.owed(0) + fresh.due(was.rates(0), :age_group)
    and pools.census == fresh.census
    and are_for_first_flow(pools.portions)
}

// How many die in each region's pools this month.
pub type Deaths { pub readonly by_region: List<Plan> }

pub fn Rates.plan_deaths(edit self, take by_region: List<Pools>) -> Deaths {
  claim result.by_region.size == (old by_region).size
  claim every region, pools in old by_region {
    (now, was, plan) = (@deaths[region], (old @deaths)[region], result.by_region[region])
    now.rates(0) == was.rates(0)
      and now.opening(0) == was.opening(0)
      and now.owed(0) + plan.to_take(0) * rate_scale
        == was.owed(0) + pools.due(was.rates(0), :age_group)
      and plan.undrawn == pools.census
      and plan.has_one_flow()
  }

  draw_each(edit @deaths, edit by_region)
  Deaths { by_region: by_region.map(pools => pools.plan()) }
}

// Returns how many of a group die.
pub fn Deaths.draw(edit self, group: Group, ages: AgeGroups) -> Size {
  claim result <= group.people
  claim group.region < @by_region.size == old @by_region.size
  claim every region, plan in @by_region {
    was = (old @by_region)[region]
    if region == group.region {
      plan.undrawn == was.undrawn.plus(group.month_of_stay(), ages.group(group.age), -group.people)
        and if was.has_one_flow() {
          plan.has_one_flow() and plan.to_take(0) + result == was.to_take(0)
        }
    } else {
      identical(plan, was)
    }
  }

  edit plan = @by_region[group.region]
  plan.draw(group.month_of_stay(), ages.group_of(group.age), group.people)
    .sum(drawn => drawn.people)
}

// Returns whether a route has a return rate for a stay of this length.
pub fn Rates.can_return(self, route: Size, months: Size) -> Bool {
  months <= @returns[route].all_rates.size
}

// Returns the route whose return rates apply to a stay this month. A stay keeps its route until a
// month ends, so a revision may have left it past the end of the list.
fn Rates.way_back(self, stay: Stay) -> Size? {
  route = try stay.route
  if @can_return(route, stay.months) { route } else { none }
}

// How many go back from each route's pools this month, and how many set out from each region's.
pub type Moves { by_route: List<Plan>, by_region: List<Plan> }

// Returns are drawn first, and the routes' rates apply to those who are left. It goes a region at a
// time, since the pools of all the routes at once would take much memory.
pub fn Rates.plan_moves(edit self, groups: [Group]) -> Moves {
  var moves = Moves {
    by_route: @routes.map(_ => Pools.new().plan()),
    by_region: @empty_by_region().map(pools => pools.plan()),
  }

  // By origin.
  var visitors = @empty_by_region()
  for neighbors in groups.chunks_by(group => group.region) {
    var everyone = Pools.new()
    for group in neighbors {
      age_group = @ages.group_of(group.age)
      everyone.add(group.month_of_stay(), age_group, group.people)
      if group.stay is some(stay) and @way_back(stay) is not none {
        visitors[stay.origin].add(stay.months, age_group, group.people)
      }
    }

    region = neighbors[0].region
    for route in copy @routes_into[region] {
      edit pools = visitors[@routes[route].from]
      moves.by_route[route] = @plan_returns(route, edit pools, edit everyone)
      pools.clear()
    }

    @moves[region].draw(edit everyone)
    moves.by_region[region] = everyone.plan()
  }

  moves
}

// Decides how many of a route's visitors go back, and takes them out of their region's pools.
fn Rates.plan_returns(edit self, route: Size, edit visitors: Pools, edit everyone: Pools) -> Plan {
  @returns[route].draw(edit visitors)
  for gone in visitors.portions {
    everyone.remove(min(gone.month, first_year), gone.age_group, gone.share.parts)
  }

  visitors.plan()
}

// The route is none for people who are going back where they came from.
pub data Move { to: Size, route: Size?, people: Size }

// Returns the parts of a group that leave its region.
pub fn Moves.draw(edit self, group: Group, rates: Rates) -> List<Move> {
  claim result.sum(move => move.people) <= group.people
  claim every move in result {
    if move.route is none { group.stay?.origin == move.to } else { move.to != group.region }
  }

  age_group = rates.ages.group_of(group.age)
  var moves = List<Move>(), remaining = group.people
  if group.stay is some(stay) and rates.way_back(stay) is some(route) {
    people = @by_route[route].draw(stay.months, age_group, remaining).sum(drawn => drawn.people)
    if people > 0 { moves.push(Move { to: stay.origin, route: none, people }) }
    remaining -= people
  }

  for drawn in @by_region[group.region].draw(group.month_of_stay(), age_group, remaining) {
    route = rates.routes_from[group.region][drawn.flow]
    moves.push(Move { to: rates.routes[route].to, route, people: drawn.people })
  }

  moves
}
