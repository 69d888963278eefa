// Shares out the pools that flows take much of, by rounding all the flows together.
//
// Each flow gets the whole people that it's due. They then bid for the rest, one person at a time.

part of flows

// Rounding routes together weighs each of them for each person, which is too slow for thin ones.
const busy_rate = rate_scale / 10

// Returns whether rates that add up to so much have to be rounded together. If they drew in turn,
// they could leave behind someone who has to go, or the first flows could leave the last too few.
fn Flows.is_busy(self, pool: Pool) -> Bool {
  rate = @all_rates[@rates_by.index(pool)]
  pool.people > 0 and (rate == rate_scale or (@flows.size > 1 and rate > busy_rate))
}

fn Flows.share_busy_pools(edit self, edit pools: Pools) {
  proved require pools.are_whole()

  claim pools.are_whole()
  claim if @flows.size == 1 and are_for_first_flow(old pools.portions) {
    are_for_first_flow(pools.portions)
  }

  claim if (old self).are_within_leeway() { @are_within_leeway() or pools.has_run_out() }
  claim @is_same_year(old self)
  claim every number in 0..@flows.size {
    @credit(number, pools) + @due(number, pools)
      == (old self).credit(number, old pools) + (old self).due(number, old pools)
  }

  for month in 0..pools.by_month.size {
    for at in 0..pools.by_month[month].size {
      place = Place { month, at }
      if @is_busy(pools.at(place)) { @share_out(edit pools, place) }
    }
  }
}

// Gives all the flows their people from a busy pool.
fn Flows.share_out(edit self, edit pools: Pools, place: Place) {
  proved require pools.are_whole()
  proved require pools.find(place) is some(pool) and @may_share(pool)

  claim pools.are_whole()
  claim if @flows.size == 1 and are_for_first_flow(old pools.portions) {
    are_for_first_flow(pools.portions)
  }

  claim if (old self).are_within_leeway() or (old pools).has_run_out() {
    @are_within_leeway() or pools.has_run_out()
  }

  claim @is_same_year(old self)
  claim every number in 0..@flows.size {
    @credit(number, pools) + @due(number, pools)
      == (old self).credit(number, old pools) + (old self).due(number, old pools)
  }

  pool = pools.at(place)
  demands = @divide(pool, place)
  spec charged = self
  for at, (number, demand) in demands {
    invariant every rates: List<Rate> {
      pools.due(rates, @rates_by) == (old pools).due(rates, @rates_by)
        and pools.find(place)?.due(rates, @rates_by) == pool.due(rates, @rates_by)
    }

    invariant every each in 0..@flows.size {
      @credit(each, pools)
        == charged.credit(each, old pools) + taken_by(demands[..at], each) * person
    }

    invariant pools.find(place) is some(now)
      and now.people == pool.people
      and now.left == pool.left - taken_by_all(demands[..at])

    @flows[number].give(number, edit pools, demand)
  }

  prove every each, flow in @flows {
    @credit(each, pools) == (old self).credit(each, old pools) + pool.due(flow.rates, @rates_by)
  }

  pools.close(place)
}

spec fn Flows.may_share(self, pool: Pool) -> Bool {
  pool.people > 0 and (@flows.size > 1 or @all_rates.get(@rates_by.index(pool)) == rate_scale)
}

spec fn taken_by(demands: [(Size, Demand)], number: Int) -> Int {
  demands.sum(each => if each.0 == number { each.1.taken } else { 0 })
}

spec fn taken_by_all(demands: [(Size, Demand)]) -> Int { demands.sum(each => each.1.taken) }

// Charges the flows for such a pool, and returns what each of them takes from it.
fn Flows.divide(edit self, pool: Pool, place: Place) -> List<(Size, Demand)> {
  proved require pool.left == pool.people and @may_share(pool)

  claim every each in result { each.1.place == place }
  claim if (old self).are_within_leeway() {
    @are_within_leeway() or taken_by_all(result) >= pool.left
  }

  claim @is_same_year(old self)
  claim every each, flow in @flows {
    flow.owed.total + taken_by(result, each) * person
      == (old @flows)[each].owed.total + pool.due(flow.rates, @rates_by)
  }

  var demands = List<(Size, Demand)>()
  for number, edit flow in @flows {
    invariant every each, other in @flows {
      other.owed.total + taken_by(demands, each) * person
        == (old @flows)[each].owed.total
          + if each < number { pool.due(other.rates, @rates_by) } else { 0 }
    }

    invariant if @flows.size == 1 { taken_by_all(demands) == number * pool.people }
    invariant if (old self).are_within_leeway() { can_be_settled(@flows, demands) }

    rate = flow.rates[@rates_by.index(pool)]
    if rate == 0 { continue }
    demand = Demand.new(pool, place, rate)
    flow.owed.charge_busy_pool(demand)
    demands.push((number, demand))
  }

  must_all_go = @all_rates[@rates_by.index(pool)] == rate_scale
  lot = @flows[0].rng.below(person)
  give_to_bidders(edit @flows, edit demands, pool.left, must_all_go, lot, @joint_opening)
  demands
}

// Says that no flow is too far ahead, and that any that's too far behind has one of the demands.
spec fn can_be_settled(flows: [Flow], demands: [(Size, Demand)]) -> Bool {
  every number, flow in flows {
    not flow.owed.is_ahead()
      and (flow.owed.can_catch_up(0) or any each in demands { each.0 == number })
  }
}

// Gives the rest of a pool's people to the highest bidders, one at a time, while they're wanted.
// `lot` is a random part of a person, and decides which way the pool is rounded.
fn give_to_bidders(
  edit flows: [Flow],
  edit demands: [(Size, Demand)],
  people: Size,
  must_all_go: Bool,
  lot: Int,
  joint_opening: Int,
) {
  claim every each, flow in flows {
    was = (old flows)[each]
    flow.rates == was.rates
      and flow.owed.opening == was.owed.opening
      and flow.owed.total + taken_by(demands, each) * person
        == was.owed.total + taken_by(old demands, each) * person
  }

  claim every at, each in demands { each.1.place == (old demands)[at].1.place }
  claim if taken_by_all(old demands) == people { identical(flows, old flows) }
  claim if can_be_settled(old flows, old demands) and taken_by_all(demands) < people {
    every flow in flows { flow.owed.is_within_leeway() }
  }

  var rest = demands.sum(each => each.1.parts)
  for count in demands.sum(each => each.1.taken)..people {
    invariant taken_by_all(demands) >= count
    invariant if can_be_settled(old flows, old demands) and not must_all_go {
      can_be_settled(flows, demands)
    }

    next = demands.find_max_by(((number, demand)) => Bid.new(flows[number].owed, demand))
      else panic("a busy pool has a rate")
    edit chosen = demands[next]
    owed = flows[chosen.0].owed
    joint = Joint { total: flows.sum(flow => flow.owed.total), opening: joint_opening }
    luck = chance_of_one_more(flows, chosen.1, joint, rest) - lot
    is_taken = must_all_go
      or owed.should_take(owed.total, joint, wants_one_more(owed, chosen.1, joint, luck))
    if not is_taken { return }
    flows[chosen.0].owed.take_from_busy_pool(edit chosen.1)
    rest -= person
  }
}

// How strong a claim a flow has on a pool's next person.
data Bid { is_overdue: Bool, has_leeway: Bool, rank: Int }

Bid is Ordered

// This is more than the `pool_pressure_weight` in a pool's rank, since a flow's total comes before
// its age groups and its months of a stay.
const total_pressure_weight = 4

fn Bid.new(owed: Ledger, demand: Demand) -> Bid {
  Bid {
    is_overdue: owed.is_overdue(),
    has_leeway: owed.has_leeway(),
    rank: owed.total + total_pressure_weight * pressure(owed.total) + owed.pool_rank(demand),
  }
}

// Returns whether the highest bidder wants a pool's next person, where the bounds leave it a
// choice. The lots are for that if `luck` is positive.
fn wants_one_more(owed: Ledger, demand: Demand, joint: Joint, luck: Int) -> Bool {
  luck + 2 * (pressure(owed.total) + pressure(joint.total) + owed.pool_pressure(demand)) > 0
}

// Returns the chance that a pool gives up another person, when `rest` is still due from it. That's
// just the fraction that's due, tilted by how far behind the flows were before they came to it.
fn chance_of_one_more(flows: [Flow], demand: Demand, joint: Joint, rest: Int) -> Int {
  if not 0 < rest < person { return rest }

  total = joint.total - rest
  age_group = flows.sum(flow => flow.owed.by_age_group[demand.age_group]) - rest
  month = flows.sum(flow => flow.owed.by_month.get(demand.place.month) else 0) - rest
  tilt = (total + (age_group + month) / 2).clamp(-2 * person, 2 * person)
  rest + tilt * min(rest, person - rest) / person
}
