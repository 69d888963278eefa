// Decides how many whole people each flow takes from each pool in a month. A flow is a region's
// births or its deaths, or a route's moves or its returns.

part busy_pools

import random
import ./fractions { Rate, person, rate_scale }
import ./ledgers {
  Competition, Demand, Joint, Ledger, Others, are_exhausted, pressure, spare, taken,
}
import ./lots { Sample }
import ./pools { Place, Pool, Pools, RatesBy, are_for_first_flow, row_due }

type Flow { rates: List<Rate>, owed: Ledger, rng: random.Rng }

// Flows that draw on the same people, such as the routes out of a region. They're known by their
// positions.
pub type Flows {
  flows: List<Flow>,
  rates_by: RatesBy,
  // The flows' rates added together.
  pub readonly all_rates: List<Int>,
  age_groups: Size,
  // What they were owed in all as the year began.
  joint_opening: Int = 0,
}
  // A flow that has its people to itself is always within 3 people of what's been due.
  claim if @flows.size == 1 { @flows[0].owed.is_within_leeway() }
  claim if @flows.size == 1 {
    @all_rates.size == @flows[0].rates.size
      and every at, rate in @all_rates { @flows[0].rates.get(at) == rate }
  }

pub spec fn Flows.are_within_leeway(self) -> Bool {
  every flow in @flows { flow.owed.is_within_leeway() }
}

// `rates` has a list for each flow, and they're all of one size. `seed` fixes their lots.
pub fn Flows.new(rates: [List<Int>], rates_by: RatesBy, age_groups: Size, seed: Int) -> Flows {
  claim if rates.size == 1 { result.is_one_flow(rates_by) }
  claim every number, own in rates {
    result.owed(number) == 0 and result.rates(number).map(rate => Int(rate)) == own
  }

  Flows {
    flows: List.filled_by(rates.size, number => Flow {
      rates: rates[number].map(rate => Rate(rate)),
      owed: Ledger.new(age_groups),
      rng: random.stream(seed, number),
    }),
    rates_by,
    all_rates: List.filled_by(rates.first()?.size else 0, at => rates.sum(own => own[at])),
    age_groups,
  }
}

pub fn Flows.rates_of(self, number: Size) -> [Rate] { @flows[number].rates }

// Replaces a flow's rates, and keeps what it's owed. Only a flow that's alone can change their
// number.
pub fn Flows.set_rates(edit self, number: Size, rates: [Int]) {
  claim @rates(number).map(rate => Int(rate)) == rates and @has_ledgers_of(old self)

  edit own = @flows[number].rates
  @all_rates.truncate(rates.size)
  @all_rates.grow_to(rates.size, 0)
  for at, edit total in @all_rates { total += rates[at] - (own.get(at) else 0) }
  own = rates.map(rate => Rate(rate))
}

pub spec fn Flows.is_one_flow(self, rates_by: RatesBy) -> Bool {
  @flows.size == 1 and @rates_by == rates_by
}

pub spec fn Flows.rates(self, number: Int) -> List<Rate> { @flows.get(number)?.rates else [] }

pub spec fn Flows.owed(self, number: Int) -> Int { @flows.get(number)?.owed.total else 0 }

// Returns what a flow was owed as the year began.
pub spec fn Flows.opening(self, number: Int) -> Int { @flows.get(number)?.owed.opening else 0 }

// Returns what a flow is owed or has been given, in parts of a person.
pub spec fn Flows.credit(self, number: Int, pools: Pools) -> Int {
  @owed(number) + pools.given(number) * person
}

pub spec fn Flows.due(self, number: Int, pools: Pools) -> Int {
  flow = @flows.get(number) else return 0
  pools.due(flow.rates, @rates_by)
}

pub spec fn Flows.has_rates_of(self, other: Flows) -> Bool {
  @rates_by == other.rates_by
    and @flows.size == other.flows.size
    and every number, flow in @flows { flow.rates == other.flows[number].rates }
}

pub spec fn Flows.has_ledgers_of(self, other: Flows) -> Bool {
  @rates_by == other.rates_by
    and @flows.size == other.flows.size
    and every number, flow in @flows { identical(flow.owed, other.flows[number].owed) }
}

pub spec fn Flows.is_same_year(self, other: Flows) -> Bool {
  @has_rates_of(other)
    and every number, flow in @flows { flow.owed.opening == other.flows[number].owed.opening }
}

pub spec fn Flows.opens_after(self, last_year: Flows) -> Bool {
  @has_rates_of(last_year) and every number, flow in @flows {
    was = last_year.flows[number].owed
    flow.owed.total == was.total
      and if was.is_within_leeway() {
        flow.owed.opening == was.total and flow.owed.is_within_leeway()
      }
  }
}

pub fn Flows.start_year(edit self) {
  claim @opens_after(old self)

  @joint_opening = @flows.sum(flow => flow.owed.total)
  for edit flow in @flows { flow.owed.start_year() }
}

// Gives each flow its people for the month.
pub fn Flows.draw(edit self, edit pools: Pools) {
  require pools.portions.is_empty()

  // Just what's due to a flow is either given to it, or added to what it's owed.
  claim every number in 0..@flows.size {
    @credit(number, pools)
      == (old self).credit(number, old pools) + (old self).due(number, old pools)
  }

  claim @is_same_year(old self)
  claim if @flows.size == 1 { are_for_first_flow(pools.portions) }
  claim pools.census == old pools.census

  // Flows that compete keep within their leeway, until one of them takes the last people of a pool.
  claim if (old self).are_within_leeway() { @are_within_leeway() or pools.has_run_out() }

  if @flows.is_empty() { return }

  // Pools that are shared out come first, so that the others can make up for their rounding.
  @share_busy_pools(edit pools)
  @draw_in_turn(edit pools)
}

// Has each flow draw on what the earlier ones have left.
fn Flows.draw_in_turn(edit self, edit pools: Pools) {
  proved require pools.are_whole()

  claim if @flows.size == 1 and are_for_first_flow(old pools.portions) {
    are_for_first_flow(pools.portions)
  }

  claim if (old self).are_within_leeway() or (old pools).has_run_out() {
    @are_within_leeway() or pools.has_run_out()
  }

  claim @is_same_year(old self)
  claim every number in 0..@flows.size {
    @credit(number, pools)
      == (old self).credit(number, old pools) + (old self).due(number, old pools)
  }

  var competition = Competition {
    others: Others { by_age_group: List.filled(@age_groups, 0) },
    joint_opening: @joint_opening,
  }

  for flow in @flows { competition.others.add(flow.owed, 1) }
  for number, edit flow in @flows {
    invariant every rates: List<Rate> {
      pools.due(rates, @rates_by) == (old pools).due(rates, @rates_by)
    }

    invariant every each in 0..@flows.size {
      @credit(each, pools)
        == (old self).credit(each, old pools)
          + if each < number { (old self).due(each, old pools) } else { 0 }
    }

    invariant number > 0 or pools.are_whole()

    competition.others.add(flow.owed, -1)
    flow.draw(number, @rates_by, edit pools, competition)
    competition.others.add(flow.owed, 1)
  }
}

fn Flow.draw(
  edit self,
  number: Size,
  rates_by: RatesBy,
  edit pools: Pools,
  competition: Competition,
) {
  claim @owed.total + pools.given(number) * person
    == old @owed.total + (old pools).given(number) * person + (old pools).due(@rates, rates_by)

  claim every other: Int {
    other == number or pools.given(other) == (old pools).given(other)
  }

  claim every rates: List<Rate> {
    pools.due(rates, rates_by) == (old pools).due(rates, rates_by)
  }

  claim if number == 0 and are_for_first_flow(old pools.portions) {
    are_for_first_flow(pools.portions)
  }

  claim if (old pools).has_run_out() { pools.has_run_out() }
  claim if (old @owed).is_within_leeway() and ((old pools).are_whole() or not pools.has_run_out()) {
    @owed.is_within_leeway()
  }

  earlier = copy @owed
  var demands = @charge(rates_by, pools)
  @owed.settle(edit demands, earlier, competition, edit @rng)
  for at, demand in demands {
    invariant pools.given(number) == (old pools).given(number) + taken(demands[..at])
    invariant if at == 0 {
      pools == old pools
    } else {
      pools.has_run_out() or not are_exhausted(demands)
    }

    @give(number, edit pools, demand)
  }
}

// Charges all that's due from the pools, and returns the demands that are worth settling.
fn Flow.charge(edit self, rates_by: RatesBy, pools: Pools) -> List<Demand> {
  claim @owed.total + taken(result) * person == old @owed.total + pools.due(@rates, rates_by)
  claim every demand in result { demand.is_for(pools) }
  claim (old @owed).is_ahead() or not @owed.is_ahead()

  // What's left out as slight never takes the total past its leeway.
  claim if (old @owed).can_catch_up(0) and (pools.are_whole() or result.is_empty()) {
    @owed.can_catch_up(spare(result))
  }

  @owed.make_room(pools.by_month.size)
  all_due = pools.by_month.sum(row => row.sum(pool => @due_from(pool, rates_by)))
  var demands = List<Demand>(), sample = Sample.new(all_due, edit @rng)
  for month, row in pools.by_month {
    spec charged =
      old @owed.total + pools.by_month[..month].sum(each => row_due(each, @rates, rates_by))

    invariant @owed.total + taken(demands) * person == charged

    invariant every demand in demands { demand.is_for(pools) }
    invariant if (old @owed).can_catch_up(0) and (pools.are_whole() or demands.is_empty()) {
      @owed.can_catch_up(spare(demands))
    }

    for at, pool in row {
      invariant @owed.total + taken(demands) * person
        == charged + row_due(row[..at], @rates, rates_by)

      invariant every demand in demands { demand.is_for(pools) }
      invariant if (old @owed).can_catch_up(0) and (pools.are_whole() or demands.is_empty()) {
        @owed.can_catch_up(spare(demands))
      }

      due = @due_from(pool, rates_by)
      if due == 0 { continue }
      is_kept = sample.keeps(due)
      if not is_kept and @owed.charge_if_slight(pool, due) { continue }

      var demand = Demand.new(pool, Place { month, at }, @rates[rates_by.index(pool)])
      @owed.charge(edit demand)
      if is_kept {
        demand.weight = F64(max(demand.parts, sample.step)) * F64(pool.left) / F64(pool.people)
        demand.is_reserve = @rng.chance(2.0 * demand.weight / F64(person))
      }

      demands.push(demand)
    }
  }

  demands
}

fn Flow.due_from(self, pool: Pool, rates_by: RatesBy) -> i128 {
  i128(pool.people) * @rates[rates_by.index(pool)]
}

fn Flow.give(edit self, number: Size, edit pools: Pools, demand: Demand) {
  if demand.taken > 0 { pools.give(demand.place, number, demand.taken, @rng.next()) }
}
