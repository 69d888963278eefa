// Decides how many whole people each flow takes from each pool in a month. A flow is a region's
// births or its deaths, or a route's moves or its returns.

import ./ledgers { Demand, Ledger, person }
import ./pools { Place, Pool, Pools }
import ./rounding { Fraction, Rate, rate_scale }

// The golden ratio's fraction. Its multiples cover the range evenly, and fall into no short cycle.
const golden_step = 618_033_989

// What a list of rates has an item for.
pub type RatesBy = age_group | month_of_stay

fn RatesBy.index(self, pool: Pool) -> Int {
  match self {
    :age_group => pool.age_group
    :month_of_stay => pool.month - 1
  }
}

type Flow { rates: List<Rate>, owed: Ledger, head_start: Fraction = person / 2 }

// Flows that draw on the same people, such as the routes out of a region. They're known by their
// positions.
pub type Flows {
  flows: List<Flow>,
  rates_by: RatesBy,
  // The flows' rates added together.
  all_rates: List<Int>,
  age_groups: Size,
}

// `rates` has a list for each flow, and they're all of one size.
pub fn Flows.new(rates: [List<Int>], rates_by: RatesBy, age_groups: Size) -> Flows {
  Flows {
    flows: rates.map(own => Flow {
      rates: own.map(rate => Rate(rate)),
      owed: Ledger.new(age_groups),
    }),
    rates_by,
    all_rates: List.filled_by(rates.first()?.size else 0, at => rates.sum(own => own[at])),
    age_groups,
  }
}

// Gives each flow its people for the month.
pub fn Flows.draw(edit self, edit pools: Pools) {
  if @flows.is_empty() { return }

  // Pools that have to be emptied come first, so that the others can make up for their rounding.
  for month in 0..pools.by_month.size {
    for at in 0..pools.by_month[month].size {
      place = Place { month, at }
      if @all_rates[@rates_by.index(pools.at(place))] == rate_scale {
        @share_out(edit pools, place)
      }
    }
  }

  var others = Together { by_age_group: List.filled(@age_groups, 0) }
  for flow in @flows { others.add(flow.owed, 1) }
  for number, edit flow in @flows {
    others.add(flow.owed, -1)
    flow.draw(number, @rates_by, edit pools, others)
    others.add(flow.owed, 1)
  }
}

// Gives out everyone in a pool whose rates add up to 100%.
fn Flows.share_out(edit self, edit pools: Pools, place: Place) {
  pool = pools.at(place)
  var demands = List<(Size, Demand)>()
  for number, edit flow in @flows {
    rate = flow.rates[@rates_by.index(pool)]
    if rate == 0 { continue }
    demand = Demand.new(pool, place, rate)
    flow.owed.charge(demand)
    demands.push((number, demand))
  }

  for _ in demands.sum(each => each.1.least)..pool.left {
    next = demands.find_max_by(
      ((number, demand)) => @flows[number].owed.priority_among_flows(demand)
    ) else panic("the rates add up to 100%")
    edit chosen = demands[next]
    @flows[chosen.0].owed.take_one(edit chosen.1)
  }

  for (number, demand) in demands { @flows[number].give(number, edit pools, demand) }
  pools.close(place)
}

// What several flows are owed in all. Each leans a little against the others' rounding, or routes
// with the same rates would all take someone in the same month, and from the same age group.
type Together { total: Int = 0, by_age_group: List<Int> }

fn Together.add(edit self, owed: Ledger, sign: Int) {
  @total += sign * owed.total
  for at, parts in owed.by_age_group { @by_age_group[at] += sign * parts }
}

fn Flow.draw(edit self, number: Size, rates_by: RatesBy, edit pools: Pools, others: Together) {
  var demands = List<Demand>()
  for month, row in pools.by_month {
    if @owed.charge_if_slight(month, row, pool => @rates[rates_by.index(pool)]) { continue }

    for at, pool in row {
      rate = @rates[rates_by.index(pool)]
      if rate == 0 or pool.people == 0 { continue }
      var demand = Demand.new(pool, Place { month, at }, rate)
      demand.nudge = others.by_age_group[pool.age_group].clamp(-2 * person, 2 * person)
      if @owed.charge_and_guess(edit demand) { demands.push(demand) }
    }
  }

  @owed.settle(edit demands, others.total.clamp(-person, person) / 2)
  for demand in demands { @give(number, edit pools, demand) }
}

// The head start moves on each time, or the same end of a pool would always be the one to go.
fn Flow.give(edit self, number: Size, edit pools: Pools, demand: Demand) {
  if demand.taken == 0 { return }
  pools.give(demand.place, number, demand.taken, @head_start)
  @head_start = (@head_start + golden_step) % person
}
