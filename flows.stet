// Decides how many whole people each flow takes from each pool in a month. A flow is a region's
// births or its deaths, or a route's moves or its returns.

import ./ledgers { Demand, Ledger, person }
import ./pools { Pool, Pools }
import ./rounding { Fraction, Rate, rate_scale }

// The golden ratio's fraction. Its multiples cover the range evenly, and fall into no short cycle.
const golden_step = 618_033_989

type Flow { number: Size, owed: Ledger, head_start: Fraction = person / 2 }

// Flows that draw on the same people, such as the routes out of one region.
pub type Flows { flows: List<Flow>, age_groups: Size }

pub fn Flows.new(numbers: [Size], age_groups: Size) -> Flows {
  Flows { flows: numbers.map(number => Flow { number, owed: Ledger.new(age_groups) }), age_groups }
}

// Gives each flow its people for the month. `rate_of` takes a flow's number.
pub fn Flows.draw(edit self, edit pools: Pools, rate_of: fn(Size, Pool) -> Rate) {
  // Pools that have to be emptied come first, so that the others can make up for their rounding.
  var others = List<(Size, Size)>()
  for month, edit row in pools.by_month {
    for at, edit pool in row {
      if @flows.sum(flow => Int(rate_of(flow.number, pool))) == rate_scale {
        @share_out(edit pool, rate_of)
      } else {
        others.push((month, at))
      }
    }
  }

  var together = Together { by_age_group: List.filled(@age_groups, 0) }
  for flow in @flows { together.add(flow.owed, 1) }
  for edit flow in @flows {
    together.add(flow.owed, -1)
    flow.draw(edit pools, others, together, rate_of)
    together.add(flow.owed, 1)
  }
}

// Gives out everyone in a pool whose rates add up to 100%.
fn Flows.share_out(edit self, edit pool: Pool, rate_of: fn(Size, Pool) -> Rate) {
  var demands = List<(Size, Demand)>()
  for at, edit flow in @flows {
    rate = rate_of(flow.number, pool)
    if rate == 0 { continue }
    demand = Demand.new(pool, rate)
    flow.owed.charge(demand)
    demands.push((at, demand))
  }

  for _ in demands.sum(each => each.1.least)..pool.left {
    next = demands.find_max_by(((at, demand)) => @flows[at].owed.priority_among_flows(demand))
      else panic("the rates add up to 100%")
    edit chosen = demands[next]
    @flows[chosen.0].owed.take_one(edit chosen.1)
  }

  for (at, demand) in demands { @flows[at].give(edit pool, demand.taken) }
}

// What several flows are owed in all. Each leans a little against the others' rounding, or routes
// with the same rates would all take someone in the same month, and from the same age group.
type Together { total: Int = 0, by_age_group: List<Int> }

fn Together.add(edit self, owed: Ledger, sign: Int) {
  @total += sign * owed.total
  for at, parts in owed.by_age_group { @by_age_group[at] += sign * parts }
}

// Draws from the pools at some places, which are a month of the stay and a position in its row.
fn Flow.draw(
  edit self,
  edit pools: Pools,
  places: [(Size, Size)],
  others: Together,
  rate_of: fn(Size, Pool) -> Rate,
) {
  var demands = List<Demand>(), positions = List<Size>()
  demands.reserve(places.size)
  positions.reserve(places.size)
  for (month, at) in places {
    pool = pools.by_month[month][at]
    rate = rate_of(@number, pool)
    if rate == 0 { continue }
    nudge = others.by_age_group[pool.age_group].clamp(-2 * person, 2 * person)
    demands.push(Demand { ..Demand.new(pool, rate), nudge })
    positions.push(at)
  }

  @owed.round(edit demands, others.total.clamp(-person, person) / 2)
  for at, demand in demands {
    @give(edit pools.by_month[demand.month][positions[at]], demand.taken)
  }
}

// The head start moves on each time, or the same end of a pool would always be the one to go.
fn Flow.give(edit self, edit pool: Pool, people: Size) {
  if people == 0 { return }
  pool.give(@number, people, @head_start)
  @head_start = (@head_start + golden_step) % person
}
