// Decides how many whole people each flow takes from each pool in a month.
//
// A flow is a region's births or its deaths, or a route's moves or its returns. It's rounded as a
// whole, and each person that it rounds up to comes from the pool that's furthest behind. If each
// pool carried a remainder of its own, a hundred of them would hold back a hundred people.

import ./pools { Pool, Pools }
import ./rounding { Fraction, Rate, rate_scale }

// Amounts that are owed are in parts of a person.
const person = rate_scale
const half = person / 2

// The furthest that a flow may get ahead or behind over the run. A year can then be twice as far.
const leeway = person + half

// The golden ratio's fraction. Its multiples cover the range evenly, and fall into no short cycle.
const golden_step = 618_033_989

// What's been due less what's been taken, over the whole run.
type Ledger {
  total: Int = 0,
  by_age_group: List<Int>,
  by_month: List<Int> = [],
  // By month of the stay, and then by age group.
  by_pool: List<List<Int>> = [],
}

fn Ledger.make_room(edit self, months: Size) {
  @by_month.grow_to(months, 0)
  while @by_pool.size < months { @by_pool.push(List.filled(@by_age_group.size, 0)) }
}

fn Ledger.add(edit self, pool: Pool, parts: Int) {
  @total += parts
  @by_age_group[pool.age_group] += parts
  @by_month[pool.month] += parts
  @by_pool[pool.month][pool.age_group] += parts
}

// Returns how far an amount is above a whole person, or below nothing. In between, it stays within
// a person whether or not another is taken.
fn excess(owed: Int) -> Int { owed - owed.clamp(0, person) }

// Returns how much a pool's age group and month of the stay call for taking someone early, or if
// it's negative, for waiting.
fn Ledger.urgency(self, pool: Pool) -> Int {
  excess(@by_age_group[pool.age_group]) + excess(@by_month[pool.month])
}

fn Ledger.priority(self, pool: Pool) -> Int {
  @by_age_group[pool.age_group]
    + @by_month[pool.month]
    + @by_pool[pool.month][pool.age_group]
    + @urgency(pool)
}

type Flow { owed: Ledger, head_start: Fraction = half }

// All the flows of one kind, which are known by their numbers.
pub type Flows { flows: List<Flow> }

pub fn Flows.new(count: Size, age_groups: Size) -> Flows {
  owed = Ledger { by_age_group: List.filled(age_groups, 0) }
  Flows { flows: List.filled(count, Flow { owed }) }
}

// Gives a flow its people for the month.
pub fn Flows.draw(edit self, flow: Size, edit pools: Pools, rate_of: fn(Pool) -> Rate) {
  @flows[flow].owed.make_room(pools.by_month.size)
  for edit row in pools.by_month { @draw_month_of_stay(flow, edit row, rate_of) }
  @round_up(flow, edit pools, rate_of)
}

// Gives everyone in a pool to some flows, whose rates add up to 100%.
pub fn Flows.share_out(edit self, flows: [Size], edit pool: Pool, rate_of: fn(Size) -> Rate) {
  claim pool.left == 0

  takers = flows.filter(flow => rate_of(flow) > 0)
  for flow in takers {
    @flows[flow].owed.make_room(pool.month + 1)
    _ = @charge(flow, edit pool, rate_of(flow))
  }

  while pool.left > 0 {
    flow = takers.max_by(each => @flows[each].owed.total + @priority(each, pool))
      else panic("the rates add up to 100%")
    @take_one(flow, edit pool)
  }
}

// Takes the whole people that are due from each pool, and then those that the rest adds up to.
fn Flows.draw_month_of_stay(edit self, flow: Size, edit row: [Pool], rate_of: fn(Pool) -> Rate) {
  var rest = 0
  for edit pool in row { rest += @charge(flow, edit pool, rate_of(pool)) }
  if rest < person { return }

  var ranked = List<(Int, Size)>()
  for at, pool in row {
    if pool.left > 0 and rate_of(pool) > 0 { ranked.push((@priority(flow, pool), at)) }
  }

  ranked.sort_by_int(each => -each.0)
  for (_, at) in ranked.first_items(rest / person) { @take_one(flow, edit row[at]) }
}

// Takes people one at a time, until the flow is as close to what's due as it should be.
fn Flows.round_up(edit self, flow: Size, edit pools: Pools, rate_of: fn(Pool) -> Rate) {
  while @flows[flow].owed.total >= person - leeway {
    (month, at) = @furthest_behind(flow, pools, rate_of) else break
    edit pool = pools.by_month[month][at]

    // The nearest whole person is best, unless that would favor this pool or pass it over.
    total = @flows[flow].owed.total
    if total < leeway and total + @flows[flow].owed.urgency(pool) < half { break }
    @take_one(flow, edit pool)
  }
}

// Returns the position of the pool to take from next, or none if the flow has nobody left to take.
fn Flows.furthest_behind(
  self,
  flow: Size,
  pools: Pools,
  rate_of: fn(Pool) -> Rate,
) -> (Size, Size)? {
  var best: (Size, Size)? = none, highest = 0
  for month, row in pools.by_month {
    for at, pool in row {
      if pool.left == 0 or rate_of(pool) == 0 { continue }
      priority = @priority(flow, pool)
      if best is none or priority > highest {
        best = (month, at)
        highest = priority
      }
    }
  }

  best
}

fn Flows.priority(self, flow: Size, pool: Pool) -> Int { @flows[flow].owed.priority(pool) }

// Takes the whole people that are due from a pool. Returns the rest, which is now owed.
fn Flows.charge(edit self, flow: Size, edit pool: Pool, rate: Rate) -> Int {
  // The pool is divided first, since `people * rate` might not fit in an Int.
  parts = pool.people % person * rate
  whole = pool.people / person * rate + parts / person
  taken = min(whole, pool.left)
  rest = (whole - taken) * person + parts % person

  if taken > 0 { @flows[flow].give(flow, edit pool, taken) }
  @add(flow, pool, rest)
  rest
}

fn Flows.take_one(edit self, flow: Size, edit pool: Pool) {
  @flows[flow].give(flow, edit pool, 1)
  @add(flow, pool, -person)
}

fn Flows.add(edit self, flow: Size, pool: Pool, parts: Int) { @flows[flow].owed.add(pool, parts) }

// The head start moves on each time, or the same end of a pool would always be the one to go.
fn Flow.give(edit self, number: Size, edit pool: Pool, people: Size) {
  pool.give(number, people, @head_start)
  @head_start = (@head_start + golden_step) % person
}
