// Rounds one flow, so that its total, each age group and each month of a stay all keep close to
// what's been due over the run.
//
// If each of those were rounded by itself, a hundred of them could hold back a hundred people. So
// the total decides how many are taken, and the others decide who.

import ./pools { Place, Pool, Pools, RatesBy, row_due }
import ./rounding { Rate, rate_scale }

// Amounts are in parts of a person.
pub const person = rate_scale
const half = person / 2

// The furthest that a total may get ahead or behind, both over the run and in one year.
const leeway = 3 * person

type WithinLeeway = Int where -leeway <= it <= leeway

// A thin route has a thousand pools that are each due next to nothing, and weighing them all every
// month would be slow. So a pool is only weighed when it takes an amount past a multiple of this.
// A total's ceiling has to be such a multiple, or a total could pass it unseen.
const mark = person / 16

// What a flow asks of one pool this month, and how many it takes.
pub data Demand {
  place: Place,
  age_group: Size,
  // The whole people that are due, or as many of them as are left.
  least: Size,
  // What's due beyond those.
  parts: Size,
  most: Size,
  taken: Size,
  // Raises or lowers the pool's priority.
  nudge: Int = 0,
} where least <= taken <= most

pub fn Demand.new(pool: Pool, place: Place, rate: Rate) -> Demand {
  claim result.taken * person + result.parts == pool.people * rate
  claim result.most == pool.left and result.place == place
  claim if pool.left == pool.people { result.parts <= (result.most - result.taken) * person }
  claim if pool.left == pool.people and rate == rate_scale { result.least == pool.people }

  // The pool is divided first, since `people * rate` might not fit in an Int.
  parts = pool.people % person * rate
  due = pool.people / person * rate + parts / person
  least = min(due, pool.left)
  Demand {
    place,
    age_group: pool.age_group,
    least,
    parts: (due - least) * person + parts % person,
    most: pool.left,
    taken: least,
  }
}

// Says that a demand may take all who are left in a pool that had people.
pub spec fn Demand.is_for(self, pools: Pools) -> Bool {
  pools.find(@place) is some(pool) and pool.people > 0 and pool.left == @most
}

pub spec fn taken(demands: [Demand]) -> Int { demands.sum(demand => demand.taken) }

// Returns how many more people the demands could take.
pub spec fn spare(demands: [Demand]) -> Int { demands.sum(demand => demand.most - demand.taken) }

pub spec fn are_exhausted(demands: [Demand]) -> Bool {
  every demand in demands { demand.taken == demand.most }
}

// What's been due less what's been taken.
pub type Ledger {
  pub readonly total: Int = 0,
  // The total as the year began, or the nearest to it that's within the leeway.
  pub readonly opening: WithinLeeway = 0,
  pub readonly by_age_group: List<Int>,
  by_month: List<Int> = [],
  // By month of the stay, and then by age group.
  by_pool: List<List<Int>> = [],
  // Whether it found too few people to take last month. Every pool is then weighed.
  is_overdue: Bool = false,
}

// The total is kept from `floor` up to just under `ceiling`.
fn Ledger.floor(self) -> Int { max(@opening, 0) - leeway }

fn Ledger.ceiling(self) -> Int { min(@opening.floor_div(mark), 0) * mark + leeway }

// Says that taking some more people would be enough to have the total under its ceiling.
pub spec fn Ledger.can_catch_up(self, people: Int) -> Bool { @total < @ceiling() + people * person }

pub spec fn Ledger.is_ahead(self) -> Bool { @total < @floor() }

// This spells out the promised bounds, so that a wider `leeway` couldn't loosen the claims.
pub spec fn Ledger.is_within_leeway(self) -> Bool {
  @floor() <= @total < @ceiling()
    and -3 * person <= @total <= 3 * person
    and -3 * person <= @total - @opening <= 3 * person
}

pub fn Ledger.new(age_groups: Size) -> Ledger {
  Ledger { by_age_group: List.filled(age_groups, 0) }
}

pub fn Ledger.start_year(edit self) {
  claim if (old self).is_within_leeway() { @opening == @total and @is_within_leeway() }

  @opening = @total.clamp(-leeway, leeway)
}

// Charges what's due from the pools of one month of a stay, if it's too slight to change anything,
// and returns whether it was. A thin route would otherwise spend its time weighing pools that
// hardly ever give it anyone.
pub fn Ledger.charge_if_slight(
  edit self,
  month: Size,
  pools: [Pool],
  rates: [Rate],
  rates_by: RatesBy,
) -> Bool {
  claim @total == old @total + if result { row_due(pools, rates, rates_by) } else { 0 }
  claim @total >= old @total and @total.floor_div(mark) == (old @total).floor_div(mark)

  @make_room(month)
  due = pools.sum(pool => i128(pool.people) * rates[rates_by.index(pool)])
  if @is_overdue or passes_mark(@total, due) or passes_mark(@by_month[month], due) { return false }

  @total += Int(due)
  @by_month[month] += Int(due)
  edit by_pool = @by_pool[month]
  for pool in pools {
    parts = pool.people * rates[rates_by.index(pool)]
    @by_age_group[pool.age_group] += parts
    by_pool[pool.age_group] += parts
  }

  true
}

fn passes_mark(owed: Int, added: i128) -> Bool { owed.floor_mod(mark) + added >= mark }

// Charges a demand, and makes a first guess at rounding it. Returns false if it takes nobody and is
// too slight to settle. Both leave little for `settle`, which looks through its list at each step.
pub fn Ledger.charge_and_guess(edit self, edit demand: Demand) -> Bool {
  claim @total + demand.taken * person == old @total + old demand.taken * person + demand.parts
  claim result or demand.taken == 0
  claim demand.most == old demand.most and demand.place == old demand.place
  claim @total >= min(old @total, 0)

  // If the pool has enough people, then it offers enough to pay for each mark that the total
  // passes.
  claim if not result or demand.parts <= (demand.most - old demand.taken) * person {
    offered = if result { demand.most - demand.taken } else { 0 }
    (@total - offered * person).floor_div(mark) <= (old @total).floor_div(mark)
  }

  is_slight = not @is_overdue
    and not passes_mark(@total, demand.parts)
    and not passes_mark(@by_age_group[demand.age_group], demand.parts)
    and not passes_mark(@by_month[demand.place.month], demand.parts)

  @charge(demand)
  if is_slight { return demand.taken > 0 }
  if @total >= person and demand.taken < demand.most and @priority(demand) >= person + half {
    @take_one(edit demand)
  }

  true
}

// Finishes rounding a month's demands. A positive `nudge` has the total rounded up sooner.
pub fn Ledger.settle(edit self, edit demands: [Demand], nudge: Int) {
  // Whoever is taken comes off the total, which ends within its leeway if there are enough people.
  claim @total + taken(demands) * person == old @total + taken(old demands) * person
  claim @total < @ceiling() or are_exhausted(demands)
  claim @total >= min(old @total, @floor())
  claim if (old self).can_catch_up(spare(old demands)) { @total < @ceiling() }
  claim every at, demand in demands {
    demand.most == (old demands)[at].most and demand.place == (old demands)[at].place
  }

  @top_up(edit demands, nudge)
  while @exchange_one(edit demands) {}
  @is_overdue = @total >= @ceiling()
}

// Takes people until the total is at the nearest whole person. It uses its leeway where that would
// favor an age group or a month of a stay, or pass one over.
fn Ledger.top_up(edit self, edit demands: [Demand], nudge: Int) {
  while @total - person >= @floor() {
    at = @furthest_behind(demands) else break
    lean = nudge + @urgency(demands[at]) + @strain(demands[at])
    if @total < @ceiling() and @total + lean < half { break }
    @take_one(edit demands[at])
  }
}

// Puts back the person who's least due, if someone else is a clearly better choice. Each exchange
// leaves the ledger more even, so they can't go on for ever.
fn Ledger.exchange_one(edit self, edit demands: [Demand]) -> Bool {
  claim if are_exhausted(old demands) { are_exhausted(demands) }

  from = @furthest_ahead(demands) else return false
  demands[from].taken -= 1
  @add(demands[from], person)

  to = @furthest_behind(demands) else panic("someone was just put back")
  is_better = @priority(demands[to]) > @priority(demands[from]) + 2 * person
  @take_one(edit demands[if is_better { to } else { from }])
  is_better
}

// Returns the pool to take someone from. A tie goes to the later one, which people will move into.
fn Ledger.furthest_behind(self, demands: [Demand]) -> Size? {
  claim if result is some(at) {
    demands[at].taken < demands[at].most
  } else {
    are_exhausted(demands)
  }

  var best: Size? = none, highest = Int.min_value()
  for at, each in demands {
    invariant if best is some(found) {
      found < at and demands[found].taken < demands[found].most
    } else {
      highest == Int.min_value() and are_exhausted(demands[..at])
    }

    if each.taken < each.most and @priority(each) >= highest {
      (best, highest) = (at, @priority(each))
    }
  }

  best
}

fn Ledger.furthest_ahead(self, demands: [Demand]) -> Size? {
  var best: Size? = none, lowest = Int.max_value()
  for at, each in demands {
    if each.taken > each.least and @priority(each) < lowest {
      (best, lowest) = (at, @priority(each))
    }
  }

  best
}

// Returns how strong a claim a pool has to be taken from next. Its own amount is capped, since that
// can drift once the people of other pools have gone, and mustn't then outweigh the rest.
fn Ledger.priority(self, demand: Demand) -> Int {
  own = @by_pool[demand.place.month][demand.age_group].clamp(-person, person)
  @by_age_group[demand.age_group]
    + @by_month[demand.place.month]
    + own
    + demand.nudge
    + 3 * @urgency(demand)
}

// How strong a claim a flow has on the next person of a pool that's being shared out.
pub data Bid { is_overdue: Bool, has_leeway: Bool, priority: Int }

Bid is Ordered

// A priority adds up four amounts, so this has each of them rounded up from about a half.
pub fn Bid.wants_one(self, nudge: Int) -> Bool {
  @is_overdue or (@has_leeway and @priority + nudge >= 4 * half)
}

pub fn Ledger.bid(self, demand: Demand) -> Bid {
  Bid {
    is_overdue: @total >= @ceiling(),
    has_leeway: @total - person >= @floor(),
    priority: @total + 4 * excess(@total) + @priority(demand),
  }
}

// Returns how much a pool's age group and month call for taking someone, or if negative, against.
fn Ledger.urgency(self, demand: Demand) -> Int {
  excess(@by_age_group[demand.age_group]) + excess(@by_month[demand.place.month])
}

// Returns how far an amount is above one person, or below none. In between, it's within a person
// of what's due whether or not another is taken.
fn excess(owed: Int) -> Int { owed - owed.clamp(0, person) }

// Returns how much further behind a pool's age group and month are than those that have strayed
// furthest either way. Other pools then hold back for one that's far behind, or the total would
// have no leeway left when that one next has people.
fn Ledger.strain(self, demand: Demand) -> Int {
  strain(@by_age_group, demand.age_group) + strain(@by_month, demand.place.month)
}

fn strain(owed: [Int], at: Size) -> Int {
  var highest = owed[at], lowest = owed[at]
  for each in owed { (highest, lowest) = (max(highest, each), min(lowest, each)) }
  2 * strayed(owed[at]) - strayed(highest) - strayed(lowest)
}

fn strayed(owed: Int) -> Int { owed - owed.clamp(-leeway / 2, leeway / 2) }

pub fn Ledger.charge(edit self, demand: Demand) {
  @make_room(demand.place.month)
  @add(demand, demand.parts)
}

fn Ledger.make_room(edit self, month: Size) {
  while @by_month.size <= month {
    @by_month.push(0)
    @by_pool.push(List.filled(@by_age_group.size, 0))
  }
}

pub fn Ledger.take_one(edit self, edit demand: Demand) {
  demand.taken += 1
  @add(demand, -person)
}

fn Ledger.add(edit self, demand: Demand, parts: Int) {
  @total += parts
  @by_age_group[demand.age_group] += parts
  @by_month[demand.place.month] += parts
  @by_pool[demand.place.month][demand.age_group] += parts
}
