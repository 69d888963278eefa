// Keeps what one flow is owed within bounds: in total, by age group and by month of a stay.
//
// Who is taken inside those bounds is decided in settling.stet, or for a pool that several flows
// round together, in busy_pools.stet. The weights in these three files are tuned, and not derived.
// No proof depends on them, but the audited bounds do, and changing one changes how the lots fall.

part settling

import random
import ./fractions { Rate, person, rate_scale }
import ./lots { boosts, draw_by_weight }
import ./pools { Place, Pool, Pools }

const half = person / 2

// The furthest that a total may get ahead or behind, both over the run and in one year.
const leeway = 3 * person

type WithinLeeway = Int where -leeway <= it <= leeway

// A pool that takes the total past a multiple of this is settled, even if it's not in the month's
// sample. A total's ceiling has to be such a multiple, or a total could pass it unseen.
const mark = person / 16

// What a flow asks of one pool this month, and how many it takes.
pub data Demand {
  place: Place,
  age_group: Size,
  // Those who are taken however it's rounded.
  least: Size,
  // What's due beyond those.
  parts: Size,
  most: Size,
  taken: Size,
  // Its chance in the lots, before they're tilted.
  weight: F64 = 0.0,
  // Whether it's among the first to be turned to when the lots are overruled. That goes by its
  // weight too.
  is_reserve: Bool = false,
} where least <= taken <= most

// It starts with the whole people that are due, or as many of them as are left.
pub fn Demand.new(pool: Pool, place: Place, rate: Rate) -> Demand {
  claim result.taken * person + result.parts == pool.people * rate
  claim result.most == pool.left and result.place == place
  claim if pool.left == pool.people { result.parts <= (result.most - result.taken) * person }
  claim if pool.left == pool.people and rate == rate_scale { result.least == pool.people }

  // The pool is divided first, since `people * rate` might not fit in an Int.
  parts = pool.people % person * rate
  due = pool.people / person * rate + parts / person
  least = min(due, pool.left)
  Demand {
    place,
    age_group: pool.age_group,
    least,
    parts: (due - least) * person + parts % person,
    most: pool.left,
    taken: least,
  }
}

// Says that a demand may take all who are left in a pool that had people.
pub spec fn Demand.is_for(self, pools: Pools) -> Bool {
  pools.find(@place) is some(pool) and pool.people > 0 and pool.left == @most
}

pub spec fn taken(demands: [Demand]) -> Int { demands.sum(demand => demand.taken) }

// Returns how many more people the demands could take.
pub spec fn spare(demands: [Demand]) -> Int { demands.sum(demand => demand.most - demand.taken) }

pub spec fn are_exhausted(demands: [Demand]) -> Bool {
  every demand in demands { demand.taken == demand.most }
}

// What's been due less what's been taken.
pub type Ledger {
  pub readonly total: Int = 0,
  // The total as the year began, or the nearest to it that's within the leeway.
  pub readonly opening: WithinLeeway = 0,
  pub readonly by_age_group: List<Int>,
  pub readonly by_month: List<Int> = [],
  // The part of the total that's left over from sharing out busy pools. The other pools only make
  // it up slowly, or the few in them would be taken to pay for the rounding of the many.
  from_busy_pools: Int = 0,
}

// The total is kept from `floor` up to just under `ceiling`.
fn Ledger.floor(self) -> Int { max(@opening, 0) - leeway }

fn Ledger.ceiling(self) -> Int { min(@opening.floor_div(mark), 0) * mark + leeway }

pub fn Ledger.is_overdue(self) -> Bool { @total >= @ceiling() }

// Returns whether the total's bounds allow another person to be taken.
pub fn Ledger.has_leeway(self) -> Bool { @total - person >= @floor() }

// Says that taking some more people would be enough to have the total under its ceiling.
pub spec fn Ledger.can_catch_up(self, people: Int) -> Bool { @total < @ceiling() + people * person }

pub spec fn Ledger.is_ahead(self) -> Bool { @total < @floor() }

// This spells out the promised bounds, so that a wider `leeway` couldn't loosen the claims.
pub spec fn Ledger.is_within_leeway(self) -> Bool {
  @floor() <= @total < @ceiling()
    and -3 * person <= @total <= 3 * person
    and -3 * person <= @total - @opening <= 3 * person
}

pub fn Ledger.new(age_groups: Size) -> Ledger {
  Ledger { by_age_group: List.filled(age_groups, 0) }
}

pub fn Ledger.start_year(edit self) {
  claim if (old self).is_within_leeway() { @opening == @total and @is_within_leeway() }

  @opening = @total.clamp(-leeway, leeway)
}

// What all the flows that draw on the same people are owed, now and as the year began.
pub data Joint { total: Int, opening: Int }

// Returns whether to take another person when the total is `total`. The bounds decide that if they
// can, and the flow's own come first.
pub fn Ledger.should_take(self, total: Int, joint: Joint, would_rather: Bool) -> Bool {
  claim if result { total - person >= @floor() } else { total < @ceiling() }

  if total >= @ceiling() { return true }
  if total - person < @floor() { return false }

  // A region's routes are promised 5 people together. They only use 3 by choice, which leaves room
  // for those that reach their own bounds.
  if joint.total >= min(joint.opening, 0) + leeway { return true }
  if joint.total - person < max(joint.opening, 0) - leeway { return false }
  would_rather
}

// Has to be called before anything is charged to those months of a stay.
pub fn Ledger.make_room(edit self, months: Size) { @by_month.grow_to(months, 0) }

// Charges what's due from a pool, unless the total would pass a mark, and returns whether it did.
pub fn Ledger.charge_if_slight(edit self, pool: Pool, due: i128) -> Bool {
  claim @total == old @total + if result { due } else { 0 }
  claim if due >= 0 { @total.floor_div(mark) == (old @total).floor_div(mark) }

  if @total.floor_mod(mark) + due >= mark { return false }
  @total += Int(due)
  @by_age_group[pool.age_group] += Int(due)
  @by_month[pool.month] += Int(due)
  true
}

// Returns how hard an amount that's owed presses for someone to be taken, or if negative, against.
// That's how far it is outside the range that's left to the lots. Inside that range, it's within
// half its leeway whether or not another person is taken.
pub fn pressure(owed: Int) -> Int { owed - owed.clamp(person - leeway / 2, leeway / 2) }

// Returns the pressure from a pool's age group and its month of a stay together.
pub fn Ledger.pool_pressure(self, demand: Demand) -> Int {
  pressure(@by_age_group[demand.age_group]) + pressure(@by_month[demand.place.month])
}

// With this weight, a pool whose age group is within a person of its bound outranks any that's
// under no pressure, unless its month presses the other way.
const pool_pressure_weight = 3

// The pool with the highest rank is the best one to take the next person from.
pub fn Ledger.pool_rank(self, demand: Demand) -> Int {
  owed = @by_age_group[demand.age_group] + @by_month[demand.place.month]
  owed + pool_pressure_weight * @pool_pressure(demand)
}

pub fn Ledger.charge_busy_pool(edit self, demand: Demand) {
  @make_room(demand.place.month + 1)
  @add(demand, demand.parts)
  @from_busy_pools += demand.parts
}

pub fn Ledger.take_from_busy_pool(edit self, edit demand: Demand) {
  @take_one(edit demand)
  @from_busy_pools -= person
}

fn Ledger.put_back(edit self, edit demand: Demand) {
  demand.taken -= 1
  @add(demand, person)
}

fn Ledger.take_one(edit self, edit demand: Demand) {
  demand.taken += 1
  @add(demand, -person)
}

fn Ledger.add(edit self, demand: Demand, parts: Int) {
  @total += parts
  @by_age_group[demand.age_group] += parts
  @by_month[demand.place.month] += parts
}
