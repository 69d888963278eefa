// Rounds one flow, so that its total, each age group and each month of a stay all keep close to
// what's been due over the run.
//
// If each of those were rounded by itself, a hundred of them could hold back a hundred people. So
// the total decides how many are taken, and lots decide who. The others tilt the lots, and only
// overrule them near their bounds. If they chose outright, a pool of one person would give as often
// as a pool of two, and an origin's share would depend on whose company its people were in.

import random
import ./fractions { Rate, person, rate_scale }
import ./lots { boosts, draw_by_weight }
import ./pools { Place, Pool, Pools }

const half = person / 2

// The furthest that a total may get ahead or behind, both over the run and in one year.
const leeway = 3 * person

type WithinLeeway = Int where -leeway <= it <= leeway

// A pool that takes the total past a multiple of this is settled, even if it's not in the month's
// sample. A total's ceiling has to be such a multiple, or a total could pass it unseen.
const mark = person / 16

// What a flow asks of one pool this month, and how many it takes.
pub data Demand {
  place: Place,
  age_group: Size,
  // Those who are taken however it's rounded.
  least: Size,
  // What's due beyond those.
  parts: Size,
  most: Size,
  taken: Size,
  // Its chance in the lots, before they're tilted.
  weight: F64 = 0.0,
  // Whether it's among the first to be turned to when the lots are overruled. That goes by its
  // weight too.
  is_reserve: Bool = false,
} where least <= taken <= most

// It starts with the whole people that are due, or as many of them as are left.
pub fn Demand.new(pool: Pool, place: Place, rate: Rate) -> Demand {
  claim result.taken * person + result.parts == pool.people * rate
  claim result.most == pool.left and result.place == place
  claim if pool.left == pool.people { result.parts <= (result.most - result.taken) * person }
  claim if pool.left == pool.people and rate == rate_scale { result.least == pool.people }

  // The pool is divided first, since `people * rate` might not fit in an Int.
  parts = pool.people % person * rate
  due = pool.people / person * rate + parts / person
  least = min(due, pool.left)
  Demand {
    place,
    age_group: pool.age_group,
    least,
    parts: (due - least) * person + parts % person,
    most: pool.left,
    taken: least,
  }
}

// Says that a demand may take all who are left in a pool that had people.
pub spec fn Demand.is_for(self, pools: Pools) -> Bool {
  pools.find(@place) is some(pool) and pool.people > 0 and pool.left == @most
}

pub spec fn taken(demands: [Demand]) -> Int { demands.sum(demand => demand.taken) }

// Returns how many more people the demands could take.
pub spec fn spare(demands: [Demand]) -> Int { demands.sum(demand => demand.most - demand.taken) }

pub spec fn are_exhausted(demands: [Demand]) -> Bool {
  every demand in demands { demand.taken == demand.most }
}

// What's been due less what's been taken.
pub type Ledger {
  pub readonly total: Int = 0,
  // The total as the year began, or the nearest to it that's within the leeway.
  pub readonly opening: WithinLeeway = 0,
  pub readonly by_age_group: List<Int>,
  pub readonly by_month: List<Int> = [],
  // The part of the total that's left over from sharing out busy pools. The other pools only make
  // it up slowly, or the few in them would be taken to pay for the rounding of the many.
  shared: Int = 0,
}

// What the other flows that draw on the same people are owed in all. Each rounds against that, or
// routes with the same rates would all hold back together, and then all take someone at once.
pub data Others {
  total: Int = 0,
  shared: Int = 0,
  by_age_group: List<Int> = [],
  // What all the flows were owed as the year began, with none left out.
  joint_opening: Int,
}

pub fn Others.add(edit self, owed: Ledger, sign: Int) {
  @total += sign * owed.total
  @shared += sign * owed.shared
  for at, parts in owed.by_age_group { @by_age_group[at] += sign * parts }
}

// The total is kept from `floor` up to just under `ceiling`.
fn Ledger.floor(self) -> Int { max(@opening, 0) - leeway }

fn Ledger.ceiling(self) -> Int { min(@opening.floor_div(mark), 0) * mark + leeway }

// Says that taking some more people would be enough to have the total under its ceiling.
pub spec fn Ledger.can_catch_up(self, people: Int) -> Bool { @total < @ceiling() + people * person }

pub spec fn Ledger.is_ahead(self) -> Bool { @total < @floor() }

// This spells out the promised bounds, so that a wider `leeway` couldn't loosen the claims.
pub spec fn Ledger.is_within_leeway(self) -> Bool {
  @floor() <= @total < @ceiling()
    and -3 * person <= @total <= 3 * person
    and -3 * person <= @total - @opening <= 3 * person
}

pub fn Ledger.new(age_groups: Size) -> Ledger {
  Ledger { by_age_group: List.filled(age_groups, 0) }
}

pub fn Ledger.start_year(edit self) {
  claim if (old self).is_within_leeway() { @opening == @total and @is_within_leeway() }

  @opening = @total.clamp(-leeway, leeway)
}

// Returns whether to take another person when the total is `total`. The bounds decide that if they
// can, and the flow's own come first.
fn Ledger.should_take(self, total: Int, others: Others, would_rather: Bool) -> Bool {
  claim if result { total - person >= @floor() } else { total < @ceiling() }

  if total >= @ceiling() { return true }
  if total - person < @floor() { return false }

  // A region's routes are promised 5 people together. They only use 3 by choice, which leaves room
  // for those that reach their own bounds.
  joint = total + others.total
  if joint >= min(others.joint_opening, 0) + leeway { return true }
  if joint - person < max(others.joint_opening, 0) - leeway { return false }
  would_rather
}

// Rounds a flow that's alone to the nearest person. Among others, what they're all owed counts as
// much as what it is. A positive `lean` has it rounded up sooner.
fn Ledger.rounds_up(self, total: Int, others: Others, lean: Int = 0) -> Bool {
  claim if result { total - person >= @floor() } else { total < @ceiling() }

  own = total - @shared
  joint = total + others.total - (@shared + others.shared).clamp(-leeway / 2, leeway / 2)
  @should_take(total, others, (own + joint) / 2 + lean >= half)
}

// Has to be called before anything is charged to those months of a stay.
pub fn Ledger.make_room(edit self, months: Size) { @by_month.grow_to(months, 0) }

// Charges what's due from a pool, unless the total would pass a mark, and returns whether it did.
pub fn Ledger.charge_if_slight(edit self, pool: Pool, due: i128) -> Bool {
  claim @total == old @total + if result { due } else { 0 }
  claim if due >= 0 { @total.floor_div(mark) == (old @total).floor_div(mark) }

  if @total.floor_mod(mark) + due >= mark { return false }
  @total += Int(due)
  @by_age_group[pool.age_group] += Int(due)
  @by_month[pool.month] += Int(due)
  true
}

// Charges a demand that's going to be settled.
pub fn Ledger.charge(edit self, edit demand: Demand) {
  claim @total + demand.taken * person == old @total + old demand.taken * person + old demand.parts
  claim demand.most == old demand.most and demand.place == old demand.place
  claim @total >= old @total

  // One whole person goes into the lots too. Otherwise a crowded pool that happened to have little
  // left over would leave the small ones to round the total up.
  if demand.least > 0 {
    demand.least -= 1
    demand.taken -= 1
    demand.parts += person
  }

  @add(demand, demand.parts)
}

// Rounds a month's demands. `earlier` is the ledger as it was before they were charged.
pub fn Ledger.settle(
  edit self,
  edit demands: [Demand],
  earlier: Ledger,
  others: Others,
  edit rng: random.Rng,
) {
  // Whoever is taken comes off the total, which ends within its leeway if there are enough people.
  claim @total + taken(demands) * person == old @total + taken(old demands) * person
  claim @total < @ceiling() or are_exhausted(demands)
  claim @total >= min(old @total, @floor())
  claim if (old self).can_catch_up(spare(old demands)) { @total < @ceiling() }
  claim every at, demand in demands {
    demand.most == (old demands)[at].most and demand.place == (old demands)[at].place
  }

  due = @total - earlier.total
  @shared -= @shared.clamp(-due / 4, due / 4)
  for at in @draw_lots(demands, earlier, others, edit rng) {
    edit demand = demands[at]
    if demand.taken < demand.most and @rounds_up(@total, others) { @take_one(edit demand) }
  }

  @even_out(edit demands)
  @hold_back(edit demands, others)
  while @exchange_one(edit demands) {}
  @top_up(edit demands, others)
}

// Returns the position of a demand for each person whom the total calls for.
fn Ledger.draw_lots(
  self,
  demands: [Demand],
  earlier: Ledger,
  others: Others,
  edit rng: random.Rng,
) -> List<Size> {
  var count = 0
  while @rounds_up(@total - count * person, others) { count += 1 }
  if count == 0 { return [] }

  by_age_group = tilts(@by_age_group, earlier.by_age_group, others.by_age_group)
  by_month = tilts(@by_month, earlier.by_month, [])
  weights =
    demands.map(each => each.weight * by_age_group[each.age_group] * by_month[each.place.month])
  draw_by_weight(weights, count, edit rng)
}

// Returns the boosts for some amounts that are owed. What the other flows are owed counts a little,
// so that thin routes spread their people over the age groups between them.
fn tilts(now: [Int], earlier: [Int], others: [Int]) -> List<F64> {
  behind = List.filled_by(now.size, at => {
    (earlier.get(at) else 0) + (others.get(at) else 0).clamp(-person, person) / 2
  })

  boosts(behind, List.filled_by(now.size, at => now[at] - (earlier.get(at) else 0)))
}

// Mends in one pass most of what the lots left uneven, since the later steps look through all the
// demands for each person.
fn Ledger.even_out(edit self, edit demands: [Demand]) {
  for edit demand in demands {
    if demand.taken > demand.least {
      @put_back(edit demand)
      if @urgency(demand) + max(excess(@total), 0) >= -half { @take_one(edit demand) }
    }

    can_take = demand.taken < demand.most and @total - person >= @floor()
    if can_take and @need(demand) + min(excess(@total), 0) > half { @take_one(edit demand) }
  }
}

// This and `top_up` use the total's leeway, where the nearest whole person would favor an age group
// or a month of a stay, or pass one over.
fn Ledger.hold_back(edit self, edit demands: [Demand], others: Others) {
  while @furthest_ahead(demands) is some(at) {
    edit demand = demands[at]
    @put_back(edit demand)
    if @rounds_up(@total, others, 2 * @urgency(demand) + @strain(demand)) {
      @take_one(edit demand)
      return
    }
  }
}

fn Ledger.top_up(edit self, edit demands: [Demand], others: Others) {
  while @furthest_behind(demands) is some(at) {
    edit demand = demands[at]
    if not @rounds_up(@total, others, 2 * @need(demand) + @strain(demand)) { return }
    @take_one(edit demand)
  }
}

// Puts back the person who's least due, if someone else is a clearly better choice. Each exchange
// leaves the ledger more even, so they can't go on for ever.
fn Ledger.exchange_one(edit self, edit demands: [Demand]) -> Bool {
  from = @furthest_ahead(demands) else return false
  @put_back(edit demands[from])

  to = @furthest_behind(demands) else panic("someone was just put back")
  is_better = @need(demands[to]) > @urgency(demands[from]) + half
  @take_one(edit demands[if is_better { to } else { from }])
  is_better
}

// Returns the pool to take someone from. A tie goes to the later one, which people will move into.
fn Ledger.furthest_behind(self, demands: [Demand]) -> Size? {
  claim if result is some(at) {
    demands[at].taken < demands[at].most
  } else {
    are_exhausted(demands)
  }

  var best: Size? = none, highest = Int.min_value()
  for at, each in demands {
    invariant if best is some(found) {
      found < at and demands[found].taken < demands[found].most
    } else {
      highest == Int.min_value() and are_exhausted(demands[..at])
    }

    priority = @priority(each) + if each.is_reserve { 3 * person } else { 0 }
    if each.taken < each.most and priority >= highest { (best, highest) = (at, priority) }
  }

  best
}

fn Ledger.furthest_ahead(self, demands: [Demand]) -> Size? {
  var best: Size? = none, lowest = Int.max_value()
  for at, each in demands {
    if each.taken > each.least and @priority(each) < lowest {
      (best, lowest) = (at, @priority(each))
    }
  }

  best
}

// Returns how strong a claim a pool has to be taken from next.
fn Ledger.priority(self, demand: Demand) -> Int {
  @by_age_group[demand.age_group] + @by_month[demand.place.month] + 3 * @urgency(demand)
}

// How strong a claim a flow has on the next person of a pool that's being shared out.
pub data Bid { is_overdue: Bool, has_leeway: Bool, priority: Int }

Bid is Ordered

pub fn Ledger.bid(self, demand: Demand) -> Bid {
  Bid {
    is_overdue: @total >= @ceiling(),
    has_leeway: @total - person >= @floor(),
    priority: @total + 4 * excess(@total) + @priority(demand),
  }
}

// Returns whether the highest bidder takes the next person of a pool that's being shared out. The
// lots are for that if `luck` is positive.
pub fn Ledger.wants_shared(self, demand: Demand, others: Others, luck: Int) -> Bool {
  claim if result { @total - person >= @floor() } else { @total < @ceiling() }

  lean = excess(@total) + excess(@total + others.total) + @urgency(demand)
  @should_take(@total, others, luck + 2 * lean > 0)
}

// Returns how much a pool's age group and month call for taking someone, or if negative, against.
fn Ledger.urgency(self, demand: Demand) -> Int {
  excess(@by_age_group[demand.age_group]) + excess(@by_month[demand.place.month])
}

// Returns how much they call for taking someone whom the lots didn't choose.
fn Ledger.need(self, demand: Demand) -> Int {
  @urgency(demand) - if demand.is_reserve { 0 } else { half }
}

// Returns how far an amount is outside the range that's left to the lots. Inside it, it's within
// half its leeway whether or not another person is taken.
fn excess(owed: Int) -> Int { owed - owed.clamp(person - leeway / 2, leeway / 2) }

// Returns how much further behind a pool's age group and month are than those that have strayed
// furthest either way. Other pools then hold back for one that's far behind, or the total would
// have no leeway left when that one next has people.
fn Ledger.strain(self, demand: Demand) -> Int {
  strain(@by_age_group, demand.age_group) + strain(@by_month, demand.place.month)
}

fn strain(owed: [Int], at: Size) -> Int {
  var highest = owed[at], lowest = owed[at]
  for each in owed { (highest, lowest) = (max(highest, each), min(lowest, each)) }
  2 * strayed(owed[at]) - strayed(highest) - strayed(lowest)
}

fn strayed(owed: Int) -> Int { owed - owed.clamp(-leeway / 2, leeway / 2) }

// These two are for a pool that's being shared out.
pub fn Ledger.charge_shared(edit self, demand: Demand) {
  @make_room(demand.place.month + 1)
  @add(demand, demand.parts)
  @shared += demand.parts
}

pub fn Ledger.take_shared(edit self, edit demand: Demand) {
  @take_one(edit demand)
  @shared -= person
}

fn Ledger.put_back(edit self, edit demand: Demand) {
  demand.taken -= 1
  @add(demand, person)
}

fn Ledger.take_one(edit self, edit demand: Demand) {
  demand.taken += 1
  @add(demand, -person)
}

fn Ledger.add(edit self, demand: Demand, parts: Int) {
  @total += parts
  @by_age_group[demand.age_group] += parts
  @by_month[demand.place.month] += parts
}
