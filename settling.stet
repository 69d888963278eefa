// Settles a flow's month by lots: how many whole people it takes, and from which pools.
//
// If each age group and month of a stay were rounded by itself, a hundred of them could hold back a
// hundred people. So the total decides how many are taken, and lots decide who. The others tilt the
// lots, and only overrule them near their bounds. If they chose outright, a pool of one person
// would give as often as a pool of two, and an origin's share would depend on whose company its
// people were in.

part of ledgers

// What the other flows that draw on the same people are owed in all.
pub data Others { total: Int = 0, from_busy_pools: Int = 0, by_age_group: List<Int> }

pub fn Others.add(edit self, owed: Ledger, sign: Int) {
  @total += sign * owed.total
  @from_busy_pools += sign * owed.from_busy_pools
  for at, parts in owed.by_age_group { @by_age_group[at] += sign * parts }
}

// What a flow has to allow for when it's one of several. Otherwise routes with the same rates would
// all hold back together, and then all take someone at once.
pub data Competition {
  others: Others,
  // What they and this flow were owed in all as the year began.
  joint_opening: Int,
}

// Charges a demand that's going to be settled.
pub fn Ledger.charge(edit self, edit demand: Demand) {
  claim @total + demand.taken * person == old @total + old demand.taken * person + old demand.parts
  claim demand.most == old demand.most and demand.place == old demand.place
  claim @total >= old @total

  // One whole person goes into the lots too. Otherwise a crowded pool that happened to have little
  // left over would leave the small ones to round the total up.
  if demand.least > 0 {
    demand.least -= 1
    demand.taken -= 1
    demand.parts += person
  }

  @add(demand, demand.parts)
}

// Rounds a month's demands. `earlier` is the ledger as it was before they were charged.
pub fn Ledger.settle(
  edit self,
  edit demands: [Demand],
  earlier: Ledger,
  competition: Competition,
  edit rng: random.Rng,
) {
  // Whoever is taken comes off the total, which ends within its leeway if there are enough people.
  claim @total + taken(demands) * person == old @total + taken(old demands) * person
  claim @total < @ceiling() or are_exhausted(demands)
  claim @total >= min(old @total, @floor())
  claim if (old self).can_catch_up(spare(old demands)) { @total < @ceiling() }
  claim every at, demand in demands {
    demand.most == (old demands)[at].most and demand.place == (old demands)[at].place
  }

  // These pools make up for the busy ones by at most a quarter of what's due from them, so that
  // their people's chances stay near the rates.
  due = @total - earlier.total
  @from_busy_pools -= @from_busy_pools.clamp(-due / 4, due / 4)
  for at in @draw_lots(demands, earlier, competition, edit rng) {
    edit demand = demands[at]
    if demand.taken < demand.most and @rounds_up(@total, competition) { @take_one(edit demand) }
  }

  @even_out(edit demands)
  @hold_back(edit demands, competition)
  while @exchange_one(edit demands) {}
  @top_up(edit demands, competition)
}

// Rounds a flow that's alone to the nearest person. Among others, what they're all owed counts as
// much as what it is. A positive `lean` has it rounded up sooner.
fn Ledger.rounds_up(self, total: Int, competition: Competition, lean: Int = 0) -> Bool {
  claim if result { total - person >= @floor() } else { total < @ceiling() }

  others = competition.others
  joint = Joint { total: total + others.total, opening: competition.joint_opening }
  own = total - @from_busy_pools
  all = joint.total - (@from_busy_pools + others.from_busy_pools).clamp(-leeway / 2, leeway / 2)
  @should_take(total, joint, (own + all) / 2 + lean >= half)
}

// Returns the position of a demand for each person whom the total calls for.
fn Ledger.draw_lots(
  self,
  demands: [Demand],
  earlier: Ledger,
  competition: Competition,
  edit rng: random.Rng,
) -> List<Size> {
  var count = 0
  while @rounds_up(@total - count * person, competition) { count += 1 }
  if count == 0 { return [] }

  by_age_group = tilts(@by_age_group, earlier.by_age_group, competition.others.by_age_group)
  by_month = tilts(@by_month, earlier.by_month, [])
  weights =
    demands.map(each => each.weight * by_age_group[each.age_group] * by_month[each.place.month])
  draw_by_weight(weights, count, edit rng)
}

// Returns the boosts for some amounts that are owed. What the other flows are owed counts a little,
// so that thin routes spread their people over the age groups between them.
fn tilts(now: [Int], earlier: [Int], others: [Int]) -> List<F64> {
  behind = List.filled_by(now.size, at => {
    (earlier.get(at) else 0) + (others.get(at) else 0).clamp(-person, person) / 2
  })

  boosts(behind, List.filled_by(now.size, at => now[at] - (earlier.get(at) else 0)))
}

// Mends in one pass most of what the lots left uneven, since the later steps look through all the
// demands for each person.
fn Ledger.even_out(edit self, edit demands: [Demand]) {
  for edit demand in demands {
    if demand.taken > demand.least {
      @put_back(edit demand)
      if @pool_pressure(demand) + max(pressure(@total), 0) >= -half { @take_one(edit demand) }
    }

    can_take = demand.taken < demand.most and @has_leeway()
    if can_take and @pressure_to_overrule_lots(demand) + min(pressure(@total), 0) > half {
      @take_one(edit demand)
    }
  }
}

// This and `top_up` use the total's leeway, where the nearest whole person would favor an age group
// or a month of a stay, or pass one over.
fn Ledger.hold_back(edit self, edit demands: [Demand], competition: Competition) {
  while @furthest_ahead(demands) is some(at) {
    edit demand = demands[at]
    @put_back(edit demand)
    if @rounds_up(@total, competition, 2 * @pool_pressure(demand) + @pool_lag(demand)) {
      @take_one(edit demand)
      return
    }
  }
}

fn Ledger.top_up(edit self, edit demands: [Demand], competition: Competition) {
  while @furthest_behind(demands) is some(at) {
    edit demand = demands[at]
    if not @rounds_up(
      @total,
      competition,
      2 * @pressure_to_overrule_lots(demand) + @pool_lag(demand),
    ) {
      return
    }

    @take_one(edit demand)
  }
}

// Puts back the person who's least due, if someone else is a clearly better choice. Each exchange
// leaves the ledger more even, so they can't go on for ever.
fn Ledger.exchange_one(edit self, edit demands: [Demand]) -> Bool {
  from = @furthest_ahead(demands) else return false
  @put_back(edit demands[from])

  to = @furthest_behind(demands) else panic("someone was just put back")
  is_better = @pressure_to_overrule_lots(demands[to]) > @pool_pressure(demands[from]) + half
  @take_one(edit demands[if is_better { to } else { from }])
  is_better
}

// The ranks of pools that are under no pressure span 4 people. So this puts a reserve ahead of most
// of those, but not of one whose age group has reached its bound.
const reserve_head_start = 3 * person

// Returns the pool to take someone from. A tie goes to the later one, which people will move into.
fn Ledger.furthest_behind(self, demands: [Demand]) -> Size? {
  claim if result is some(at) {
    demands[at].taken < demands[at].most
  } else {
    are_exhausted(demands)
  }

  var best: Size? = none, highest = Int.min_value()
  for at, each in demands {
    invariant if best is some(found) {
      found < at and demands[found].taken < demands[found].most
    } else {
      highest == Int.min_value() and are_exhausted(demands[..at])
    }

    rank = @pool_rank(each) + if each.is_reserve { reserve_head_start } else { 0 }
    if each.taken < each.most and rank >= highest { (best, highest) = (at, rank) }
  }

  best
}

fn Ledger.furthest_ahead(self, demands: [Demand]) -> Size? {
  var best: Size? = none, lowest = Int.max_value()
  for at, each in demands {
    if each.taken > each.least and @pool_rank(each) < lowest {
      (best, lowest) = (at, @pool_rank(each))
    }
  }

  best
}

// Returns the pressure to take someone whom the lots didn't choose. The reserves are turned to half
// a person sooner than the other pools.
fn Ledger.pressure_to_overrule_lots(self, demand: Demand) -> Int {
  @pool_pressure(demand) - if demand.is_reserve { 0 } else { half }
}

// Returns how much further behind a pool's age group and month are than those that have strayed
// furthest either way. Other pools then hold back for one that's far behind, or the total would
// have no leeway left when that one next has people.
fn Ledger.pool_lag(self, demand: Demand) -> Int {
  lag_behind_extremes(@by_age_group, demand.age_group)
    + lag_behind_extremes(@by_month, demand.place.month)
}

fn lag_behind_extremes(owed: [Int], at: Size) -> Int {
  var highest = owed[at], lowest = owed[at]
  for each in owed { (highest, lowest) = (max(highest, each), min(lowest, each)) }
  2 * past_half_leeway(owed[at]) - past_half_leeway(highest) - past_half_leeway(lowest)
}

fn past_half_leeway(owed: Int) -> Int { owed - owed.clamp(-leeway / 2, leeway / 2) }
