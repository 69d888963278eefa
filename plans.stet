// Spreads those taken from a pool over its groups.

part of pools

// The portions that some pools have given, by month of the stay.
pub type Plan {
  by_month: List<Queue>,
  // The people of the pools who have yet to be drawn from.
  pub readonly undrawn: ProofOnly<Census>,
}
  claim every queue in @by_month { are_by_age(queue.portions) }
  claim every month, queue in @by_month {
    every at, portion in queue.portions {
      expected(queue.portions, at) == @undrawn.of(month, portion.age_group)
    }
  }

// Portions in order of age. Those before `next` are for age groups that have been passed.
type Queue { portions: List<Portion> = [], next: Size = 0 }

spec fn are_by_age(portions: [Portion]) -> Bool {
  every j in 0..portions.size, i in 0..j { portions[i].age_group <= portions[j].age_group }
}

spec fn to_take_from(portions: [Portion], age_group: Int) -> Int {
  portions.sum(each => if each.age_group == age_group { each.share.rest.to_take } else { 0 })
}

spec fn to_take_for(portions: [Portion], flow: Int) -> Int {
  portions.sum(each => if each.flow == flow { each.share.rest.to_take } else { 0 })
}

// Returns how many more people a portion expects its pool to have: those that it will draw from,
// and those that the portions ahead of it will take first.
spec fn expected(portions: [Portion], at: Int) -> Int {
  portion = portions.get(at) else return 0
  portion.share.rest.to_come + to_take_from(portions[..at], portion.age_group)
}

// Returns how many of the people that a flow was given it has yet to take.
pub spec fn Plan.to_take(self, flow: Int) -> Int {
  @by_month.sum(queue => to_take_for(queue.portions, flow))
}

pub spec fn Plan.has_one_flow(self) -> Bool {
  every queue in @by_month { are_for_first_flow(queue.portions) }
}

pub spec fn Plan.is_finished(self) -> Bool {
  every month: Size, age_group: Size { @undrawn.of(month, age_group) == 0 }
}

// Once a pool's people have all been drawn from, every flow has just the number that it was given,
// however those people were split into groups.
pub proof fn a_finished_plan_has_taken_all(plan: Plan) {
  require plan.is_finished()

  claim every flow: Int { plan.to_take(flow) == 0 }

  prove every queue in plan.by_month {
    every each in queue.portions { each.share.rest.to_take == 0 }
  } by {
    nothing_is_left(queue.portions, queue.portions.size)
  }
}

proof fn nothing_is_left(portions: [Portion], count: Int) {
  require 0 <= count <= portions.size
  require every at in 0..portions.size { expected(portions, at) == 0 }

  claim every at in 0..count { portions[at].share.rest.to_take == 0 }

  if count > 0 { nothing_is_left(portions, count - 1) }
}

spec fn are_in_turn(portions: [Portion]) -> Bool {
  every j in 0..portions.size, i in 0..j { comes_before(portions[i], portions[j]) }
}

spec fn comes_before(a: Portion, b: Portion) -> Bool {
  a.age_group < b.age_group or (a.age_group == b.age_group and a.turn < b.turn)
}

// In a queue, the portions ahead of one are those that its pool gave before it.
proof fn earlier_turns_are_ahead(portions: [Portion], month: Int, at: Int) {
  require 0 <= at < portions.size and are_in_turn(portions)
  require every each in portions {
    each.month == month and each.share.rest.to_take == each.share.parts
  }

  claim to_take_from(portions[..at], portions[at].age_group)
    == given_before(portions, month, portions[at].age_group, portions[at].turn)

  portion = portions[at]
  prove given_before(portions[at..], month, portion.age_group, portion.turn) == 0
}

pub fn Pools.plan(self) -> Plan {
  claim if are_for_first_flow(@portions) { result.has_one_flow() }
  claim identical(result.undrawn, @census)
  claim every flow: Int { result.to_take(flow) == @given(flow) }

  var by_month = @by_month.map(_ => Queue {})
  sorted = @portions.sorted_by(each => each.age_group)
  prove are_in_turn(sorted)
  prove every each in sorted { @is_unstarted(each) }
  prove every flow: Int { to_take_for(sorted, flow) == @given(flow) }
  prove every month: Size, age_group: Size, turn: Size {
    given_before(sorted, month, age_group, turn) == given_before(@portions, month, age_group, turn)
  }

  for at, portion in sorted {
    invariant every month, queue in by_month {
      are_in_turn(queue.portions) and every each in queue.portions {
        each.month == month
          and @is_unstarted(each)
          and every later in at..sorted.size { comes_before(each, sorted[later]) }
      }
    }

    invariant every month in 0..by_month.size, age_group: Size, turn: Size {
      given_before(by_month[month].portions, month, age_group, turn)
        == given_before(sorted[..at], month, age_group, turn)
    }

    invariant every flow: Int {
      by_month.sum(queue => to_take_for(queue.portions, flow)) == to_take_for(sorted[..at], flow)
    }

    by_month[portion.month].portions.push(portion)
  }

  prove every month in 0..by_month.size, at in 0..by_month[month].portions.size {
    expected(by_month[month].portions, at)
      == @census.of(month, by_month[month].portions[at].age_group)
  } by {
    earlier_turns_are_ahead(by_month[month].portions, month, at)
  }

  Plan { by_month, undrawn: @census }
}

pub data Drawn { flow: Size, people: Size }

pub spec fn drawn_for(all: [Drawn], flow: Int) -> Int {
  all.sum(drawn => if drawn.flow == flow { drawn.people } else { 0 })
}

// Returns whom the flows take from one group. Groups have to be drawn from youngest first.
pub inline fn Plan.draw(edit self, month: Size, age_group: Size, people: Size) -> List<Drawn> {
  claim result.sum(drawn => drawn.people) <= people
  claim if (old self).has_one_flow() { @has_one_flow() and result.all(drawn => drawn.flow == 0) }
  claim @undrawn == (old @undrawn).plus(month, age_group, -people)
  claim every flow: Int {
    @to_take(flow) + drawn_for(result, flow) == (old self).to_take(flow)
  }

  @undrawn = proof_only(@undrawn.plus(month, age_group, -people))
  @by_month[month].draw(age_group, people)
}

inline fn Queue.draw(edit self, age_group: Size, people: Size) -> List<Drawn> {
  require @next == 0 or @portions[@next - 1].age_group < age_group
  proved require are_by_age(@portions)

  claim result.sum(drawn => drawn.people) <= people
  claim if are_for_first_flow(old @portions) {
    are_for_first_flow(@portions) and result.all(drawn => drawn.flow == 0)
  }

  claim @portions.size == old @portions.size
  claim every at, each in @portions {
    each.age_group == (old @portions)[at].age_group
      and expected(@portions, at)
        == expected(old @portions, at) - if each.age_group == age_group { people } else { 0 }
  }

  claim every flow: Int {
    to_take_for(@portions, flow) + drawn_for(result, flow) == to_take_for(old @portions, flow)
  }

  while @portions.get(@next) is some(first) and first.age_group < age_group {
    invariant @next == 0 or @portions[@next - 1].age_group < age_group

    @next += 1
  }

  var all = List<Drawn>(), remaining = people, at = @next
  while at < @portions.size and @portions[at].age_group == age_group {
    invariant all.sum(drawn => drawn.people) + remaining == people
    invariant @portions.size == old @portions.size and @next <= at <= @portions.size
    invariant every i, each in @portions {
      each.age_group == (old @portions)[i].age_group
        and (@next <= i < at or each.share == (old @portions)[i].share)
    }

    invariant every i in @next..at { @portions[i].age_group == age_group }
    invariant every i, each in @portions {
      gone = if each.age_group != age_group {
        0
      } else if i < at {
        people
      } else {
        people - remaining
      }

      expected(@portions, i) == expected(old @portions, i) - gone
    }

    invariant every flow: Int {
      to_take_for(@portions, flow) + drawn_for(all, flow) == to_take_for(old @portions, flow)
    }

    edit portion = @portions[at]
    taken = portion.share.draw(remaining)
    if taken > 0 { all.push(Drawn { flow: portion.flow, people: taken }) }
    remaining -= taken
    at += 1
  }

  all
}
