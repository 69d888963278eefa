// Gathers groups into pools for a month, and spreads those taken from a pool over its groups.
//
// What a pool gives up can't depend on how its people are split into groups, since the thresholds
// decide some of those splits.

part plans

import ./fractions { Rate }
import ./shares { Rest, Share }

// The people of one age group who are in the same month of a stay.
pub data Pool {
  month: Size,
  age_group: Size,
  // This is 0 once the pool has been closed.
  people: Size,
  // Those whom no flow has taken.
  left: Size,
} where left <= people or people == 0

pub spec fn Pool.is_whole(self) -> Bool { @left == @people or @people == 0 }

// What a list of rates has an item for.
pub type RatesBy = age_group | month_of_stay

pub fn RatesBy.index(self, pool: Pool) -> Int {
  match self {
    :age_group => pool.age_group
    :month_of_stay => pool.month - 1
  }
}

// Returns what some rates ask of a pool, in parts of a person, with no rounding.
pub spec fn Pool.due(self, rates: [Rate], rates_by: RatesBy) -> Int {
  @people * (rates.get(rates_by.index(self)) else 0)
}

// The people that one flow takes from a pool. Its share is of those that earlier portions left.
// Its turn is its position among all the portions, in the order that they were given.
pub data Portion { month: Size, age_group: Size, flow: Size, share: Share, turn: ProofOnly<Size> }

// Returns how many people a pool had given before a turn.
spec fn given_before(portions: [Portion], month: Int, age_group: Int, turn: Int) -> Int {
  portions.sum(each => {
    is_earlier = each.month == month and each.age_group == age_group and each.turn < turn
    if is_earlier { each.share.parts } else { 0 }
  })
}

// A number of people for each pool, by its month and its age group.
pub spec data Census { counts: List<Count> = [] }

pub spec data Count { month: Int, age_group: Int, people: Int }

pub spec fn Census.of(self, month: Int, age_group: Int) -> Int {
  @counts.sum(each => {
    is_same_pool = each.month == month and each.age_group == age_group
    if is_same_pool { each.people } else { 0 }
  })
}

pub spec fn Census.plus(self, month: Int, age_group: Int, people: Int) -> Census {
  Census { counts: @counts + [Count { month, age_group, people }] }
}

pub type Pools {
  // By month of the stay, and then in order of age. A pool that no group is in is left out.
  pub readonly by_month: List<List<Pool>> = [],
  pub readonly portions: List<Portion> = [],
  // The people who have been added.
  pub readonly census: ProofOnly<Census> = proof_only(Census {}),
}
  claim every row in @by_month {
    every j in 0..row.size, i in 0..j { row[i].age_group < row[j].age_group }
  }
  claim every month: Size, age_group: Size {
    @census.of(month, age_group) == 0 or @reaches(month, age_group)
  }
  // A pool has left all who were added to it and haven't been given.
  claim every month, row in @by_month {
    every pool in row {
      pool.left
        == @census.of(month, pool.age_group)
          - given_before(@portions, month, pool.age_group, @portions.size)
    }
  }
  claim every turn, each in @portions { each.turn == turn and @is_unstarted(each) }
  claim every row in @by_month, pool in row {
    pool.is_whole() or (not @portions.is_empty() and pool.left > 0) or @has_run_out()
  }

// Says that a month's pools have got as far as an age group.
spec fn Pools.reaches(self, month: Int, age_group: Int) -> Bool {
  @by_month.get(month)?.last() is some(last) and age_group <= last.age_group
}

// Says that a portion has taken nobody yet, and is a share of those that its pool had left.
spec fn Pools.is_unstarted(self, portion: Portion) -> Bool {
  (month, age_group, share) = (portion.month, portion.age_group, portion.share)
  share.rest == Rest { to_come: share.whole, to_take: share.parts }
    and share.whole
      == @census.of(month, age_group) - given_before(@portions, month, age_group, portion.turn)
}

// Says that some flow has taken the last people of a pool.
pub spec fn Pools.has_run_out(self) -> Bool {
  any portion in @portions { portion.share.parts == portion.share.whole }
}

// Says that nobody has been taken from a pool that anything is still due from.
pub spec fn Pools.are_whole(self) -> Bool {
  every row in @by_month, pool in row { pool.is_whole() }
}

pub spec fn row_due(row: [Pool], rates: [Rate], rates_by: RatesBy) -> Int {
  row.sum(pool => pool.due(rates, rates_by))
}

pub spec fn Pools.due(self, rates: [Rate], rates_by: RatesBy) -> Int {
  @by_month.sum(row => row_due(row, rates, rates_by))
}

// Returns how many people a flow has been given.
pub spec fn Pools.given(self, flow: Int) -> Int {
  @portions.sum(portion => if portion.flow == flow { portion.share.parts } else { 0 })
}

pub spec fn are_for_first_flow(portions: [Portion]) -> Bool {
  every portion in portions { portion.flow == 0 }
}

pub fn Pools.new() -> Pools { Pools {} }

// Empties the pools, and keeps their memory for the next use.
pub fn Pools.clear(edit self) {
  for edit row in @by_month { row.clear() }
  @portions.clear()
  @census = proof_only(Census {})
}

// Groups have to be added youngest first, and before anyone is given to a flow.
pub inline fn Pools.add(edit self, month: Size, age_group: Size, people: Size) {
  require @portions.is_empty()
  require (@by_month.get(month)?.last()?.age_group else 0) <= age_group

  claim every rates: List<Rate> {
    @due(rates, :age_group)
      == (old self).due(rates, :age_group) + people * (rates.get(age_group) else 0)
  }

  claim @census == (old @census).plus(month, age_group, people)

  @census = proof_only(@census.plus(month, age_group, people))
  @by_month.grow_to(month + 1, [])
  edit row = @by_month[month]
  if edit row.last() is some(last) and last.age_group == age_group {
    last.people += people
    last.left += people
  } else {
    row.push(Pool { month, age_group, people, left: people })
  }
}

// Takes back some of the people who were added.
pub fn Pools.remove(edit self, month: Size, age_group: Size, people: Size) {
  require @portions.is_empty()

  edit row = @by_month[month]
  edit pool = row[row.partition_point(each => each.age_group < age_group)]
  pool.left -= people
  pool.people -= people
  @census = proof_only(@census.plus(month, pool.age_group, -people))
}

// Where a pool is in `by_month`.
pub data Place { month: Size, at: Size }

pub spec fn Pools.find(self, place: Place) -> Pool? { @by_month.get(place.month)?.get(place.at) }

pub spec fn Pools.are_whole_except(self, place: Place) -> Bool {
  every month, row in @by_month {
    every at, pool in row { pool.is_whole() or (month == place.month and at == place.at) }
  }
}

pub fn Pools.at(self, place: Place) -> Pool { @by_month[place.month][place.at] }

// Gives a flow some of the people who are left in a pool. `seed` decides which it gets.
pub fn Pools.give(edit self, place: Place, flow: Size, people: Size, seed: u64) {
  claim every each: Int {
    @given(each) == (old self).given(each) + if each == flow { people } else { 0 }
  }

  claim every rates: List<Rate>, rates_by: RatesBy {
    @due(rates, rates_by) == (old self).due(rates, rates_by)
  }

  claim if (old self).are_whole_except(place) { @are_whole_except(place) }
  claim if flow == 0 and are_for_first_flow(old @portions) { are_for_first_flow(@portions) }
  claim if (old self).has_run_out() { @has_run_out() }

  if people == 0 { return }
  edit pool = @by_month[place.month][place.at]
  share = Share.new(people, pool.left, seed)
  pool.left -= people
  turn: ProofOnly<Size> = proof_only(@portions.size)
  @portions.push(Portion { month: place.month, age_group: pool.age_group, flow, share, turn })
}

// Says that nothing more is due from a pool that's been shared out.
pub fn Pools.close(edit self, place: Place) {
  claim every rates: List<Rate>, rates_by: RatesBy {
    @due(rates, rates_by)
      == (old self).due(rates, rates_by) - (old self).at(place).due(rates, rates_by)
  }

  claim if (old self).are_whole_except(place) { @are_whole() }

  @by_month[place.month][place.at].people = 0
}
