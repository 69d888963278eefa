// Gathers groups into pools for a month, and spreads those taken from a pool over its groups.
//
// What a pool gives up can't depend on how its people are split into groups, since the thresholds
// decide some of those splits.

import ./rounding { Fraction, Rate, Share }

// The people of one age group who are in the same month of a stay.
pub data Pool {
  month: Size,
  age_group: Size,
  people: Size,
  // Those whom no flow has taken.
  left: Size,
} where left <= people

// What a list of rates has an item for.
pub type RatesBy = age_group | month_of_stay

pub fn RatesBy.index(self, pool: Pool) -> Int {
  match self {
    :age_group => pool.age_group
    :month_of_stay => pool.month - 1
  }
}

// Returns what some rates ask of a pool, in parts of a person, with no rounding.
pub spec fn Pool.due(self, rates: [Rate], rates_by: RatesBy) -> Int {
  @people * (rates.get(rates_by.index(self)) else 0)
}

// The people that one flow takes from a pool. Its share is of those that earlier portions left.
pub data Portion { month: Size, age_group: Size, flow: Size, share: Share }

pub type Pools {
  // By month of the stay, and then in order of age. A pool that no group is in is left out.
  pub readonly by_month: List<List<Pool>> = [],
  pub readonly portions: List<Portion> = [],
}
  claim every row in @by_month, pool in row {
    pool.left == pool.people or (not @portions.is_empty() and pool.left > 0) or @has_run_out()
  }

// Says that some flow has taken the last people of a pool.
pub spec fn Pools.has_run_out(self) -> Bool {
  any portion in @portions { portion.share.parts == portion.share.whole }
}

// Says that nobody has been taken from a pool that anything is still due from.
pub spec fn Pools.are_whole(self) -> Bool {
  every row in @by_month, pool in row { pool.left == pool.people }
}

pub spec fn row_due(row: [Pool], rates: [Rate], rates_by: RatesBy) -> Int {
  row.sum(pool => pool.due(rates, rates_by))
}

pub spec fn Pools.due(self, rates: [Rate], rates_by: RatesBy) -> Int {
  @by_month.sum(row => row_due(row, rates, rates_by))
}

// Returns how many people a flow has been given.
pub spec fn Pools.given(self, flow: Int) -> Int {
  @portions.sum(portion => if portion.flow == flow { portion.share.parts } else { 0 })
}

pub fn Pools.new() -> Pools { Pools {} }

// Empties the pools, and keeps their memory for the next use.
pub fn Pools.clear(edit self) {
  for edit row in @by_month { row.clear() }
  @portions.clear()
}

// Groups have to be added youngest first.
pub inline fn Pools.add(edit self, month: Size, age_group: Size, people: Size) {
  @by_month.grow_to(month + 1, [])
  edit row = @by_month[month]
  if edit row.last() is some(last) and last.age_group == age_group {
    last.people += people
    last.left += people
  } else {
    row.push(Pool { month, age_group, people, left: people })
  }
}

// Takes back some of the people who were added.
pub fn Pools.remove(edit self, month: Size, age_group: Size, people: Size) {
  require @portions.is_empty()

  edit row = @by_month[month]
  edit pool = row[row.partition_point(each => each.age_group < age_group)]
  pool.left -= people
  pool.people -= people
}

// Where a pool is in `by_month`.
pub data Place { month: Size, at: Size }

pub spec fn Pools.find(self, place: Place) -> Pool? { @by_month.get(place.month)?.get(place.at) }

pub spec fn Pools.are_whole_except(self, place: Place) -> Bool {
  every month, row in @by_month {
    every at, pool in row {
      pool.left == pool.people or (month == place.month and at == place.at)
    }
  }
}

pub fn Pools.at(self, place: Place) -> Pool { @by_month[place.month][place.at] }

// Gives a flow some of the people who are left in a pool. `head_start` decides which it gets.
pub fn Pools.give(edit self, place: Place, flow: Size, people: Size, head_start: Fraction) {
  claim every each: Int {
    @given(each) == (old self).given(each) + if each == flow { people } else { 0 }
  }

  claim every rates: List<Rate>, rates_by: RatesBy {
    @due(rates, rates_by) == (old self).due(rates, rates_by)
  }

  claim if (old self).are_whole_except(place) { @are_whole_except(place) }
  claim if (old self).has_run_out() { @has_run_out() }

  if people == 0 { return }
  edit pool = @by_month[place.month][place.at]
  share = Share.new(people, pool.left, head_start)
  pool.left -= people
  @portions.push(Portion { month: place.month, age_group: pool.age_group, flow, share })
}

// Says that nothing more is due from a pool that's been emptied.
pub fn Pools.close(edit self, place: Place) {
  claim every rates: List<Rate>, rates_by: RatesBy {
    @due(rates, rates_by)
      == (old self).due(rates, rates_by) - (old self).at(place).due(rates, rates_by)
  }

  claim if (old self).are_whole_except(place) { @are_whole() }

  @by_month[place.month][place.at].people = 0
}

// The portions that some pools have given, by month of the stay.
pub type Plan { by_month: List<Queue> }

// Portions in order of age. Those before `next` are for age groups that have been passed.
type Queue { portions: List<Portion> = [], next: Size = 0 }

pub fn Pools.plan(self) -> Plan {
  var by_month = @by_month.map(_ => Queue {})
  for portion in @portions.sorted_by(each => each.age_group) {
    by_month[portion.month].portions.push(portion)
  }

  Plan { by_month }
}

pub data Drawn { flow: Size, people: Size }

// Returns whom the flows take from one group. Once the groups have been drawn from in the order
// that they were added, every flow has just the number that it was given.
pub inline fn Plan.draw(edit self, month: Size, age_group: Size, people: Size) -> List<Drawn> {
  claim result.sum(drawn => drawn.people) <= people

  edit queue = @by_month[month]
  while queue.portions.get(queue.next) is some(first) and first.age_group < age_group {
    queue.next += 1
  }

  var all = List<Drawn>(), remaining = people
  for edit portion in queue.portions[queue.next..] {
    invariant all.sum(drawn => drawn.people) + remaining == people

    if portion.age_group != age_group { break }
    taken = portion.share.draw(remaining)
    if taken > 0 { all.push(Drawn { flow: portion.flow, people: taken }) }
    remaining -= taken
  }

  all
}
