// Gathers groups into pools for a month, and spreads those taken from a pool over its groups.
//
// What a pool gives up can't depend on how its people are split into groups, since the thresholds
// decide some of those splits.

import ./rounding { Fraction, Share }

// The people that one flow takes from a pool. Its share is of those that earlier portions left.
pub data Portion { flow: Size, share: Share }

// The people of one age group who are in the same month of a stay.
pub type Pool {
  pub readonly month: Size,
  pub readonly age_group: Size,
  pub readonly people: Size,
  // Those whom no flow has taken.
  pub readonly left: Size,
  portions: List<Portion> = [],
} where left <= people

pub fn Pool.given(self) -> Size { @people - @left }

// Gives a flow some of the people who are left. `head_start` decides which of them it gets.
pub fn Pool.give(edit self, flow: Size, people: Size, head_start: Fraction) {
  require people <= @left

  if people == 0 { return }
  @portions.push(Portion { flow, share: Share.new(people, @left, head_start) })
  @left -= people
}

// By month of the stay, and then in order of age. A pool that no group is in is left out.
pub data Pools { by_month: List<List<Pool>> = [] }

// Groups have to be added youngest first, and before anything is given.
pub fn Pools.add(edit self, month: Size, age_group: Size, people: Size) {
  @by_month.grow_to(month + 1, [])
  edit pools = @by_month[month]
  if edit pools.last() is some(last) and last.age_group == age_group {
    last.people += people
    last.left += people
  } else {
    pools.push(Pool { month, age_group, people, left: people })
  }
}

// Takes back some of the people who were added.
pub fn Pools.remove(edit self, month: Size, age_group: Size, people: Size) {
  at = @find(month, age_group) else panic("they were added")
  edit pool = @by_month[month][at]
  pool.left -= people
  pool.people -= people
}

fn Pools.find(self, month: Size, age_group: Size) -> Size? {
  pools = @by_month[month]
  at = pools.partition_point(pool => pool.age_group < age_group)
  if pools.get(at)?.age_group == age_group { at } else { none }
}

// Returns how many people the pools have given.
pub fn Pools.given(self) -> Size { @by_month.sum(row => row.sum(pool => pool.given())) }

// Drops the pools that have given nobody, so that drawing from their groups is quick.
pub fn Pools.drop_untouched(edit self) {
  for edit pools in @by_month { pools.retain(pool => pool.given() > 0) }
}

pub data Drawn { flow: Size, people: Size }

// Returns whom the flows take from one group. Once each group of a pool has been drawn from, every
// flow has just the number that it was given.
pub fn Pools.draw(edit self, month: Size, age_group: Size, people: Size) -> List<Drawn> {
  claim result.sum(drawn => drawn.people) <= people

  at = @find(month, age_group) else return []
  var all = List<Drawn>(), remaining = people
  for edit portion in @by_month[month][at].portions {
    invariant all.sum(drawn => drawn.people) + remaining == people

    taken = portion.share.draw(remaining)
    if taken > 0 { all.push(Drawn { flow: portion.flow, people: taken }) }
    remaining -= taken
  }

  all
}
