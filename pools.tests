const first = Place { month: 0, at: 0 }

fn pooled(groups: [Int]) -> Pools {
  var pools = Pools {}
  for people in groups { pools.add(0, 0, people) }
  pools
}

test "groups of the same age group and month of a stay share a pool" {
  var pools = Pools {}
  for (month, age_group, people) in [(2, 0, 1), (0, 0, 2), (2, 0, 4), (2, 3, 8)] {
    pools.add(month, age_group, people)
  }

  expect pools.by_month.map(row => row.map(pool => pool.people)) == [[2], [], [5, 8]]
}

test "what a pool gives is spread over its groups by their sizes" (seed: u64) {
  groups = [100, 300, 0, 600]
  var pools = pooled(groups)
  pools.give(first, 7, 100, seed)
  var plan = pools.plan()
  taken = groups.map(people => plan.draw(0, 0, people).sum(drawn => drawn.people))
  expect taken is [9..=11, 29..=31, 0, 59..=61] and taken.sum() == 100
}

test "a pool that gave nobody doesn't draw on another's account" {
  var pools = Pools {}
  for age_group in 0..3 { pools.add(0, age_group, 5) }
  pools.give(Place { month: 0, at: 1 }, 0, 5, 0)
  var plan = pools.plan()
  expect [0, 1, 2].map(age_group => plan.draw(0, age_group, 5).size) == [0, 1, 0]
}

test "each flow gets what it was given" (groups: List<u32>, gifts: List<(Bool, u32, u64)>) {
  var pools = pooled(groups.map(people => Int(people)) + [1]), owed = [0, 0]
  for (is_second, wanted, seed) in gifts {
    people = min(Int(wanted), pools.at(first).left)
    pools.give(first, Int(is_second), people, seed)
    owed[Int(is_second)] += people
  }

  var plan = pools.plan()
  for people in groups + [1] {
    for drawn in plan.draw(0, 0, people) { owed[drawn.flow] -= drawn.people }
  }

  expect owed == [0, 0]
}
