import ./fractions { Rate, rate_scale }

fn drawn(parts: Size, groups: [Int], seed: u64) -> List<Int> {
  var share = Share.new(parts, groups.sum(), seed)
  groups.map(people => Int(share.draw(people)))
}

test "a group gives up its share, to within two people" (seed: u64) {
  groups = [0, 1, 2, 5, 6, 1000, 2]
  for at, people in drawn(254, groups, seed) { expect (4 * people - groups[at]).abs() < 8 }
}

test "a low rate reaches groups of one" (seed: u64) {
  expect drawn(10, List.filled(1000, 1), seed).count(people => people == 1) == 10
}

test "a full share takes everyone" (people: Size, seed: u64) {
  groups: List<Int> = [people / 2, 1, people / 3]
  expect drawn(groups.sum(), groups, seed) == groups
}

test "splitting a group doesn't change how many are drawn" (
  rate: Rate,
  groups: List<u32>,
  seed: u64,
) {
  var apart = Share.new(rate + 1, rate_scale + 1, seed), together = copy apart, taken = 0
  for people in groups { taken += apart.draw(people) }
  expect taken == together.draw(groups.sum(people => Int(people)))
}

test "everyone has the same chance, wherever they stand" {
  parts = each(1..7)
  var times = List.filled(7, 0)
  for seed in 0..7000 {
    for at, people in drawn(parts, List.filled(7, 1), u64(seed)) { times[at] += people }
  }

  expect times.all(count => (count - 1000 * parts).abs() <= 150)
}

// Evenly spaced choices would take all 200 of the lone people, or none of them.
test "a share doesn't fall into step with groups that repeat" (seed: u64) {
  groups = List.filled_by(400, at => if at % 2 == 0 { 1 } else { 3 })
  expect 15 <= drawn(200, groups, seed).chunks(2).map(pair => pair[0]).sum() <= 85
}
