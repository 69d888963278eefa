// Starting with half a person rounds the running total to the nearest.
fn nearest(parts: Size, whole: Size = rate_scale) -> Share {
  Share.new(parts, whole, rate_scale / 2)
}

test "a share of one group is rounded to the nearest person" {
  for (people, expected) in [(0, 0), (1, 0), (2, 1), (5, 1), (6, 2), (1000, 250)] {
    var quarter = nearest(1, 4)
    expect quarter.draw(people) == expected
  }
}

test "a low rate reaches groups of one" {
  var share = nearest(rate_scale / 100), drawn = 0
  for _ in 0..1000 { drawn += share.draw(1) }
  expect drawn == 10
}

test "a rate of zero takes nobody, and a full rate takes everyone" (people: Size) {
  var nobody = nearest(0), everyone = nearest(rate_scale)
  expect nobody.draw(people) == 0 and everyone.draw(people) == people
}

test "splitting a group doesn't change how many are drawn" (rate: Rate, groups: List<u32>) {
  var apart = nearest(rate), together = nearest(rate), drawn = 0
  for people in groups { drawn += apart.draw(people) }
  expect drawn == together.draw(groups.sum(people => Int(people)))
}
