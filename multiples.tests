test "a count goes to the nearest multiple, and a half goes up" {
  expect [0, 49, 50, 100, 12_349, 5050].map(people => nearest(people, 100))
    == [0, 0, 100, 100, 12_300, 5100]
  expect [3, 4].map(people => nearest(people, 7)) == [0, 7]
  expect nearest(12_349, 1) == 12_349 and nearest(12_349, Int.max_value()) == 0
}

fn hundreds(counts: [Int], total: Int) -> List<Int> {
  fit(counts.map(people => plus(people, 100)), total, 100)
}

test "terms that already add up stay at the nearest" {
  expect hundreds([140, 250, 10], 400) == [100, 300, 0]
  expect fit([plus(150, 100), minus(50, 100)], 100, 100) == [200, -100]
}

test "the terms that are closest to a half give way, and the first of any that tie" {
  expect hundreds([130, 45, 25, 100], 300) == [100, 100, 0, 100]
  expect hundreds([170, 55, 75, 100], 400) == [200, 0, 100, 100]
  expect hundreds([40, 40, 40, 40, 40], 200) == [100, 100, 0, 0, 0]
}

test "a heavier term gives way later" {
  expect fit([plus(45, 100, 10), plus(20, 100)], 100, 100) == [0, 100]
}

test "any terms fit their sum, rounded either way" (counts: List<(u16, Bool)>, size: u8) {
  unit = Int(size) + 1
  terms =
    counts.map(((people, adds)) => if adds { plus(people, unit) } else { minus(people, unit) })
  sum = terms.sum(term => term.exact)
  total = each(sum.floor_div(unit), sum.ceil_div(unit)) * unit
  multiples = fit(terms, total, unit)
  expect multiples.sum() == total
  for at, multiple in multiples {
    expect multiple % unit == 0 and (multiple - terms[at].exact).abs() < unit
  }
}
