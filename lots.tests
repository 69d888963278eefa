test "lots fall in proportion to the weights" (seed: u32) {
  var rng = random.new(seed)
  expect draw_by_weight([1.0, 0.0, 3.0], 4, edit rng) == [0, 2, 2, 2]
  expect draw_by_weight([0.0, 0.0], 1, edit rng).is_empty()
}

test "a sample keeps every large pool, and one small one for each step" (seed: u32) {
  var rng = random.new(seed), sample = Sample.new(3200, edit rng), kept = 0
  for _ in 0..220 { kept += Int(sample.keeps(10)) }
  expect kept == 22 and sample.keeps(1000)
}

test "only what's further behind than the rest is boosted" {
  due: List<Int> = [1000, 1000]
  expect boosts([person, person], due) == [1.0, 1.0]
  expect boosts([person, 0], due) is [behind, ahead] and behind > 1.0 > ahead
}
