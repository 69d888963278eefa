import ./scenario { Region }

fn Projection.advance(edit self, months: Int) {
  for _ in 0..months { @advance_month() }
}

fn Projection.actual(self) -> List<Int> { @populations().map(row => row.actual) }

test "people pass through the age groups, and stay in the last" {
  var projection =
    Projection.new(Scenario { age_groups: [0, 12, 24], regions: [Region { people: [120, 0, 7] }] })

  projection.advance(1)
  expect projection.actual() == [110, 10, 7]
  projection.advance(12)
  expect projection.actual() == [0, 110, 17]
  projection.advance(100)
  expect projection.actual() == [0, 0, 127]
}
