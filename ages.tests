test "an age belongs to the last group that starts at or before it" {
  ages = AgeGroups.new([0, 1, 4])
  expect [0, 1, 2, 3, 4].map(age => ages.group_of(age)) == [0, 1, 1, 1, 2]
  expect [0, 3, 4].map(age => ages.next_age(age)) == [1, 4, 4]
}

test "a few people are spread over the whole age group" {
  cohorts = AgeGroups.new([0, 6, 12]).spread(1, 2)
  expect cohorts.filter(cohort => cohort.people > 0).map(cohort => cohort.age) == [7, 10]
}

test "spreading loses nobody" (people: Size) {
  cohorts = AgeGroups.new([0, 7, 1800]).spread(each(0..3), people)
  expect cohorts.sum(cohort => cohort.people) == people
  expect cohorts.all(cohort => cohort.people - people / cohorts.size is 0..=1)
}
