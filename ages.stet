// Ages are whole months, and rates and tables are by age group.

pub type AgeGroups { starts: List<Size>, group_by_age: List<Size> }

// The starts have to have passed the scenario's check.
pub fn AgeGroups.new(starts: [Int]) -> AgeGroups {
  var group_by_age = List<Size>()
  for group in 1..starts.size { group_by_age.grow_to(starts[group], group - 1) }
  group_by_age.push(starts.size - 1)
  AgeGroups { starts: starts.map(start => Size(start)), group_by_age }
}

pub fn AgeGroups.count(self) -> Size { @starts.size }

pub fn AgeGroups.group_of(self, age: Size) -> Size { @group_by_age[age] }

pub spec fn AgeGroups.group(self, age: Int) -> Size { @group_by_age.get(age) else 0 }

// Age stops at the start of the last age group, since nothing depends on it after that.
pub fn AgeGroups.next_age(self, age: Size) -> Size {
  if age + 1 < @group_by_age.size { age + 1 } else { age }
}

pub data Cohort { age: Size, people: Size }

// Spreads an age group's people evenly over its months.
pub fn AgeGroups.spread(self, group: Size, people: Size) -> List<Cohort> {
  start = @starts[group]
  end = @starts.get(group + 1) else (start + 1)
  var cohorts = List<Cohort>(), placed = 0
  for age in start..end {
    due = people.mul_div(age + 1 - start, end - start, :half_up) else panic("a part fits")
    cohorts.push(Cohort { age, people: due - placed })
    placed = due
  }

  cohorts
}
