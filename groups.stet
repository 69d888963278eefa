// Whole people who are alike in everything that the library remembers.

import ./gaps { View }
import ./histories { History }
import ./residence { Rules }
import ./scenario { max_age }
import ./stays { Stay, first_year }

pub data Group {
  region: Size,
  age: Size,
  people: Size,
  // This is none for people who have settled, or have never moved.
  stay: Stay? = none,
  // Where these people have been. Groups that join are alike in all else, and keep the first's.
  history: ProofOnly<History>,
}

// Returns people who are first seen at the end of a month. The run starts with month 0.
pub fn Group.new(region: Size, age: Size, people: Size, month: Size) -> Group {
  Group { region, age, people, history: proof_only(History.begun(region, month)) }
}

pub spec fn Group.has_just_moved(self) -> Bool { @history.regions.last() != @region }

// Says that two groups differ at most in how many people they have.
pub spec fn Group.is_resized(self, other: Group) -> Bool {
  @region == other.region
    and @age == other.age
    and @stay == other.stay
    and @history == other.history
}

// Returns the region where a rule has these people living.
pub fn Group.residence(self, rule: Size) -> Size {
  if @stay is some(stay) { stay.records[rule].residence } else { @region }
}

// Returns the months since these people arrived, up to a year. Everyone else counts as having been
// there for just a year, since it's the thresholds that decide whether a longer stay is remembered.
pub fn Group.month_of_stay(self) -> Size { min(@stay?.months else first_year, first_year) }

// In a claim, this stands in for a rule, and means where people actually are.
pub const no_rule = -1

pub spec fn Group.home(self, rule: Int) -> Int {
  if @stay is some(stay) and 0 <= rule < stay.records.size {
    stay.records[rule].residence
  } else {
    @region
  }
}

pub spec fn Group.living_in(self, rule: Int, region: Int) -> Int {
  if @home(rule) == region { @people } else { 0 }
}

pub spec fn headcount(groups: [Group], rule: Int, region: Int) -> Int {
  groups.sum(group => group.living_in(rule, region))
}

pub spec fn total(groups: [Group]) -> Int { groups.sum(group => group.people) }

// Returns how many people are in a region, of one age, and at the same point of the same stay.
pub spec fn alike(groups: [Group], region: Size, age: Size, stay: Stay?) -> Int {
  groups.sum(group => {
    if group.region == region and group.age == age and group.stay == stay {
      group.people
    } else {
      0
    }
  })
}

// Says that two lists have the same people, however they're split into groups.
pub spec fn are_same_people(a: [Group], b: [Group]) -> Bool {
  every region: Size, age: Size, stay: Stay? {
    alike(a, region, age, stay) == alike(b, region, age, stay)
  }
}

// Orders groups by region and age, which is quick, and saves `merged` from leaping about in memory.
pub fn presorted(take groups: List<Group>) -> List<Group> {
  claim total(result) == total(old groups)
  claim every rule: Int, region: Int {
    headcount(result, rule, region) == headcount(old groups, rule, region)
  }

  claim is_permutation(result, old groups)

  groups.sort_by_int(group => group.region * (max_age + 1) + group.age)
  groups
}

// Sorts the groups, joins those that have become alike, and drops the empty ones.
pub fn merged(take groups: List<Group>) -> List<Group> {
  claim are_same_people(result, old groups)
  claim total(result) == total(old groups)
  claim every rule: Int, region: Int {
    headcount(result, rule, region) == headcount(old groups, rule, region)
  }

  claim every view: View, rules: Rules {
    view.waiting(rules, result) == view.waiting(rules, old groups)
  }

  claim every group in result {
    any source in old groups { group.is_resized(source) }
  }

  groups.sort_with(comes_before)

  spec sorted = groups
  var joined = List<Group>()
  for at, group in take groups {
    invariant are_same_people(joined, sorted[..at])
    invariant total(joined) == total(sorted[..at])
    invariant every rule: Int, region: Int {
      headcount(joined, rule, region) == headcount(sorted[..at], rule, region)
    }

    invariant every view: View, rules: Rules {
      view.waiting(rules, joined) == view.waiting(rules, sorted[..at])
    }

    if group.people == 0 { continue }
    if edit joined.last() is some(last) and last.is_like(group) {
      last.people += group.people
    } else {
      joined.push(group)
    }
  }

  joined
}

fn Group.is_like(self, other: Group) -> Bool {
  @region == other.region and @age == other.age and @stay == other.stay
}

fn comes_before(a: Group, b: Group) -> Bool {
  if a.region != b.region { return a.region < b.region }
  if a.age != b.age { return a.age < b.age }
  second = b.stay else return false
  first = a.stay else return true
  first.comes_before(second)
}
