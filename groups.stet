// Whole people who are alike in everything that the library remembers.

pub data Group { region: Size, age: Size, people: Size }

// Sorts the groups, joins those that have become alike, and drops the empty ones.
pub fn merged(take groups: List<Group>) -> List<Group> {
  groups.sort_with(comes_before)

  var joined = List<Group>()
  for group in take groups {
    if group.people == 0 { continue }
    if edit joined.last() is some(last) and last.is_like(group) {
      last.people += group.people
    } else {
      joined.push(group)
    }
  }

  joined
}

fn Group.is_like(self, other: Group) -> Bool { @region == other.region and @age == other.age }

fn comes_before(a: Group, b: Group) -> Bool { (a.region, a.age) < (b.region, b.age) }
