// What's remembered about people who have moved, until it can no longer matter.

pub data Stay {
  // The route that they came by, for as long as its return rates apply to them. It's none for
  // those who are going back themselves, or they'd be sent to and fro.
  route: Size?,
  // Whole months since they arrived in this region.
  months: Size = 0,
  // The region that they came from.
  origin: Size,
}

// Orders stays by the return rate that applies to them, with those that have none first.
pub fn Stay.comes_before(self, other: Stay) -> Bool {
  (@route else -1, @months, @origin) < (other.route else -1, other.months, other.origin)
}

pub fn Stay.is_settled(self) -> Bool { @route is none }
