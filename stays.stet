// What's remembered about people who have moved, until it can no longer matter.

// What the statistics say about these people under one threshold.
pub data Record {
  // The region that they live in.
  residence: Size,
  // The country that they lived in just before they entered the one that they're in.
  country_before: Size,
}

Record is Ordered

pub data Stay {
  // The route that they came by, for as long as its return rates apply to them. It's none for
  // those who are going back themselves, or they'd be sent to and fro.
  route: Size?,
  // Whole months since they arrived in this region.
  months: Size = 0,
  // The region that they came from.
  origin: Size,
  // Like `months`, but a move to another region of the same country only restarts it once every
  // threshold has them living in that country.
  months_in_country: Size,
  // One for each rule of residence.
  records: List<Record>,
} where months <= months_in_country

// Orders stays by the return rate that applies to them, with those that have none first.
//
// What depends on the thresholds has to come last. Groups that differ only in that are then drawn
// from in a row, which gives what one group would, so rounding can't let a threshold move anyone.
// The longest stays come first, next to the settled, so that remembering them for longer doesn't
// change where the shorter ones stand.
pub fn Stay.comes_before(self, other: Stay) -> Bool {
  if @numbers() != other.numbers() {
    @numbers() < other.numbers()
  } else {
    @records < other.records
  }
}

fn Stay.numbers(self) -> (Int, Int, Int, Int) {
  (@route else -1, -@months, @origin, @months_in_country)
}

// Every stay is remembered for this many months, whatever the thresholds are.
pub const first_year = 12

pub fn Stay.is_in_first_year(self) -> Bool { @months < first_year }
