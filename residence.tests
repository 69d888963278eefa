import ./books { Account }
import ./journeys { dies, journey, party, stay }
import ./populations { Projection }

// Returns the regions whose statistics have the party living there.
fn recorded_in(projection: Projection) -> List<Int> {
  rows = projection.populations().filter(row => row.recorded > 0)
  expect rows.all(row => row.recorded == party)
  rows.map(row => Int(row.region))
}

fn recorded_accounts(projection: Projection) -> List<Account> {
  projection.year().regions.map(accounts => accounts.recorded)
}

test "a stay counts in the month when it reaches the threshold" {
  expect recorded_in(journey([6, 6], [0, 1], [stay(1, 5)])) == [0]
  expect recorded_in(journey([6, 6], [0, 1], [stay(1, 6)])) == [1]
}

test "a threshold of zero or one counts every move" {
  expect recorded_in(journey([each(0, 1), each(0, 1)], [0, 1], [stay(1, 1)])) == [1]
}

test "between two thresholds, people are recorded in both countries or in neither" {
  months = each(3, 11)
  expect recorded_in(journey([12, 3], [0, 1], [stay(1, months)])) == [0, 1]
  expect recorded_in(journey([3, 12], [0, 1], [stay(1, months)])).is_empty()
}

test "an early return is no migration for the country with the longer threshold" {
  expect recorded_accounts(journey([12, 3], [0, 1], [stay(1, 6), stay(0, 3)]))
    == [Account { opening: party, closing: party }, Account { arrivals: party, departures: party }]
}

test "a return has to reach the threshold too" {
  expect recorded_in(journey([3, 3], [0, 1], [stay(1, 6), stay(0, 2)])) == [1]
}

test "two short stays don't add up to a long one" {
  between = each(0, 2)
  legs = [stay(1, 5), stay(between, 1), stay(1, 5)]
  expect recorded_in(journey([6, 6, 6], [0, 1, 2], legs)) == [0]
}

test "a stay in a country goes on from one of its regions to the next" {
  expect recorded_in(journey([6, 6], [0, 1, 1], [stay(1, 4), stay(2, 1)])) == [0]
  expect recorded_in(journey([6, 6], [0, 1, 1], [stay(1, 4), stay(2, 2)])) == [2]
}

test "a move inside a country has to reach its threshold in the new region" {
  expect recorded_in(journey([3, 3], [0, 1, 1], [stay(1, 3), stay(2, 2)])) == [1]
  expect recorded_in(journey([3, 3], [0, 1, 1], [stay(1, 3), stay(2, 3)])) == [2]
}

test "a death is recorded wherever the person is recorded" {
  expect recorded_accounts(journey([12, 3], [0, 1], [stay(1, 2), stay(dies, 1)]))
    == [Account { opening: party, deaths: party }, Account {}]
  expect recorded_accounts(journey([12, 3], [0, 1], [stay(1, 3), stay(dies, 1)]))
    == [Account { opening: party, deaths: party }, Account { arrivals: party, deaths: party }]
}

test "a stay is remembered for a year, or up to the longest threshold" {
  (threshold, months) = each((3, 12), (20, 20))
  expect journey([threshold, 1], [0, 1], [stay(1, months - 1)]).newcomers().size == 1
  expect journey([threshold, 1], [0, 1], [stay(1, months)]).newcomers().is_empty()
}

test "a country with the longest possible threshold never counts a departure" {
  expect recorded_in(journey([1 << 56, 3], [0, 1], [stay(1, 100)])) == [0, 1]
}
