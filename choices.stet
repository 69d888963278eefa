// Picks one way of rounding each region, so that their moves cancel at the least cost.
//
// This is a cheapest flow in a network, with a node for each account and an arc for each count. A
// region's births join its two accounts, and its other counts join them to one of three hubs: the
// actual moves, the recorded moves, and all else. The exact counts are a flow in it, so there's
// always one in whole units. It's found by giving each region its cheapest choice, and then sending
// a unit at a time along the cheapest path from a hub that has too much to one that has too little.

import ./books { RegionAccounts }
import ./multiples { Unit }

// Arrivals minus departures. It's 0 for a kind of account whose moves needn't cancel.
pub data Nets { actual: i128, recorded: i128 }

fn Nets.less(self, other: Nets) -> Nets {
  Nets { actual: @actual - other.actual, recorded: @recorded - other.recorded }
}

// One way to round a region's two accounts.
pub data Choice { accounts: RegionAccounts, nets: Nets, cost: i128 }

// A change to another of a region's choices.
data Step { extra_cost: i128, region: Size, choice: Size }

Step is Ordered

// Steps by how they change the nets. Some are stale, as their region has since made another choice.
type Steps { by_change: Map<Nets, Heap<Step>> = Map() }

// Returns a choice for each region. They have to include its cheapest for any nets that it can
// have.
pub fn cheapest_that_cancel(choices: [List<Choice>], unit: Unit) -> List<Choice> {
  claim result.size == choices.size
  claim every region, choice in result { choices[region].has(choice) }
  claim result.sum(each => each.nets.actual) == 0 and result.sum(each => each.nets.recorded) == 0

  var steps = Steps {}
  var chosen = choices.map(own => {
    own.min_by(each => each.cost) else panic("any region can be rounded")
  })

  for region, choice in chosen { steps.add(region, choice, choices[region]) }

  var total = Nets {
    actual: chosen.sum(each => each.nets.actual),
    recorded: chosen.sum(each => each.nets.recorded),
  }

  while total.actual != 0 or total.recorded != 0 {
    for step in steps.cheapest_path(total, choices, chosen, unit) {
      choice = choices[step.region][step.choice]
      total = total.less(chosen[step.region].nets.less(choice.nets))
      chosen[step.region] = choice
      steps.add(step.region, choice, choices[step.region])
    }
  }

  chosen
}

fn Steps.add(edit self, region: Size, from: Choice, choices: [Choice]) {
  for choice, to in choices {
    step = Step { extra_cost: to.cost - from.cost, region, choice }
    @by_change.get_or_insert(to.nets.less(from.nets), Heap()).push(step, (a, b) => a < b)
  }
}

// How a unit that goes from one hub to another changes the actual and recorded nets. Each is the
// sum of its two neighbors, which is the path by way of the third hub.
const ways = [(1, 0), (1, 1), (0, 1), (-1, 0), (-1, -1), (0, -1)]

// Returns the one or two steps that most cheaply take `total` a unit nearer to nothing.
fn Steps.cheapest_path(
  edit self,
  total: Nets,
  choices: [List<Choice>],
  chosen: [Choice],
  unit: Unit,
) -> List<Step> {
  (actual, recorded) = (-Int(total.actual.clamp(-1, 1)), -Int(total.recorded.clamp(-1, 1)))
  way = ways.find((actual, recorded)) else ways.find((actual, 0)) else panic("the total isn't 0")

  var found = List<Step?>()
  for turn in [0, 1, 5] {
    (x, y) = ways[(way + turn) % 6]
    found.push(@cheapest(Nets { actual: x * unit, recorded: y * unit }, choices, chosen))
  }

  // Two steps in one region never cost less than its direct one, so these are in different regions.
  if found[1] is some(first) and found[2] is some(second) {
    is_direct_better =
      found[0] is some(direct) and direct.extra_cost <= first.extra_cost + second.extra_cost
    if not is_direct_better { return [first, second] }
  }

  [found[0] else panic("some rounding has the moves cancel")]
}

fn Steps.cheapest(edit self, change: Nets, choices: [List<Choice>], chosen: [Choice]) -> Step? {
  edit heap = @by_change.get(change) else return none
  while heap.peek() is some(step) {
    to = choices[step.region][step.choice]
    if to.nets.less(chosen[step.region].nets) == change { return step }
    heap.pop((a, b) => a < b)
  }

  none
}
