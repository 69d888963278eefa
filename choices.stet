// Picks one way of rounding each region, so that their moves cancel at the least cost.
//
// This is a cheapest flow in a network, with a node for each account and an arc for each count. A
// region's births join its two accounts, and its other counts join them to one of three hubs: the
// actual moves, the recorded moves, and all else. The exact counts are a flow in it, so there's
// always one in whole units. It's found by giving each region its cheapest choice, and then sending
// a unit at a time along the cheapest path from a hub that has too much to one that has too little.

part proofs/choices

import ./books { RegionAccounts }
import ./multiples { Span, Unit, a_span_has_steps, is_multiple, multiples_combine }

// Arrivals minus departures. It's 0 for a kind of account whose moves needn't cancel.
pub data Nets { actual: i128, recorded: i128 }

fn Nets.less(self, other: Nets) -> Nets {
  Nets { actual: @actual - other.actual, recorded: @recorded - other.recorded }
}

// One way to round a region's two accounts.
pub data Choice { accounts: RegionAccounts, nets: Nets, cost: i128 }

// A change to another of a region's choices.
data Step { extra_cost: i128, region: Size, choice: Size }

Step is Ordered

type Hub = actual_moves | recorded_moves | all_else

// Returns what it does to the nets for a hub to gain a unit. Shared births run from one account
// into the other, so the recorded moves count the opposite way.
fn Hub.gain(self, unit: Unit) -> Nets {
  match self {
    :actual_moves => Nets { actual: unit, recorded: 0 }
    :recorded_moves => Nets { actual: 0, recorded: -unit }
    :all_else => Nets { actual: 0, recorded: 0 }
  }
}

fn sending(from: Hub, to: Hub, unit: Unit) -> Nets { to.gain(unit).less(from.gain(unit)) }

// A unit goes from one hub to another in one step, or in two by way of the third.
data Path { from: Hub, via: Hub, to: Hub }

// Returns a path from a hub that has too much to one that has too little. `total` can't be nothing.
fn Path.new(total: Nets) -> Path {
  if total.actual < 0 and total.recorded < 0 {
    Path { from: :recorded_moves, via: :all_else, to: :actual_moves }
  } else if total.actual > 0 and total.recorded > 0 {
    Path { from: :actual_moves, via: :all_else, to: :recorded_moves }
  } else if total.actual < 0 {
    Path { from: :all_else, via: :recorded_moves, to: :actual_moves }
  } else if total.actual > 0 {
    Path { from: :actual_moves, via: :recorded_moves, to: :all_else }
  } else if total.recorded < 0 {
    Path { from: :recorded_moves, via: :actual_moves, to: :all_else }
  } else {
    Path { from: :all_else, via: :actual_moves, to: :recorded_moves }
  }
}

// Steps by how they change the nets. Some are stale, as their region has since made another choice.
type Steps { by_change: Map<Nets, Heap<Step>> = Map() }

// Each region's choice so far, what their nets add up to, and the steps that lead on from them.
type Search { chosen: List<Choice>, total: Nets, steps: Steps }

// Returns a choice for each region. They have to include its cheapest for any nets that it can
// have. `rooms` says which nets those are, for the proof that the search always succeeds.
pub fn cheapest_that_cancel(
  choices: [List<Choice>],
  rooms: ProofOnly<List<Room>>,
  unit: Unit,
) -> List<Choice> {
  proved require can_cancel(choices, rooms, unit)

  claim terminates
  claim result.size == choices.size
  claim every region, choice in result { choices[region].has(choice) }
  claim result.sum(each => each.nets.actual) == 0 and result.sum(each => each.nets.recorded) == 0

  var search = Search.new(choices)
  while search.total.actual != 0 or search.total.recorded != 0 {
    // No step goes missing from the heaps, so one that's open is always found.
    invariant search.is_among(choices) and search.steps.are_complete(choices, search.chosen)
    decreases search.total.point().size()

    search.send_unit(choices, rooms, unit)
  }

  search.chosen
}

// Returns a value that each caller has to prove is there.
fn certain<T>(take found: T?) -> T {
  proved require found is not none

  found else never
}

fn Search.new(choices: [List<Choice>]) -> Search {
  proved require every own in choices { not own.is_empty() }

  claim result.is_among(choices) and result.steps.are_complete(choices, result.chosen)

  chosen = choices.map(own => certain(own.min_by(each => each.cost)))
  var steps = Steps {}
  for region, choice in chosen {
    invariant every each in 0..region { steps.lead_from(each, chosen[each], choices[each]) }

    steps.add(region, choice, choices[region])
  }

  total = Nets {
    actual: chosen.sum(each => each.nets.actual),
    recorded: chosen.sum(each => each.nets.recorded),
  }

  Search { chosen, total, steps }
}

// Takes the total a unit nearer to nothing, by the one or two steps that cost least.
fn Search.send_unit(edit self, choices: [List<Choice>], rooms: ProofOnly<List<Room>>, unit: Unit) {
  proved require can_cancel(choices, rooms, unit) and @total.point().size() > 0
  proved require @is_among(choices) and @steps.are_complete(choices, @chosen)

  claim @is_among(choices) and @steps.are_complete(choices, @chosen)
  claim @total.point().size() < (old @total).point().size()

  path = Path.new(@total)
  proof a_path_is_open(self, choices, rooms, path, unit)
  proof a_path_leads_nearer(self, choices, rooms, path, unit)

  Path { from, via, to } = path
  direct = @steps.cheapest(sending(from, to, unit), choices, @chosen)
  first_leg = @steps.cheapest(sending(from, via, unit), choices, @chosen)
  second_leg = @steps.cheapest(sending(via, to, unit), choices, @chosen)

  // One region can't take both legs. It needn't, as its direct step would cost no more.
  if first_leg is some(first) and second_leg is some(second) and first.region != second.region {
    is_direct_better =
      direct is some(step) and step.extra_cost <= first.extra_cost + second.extra_cost
    if not is_direct_better {
      @follow(first, choices)
      @follow(second, choices)
      prove @total.point() == (old @total).point().after(from, to, unit)
      return
    }
  }

  @follow(certain(direct), choices)
  prove @total.point() == (old @total).point().after(from, to, unit)
}

fn Search.follow(edit self, step: Step, choices: [List<Choice>]) {
  proved require @is_among(choices) and @steps.are_complete(choices, @chosen)

  claim @is_among(choices) and @steps.are_complete(choices, @chosen)

  choice = choices[step.region][step.choice]
  @total = @total.less(@chosen[step.region].nets.less(choice.nets))
  @chosen[step.region] = choice
  @steps.add(step.region, choice, choices[step.region])
}

fn Steps.add(edit self, region: Size, from: Choice, choices: [Choice]) {
  claim @lead_from(region, from, choices) and @include(old self)

  for choice, to in choices {
    invariant @lead_from(region, from, choices[..choice]) and @include(old self)

    step = Step { extra_cost: to.cost - from.cost, region, choice }
    @by_change.get_or_insert(to.nets.less(from.nets), Heap()).push(step, (a, b) => a < b)
  }
}

// Returns the cheapest step that makes a change, and drops the stale ones that come before it.
fn Steps.cheapest(edit self, change: Nets, choices: [List<Choice>], chosen: [Choice]) -> Step? {
  proved require @are_complete(choices, chosen)

  claim @are_complete(choices, chosen)
  claim if result is some(step) {
    change.leads(chosen[step.region], choices[step.region][step.choice])
  } else {
    every region, own in choices {
      every to in own { not change.leads(chosen[region], to) }
    }
  }

  edit heap = @by_change.get(change) else return none
  while heap.peek() is some(step) {
    invariant @are_complete(choices, chosen)

    to = choices[step.region][step.choice]
    if to.nets.less(chosen[step.region].nets) == change { return step }
    heap.pop((a, b) => a < b)
  }

  none
}
