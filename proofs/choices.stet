// Proves that the search always has a step to take.
//
// The exact nets cancel. So if a hub has too much, some region gives it more than the exact counts
// do, and has room to send a unit to one of the other two. Likewise, some region has room to send a
// unit to a hub that has too little. If neither is the direct step, they're the path's two legs.

part of choices

// Nets, with no limit on their size.
pub spec data Point { actual: Int, recorded: Int }

pub spec fn Nets.point(self) -> Point { Point { actual: @actual, recorded: @recorded } }

// Returns what some nets bring to a hub. The three add up to nothing.
spec fn Point.at(self, hub: Hub) -> Int {
  match hub {
    :actual_moves => @actual
    :recorded_moves => -@recorded
    :all_else => @recorded - @actual
  }
}

spec fn Point.after(self, from: Hub, to: Hub, unit: Unit) -> Point {
  Point {
    actual: @actual + to.gain(unit).actual - from.gain(unit).actual,
    recorded: @recorded + to.gain(unit).recorded - from.gain(unit).recorded,
  }
}

// A region's exact nets, and the limits on its rounded ones and on the actual less the recorded.
pub spec data Room { exact: Point, actual: Span, recorded: Span, difference: Span }

pub spec fn Room.has(self, point: Point) -> Bool {
  @actual.has(point.actual)
    and @recorded.has(point.recorded)
    and @difference.has(point.actual - point.recorded)
}

pub spec fn Room.allows(self, point: Point, unit: Unit) -> Bool {
  is_multiple(point.actual, unit) and is_multiple(point.recorded, unit) and @has(point)
}

pub spec fn Room.is_sound(self, unit: Unit) -> Bool {
  @has(@exact) and @actual.is_in(unit) and @recorded.is_in(unit) and @difference.is_in(unit)
}

pub spec fn offers(own: [Choice], point: Point) -> Bool {
  any choice in own { choice.nets.point() == point }
}

// Says that a region's choices have just the nets that its room allows.
pub spec fn fill(own: [Choice], room: Room, unit: Unit) -> Bool {
  opaque

  room.is_sound(unit)
    and (every choice in own { room.allows(choice.nets.point(), unit) })
    and every point: Point { not room.allows(point, unit) or offers(own, point) }
}

// Says that each region's choices fill its room, and that the exact nets cancel.
pub spec fn can_cancel(choices: [List<Choice>], rooms: [Room], unit: Unit) -> Bool {
  rooms.size == choices.size
    and rooms.sum(room => room.exact.actual) == 0
    and rooms.sum(room => room.exact.recorded) == 0
    and every region, own in choices { not own.is_empty() and fill(own, rooms[region], unit) }
}

spec fn Search.is_among(self, choices: [List<Choice>]) -> Bool {
  @chosen.size == choices.size
    and @total.actual == @chosen.sum(each => each.nets.actual)
    and @total.recorded == @chosen.sum(each => each.nets.recorded)
    and every region, choice in @chosen { choices[region].has(choice) }
}

spec fn Point.size(self) -> Int { max(@actual, -@actual) + max(@recorded, -@recorded) }

spec fn Nets.leads(self, from: Choice, to: Choice) -> Bool {
  to.nets.actual == from.nets.actual + @actual
    and to.nets.recorded == from.nets.recorded + @recorded
}

spec fn Steps.lists(self, change: Nets, region: Int, choice: Int) -> Bool {
  heap = @by_change.get(change) else return false
  any step in heap.items() { step.region == region and step.choice == choice }
}

spec fn Steps.include(self, other: Steps) -> Bool {
  every change: Nets, region: Size, choice: Size {
    not other.lists(change, region, choice) or @lists(change, region, choice)
  }
}

// Says that no step from a region's present choice is missing.
spec fn Steps.lead_from(self, region: Int, from: Choice, own: [Choice]) -> Bool {
  every at in 0..own.size, change: Nets {
    not change.leads(from, own[at]) or @lists(change, region, at)
  }
}

spec fn Steps.are_complete(self, choices: [List<Choice>], chosen: [Choice]) -> Bool {
  chosen.size == choices.size
    and every region, own in choices { @lead_from(region, chosen[region], own) }
}

spec fn Path.has_three_hubs(self) -> Bool { @from != @via and @via != @to and @to != @from }

spec fn Path.evens_out(self, total: Point) -> Bool {
  @has_three_hubs() and total.at(@from) > 0 and total.at(@to) < 0
}

proof fn a_room_has_steps(room: Room, point: Point, path: Path, unit: Unit) {
  require room.is_sound(unit), room.allows(point, unit), path.has_three_hubs()

  spec direct = room.allows(point.after(path.from, path.to, unit), unit)
  spec first_leg = room.allows(point.after(path.from, path.via, unit), unit)
  spec second_leg = room.allows(point.after(path.via, path.to, unit), unit)

  claim if point.at(path.from) > room.exact.at(path.from) { direct or first_leg }
  claim if point.at(path.to) < room.exact.at(path.to) { direct or second_leg }
  claim if first_leg and second_leg { direct }

  a_span_has_steps(room.actual, point.actual, unit)
  a_span_has_steps(room.recorded, point.recorded, unit)
  a_span_has_steps(room.difference, point.actual - point.recorded, unit)
}

spec fn can_send(own: [Choice], choice: Choice, from: Hub, to: Hub, unit: Unit) -> Bool {
  offers(own, choice.nets.point().after(from, to, unit))
}

proof fn a_region_has_steps(own: [Choice], choice: Choice, room: Room, path: Path, unit: Unit) {
  require fill(own, room, unit), own.has(choice), path.has_three_hubs()

  spec direct = can_send(own, choice, path.from, path.to, unit)
  spec first_leg = can_send(own, choice, path.from, path.via, unit)
  spec second_leg = can_send(own, choice, path.via, path.to, unit)

  claim if choice.nets.point().at(path.from) > room.exact.at(path.from) { direct or first_leg }
  claim if choice.nets.point().at(path.to) < room.exact.at(path.to) { direct or second_leg }
  claim if first_leg and second_leg { direct }

  a_room_has_steps(room, choice.nets.point(), path, unit)
}

spec fn surplus(chosen: [Choice], rooms: [Room]) -> Point {
  Point {
    actual: chosen.sum(each => each.nets.actual) - rooms.sum(room => room.exact.actual),
    recorded: chosen.sum(each => each.nets.recorded) - rooms.sum(room => room.exact.recorded),
  }
}

proof fn a_surplus_is_in_some_region(chosen: [Choice], rooms: [Room], hub: Hub) {
  require chosen.size == rooms.size

  claim if surplus(chosen, rooms).at(hub) > 0 {
    any region, choice in chosen { choice.nets.point().at(hub) > rooms[region].exact.at(hub) }
  }

  claim if surplus(chosen, rooms).at(hub) < 0 {
    any region, choice in chosen { choice.nets.point().at(hub) < rooms[region].exact.at(hub) }
  }

  if chosen.size > 0 {
    a_surplus_is_in_some_region(chosen[..chosen.size - 1], rooms[..chosen.size - 1], hub)
  }
}

spec fn can_any_send(
  choices: [List<Choice>],
  chosen: [Choice],
  from: Hub,
  to: Hub,
  unit: Unit,
) -> Bool {
  chosen.size == choices.size
    and any region, choice in chosen { can_send(choices[region], choice, from, to, unit) }
}

proof fn a_path_is_open(
  search: Search,
  choices: [List<Choice>],
  rooms: [Room],
  path: Path,
  unit: Unit,
) {
  require can_cancel(choices, rooms, unit), search.is_among(choices)
  require path.evens_out(search.total.point())

  spec chosen = search.chosen

  claim can_any_send(choices, chosen, path.from, path.to, unit)
    or (can_any_send(choices, chosen, path.from, path.via, unit)
      and can_any_send(choices, chosen, path.via, path.to, unit))

  // A region that has both legs has the direct step too.
  claim every region, choice in chosen {
    if can_send(choices[region], choice, path.from, path.via, unit)
        and can_send(choices[region], choice, path.via, path.to, unit) {
      can_send(choices[region], choice, path.from, path.to, unit)
    }
  } by {
    a_region_has_steps(choices[region], choice, rooms[region], path, unit)
  }

  a_surplus_is_in_some_region(chosen, rooms, path.from)
  a_surplus_is_in_some_region(chosen, rooms, path.to)
  prove every region, choice in chosen {
    own = choices[region]
    can_send(own, choice, path.from, path.to, unit)
      or ((choice.nets.point().at(path.from) <= rooms[region].exact.at(path.from)
          or can_send(own, choice, path.from, path.via, unit))
        and (choice.nets.point().at(path.to) >= rooms[region].exact.at(path.to)
          or can_send(own, choice, path.via, path.to, unit)))
  } by {
    a_region_has_steps(choices[region], choice, rooms[region], path, unit)
  }
}

proof fn a_path_leads_nearer(
  search: Search,
  choices: [List<Choice>],
  rooms: [Room],
  path: Path,
  unit: Unit,
) {
  require can_cancel(choices, rooms, unit), search.is_among(choices)
  require search.total.point().size() > 0, path == Path.new(search.total)

  spec total = search.total.point()

  claim total.after(path.from, path.to, unit).size() < total.size()

  nets_add_up_in_units(search.chosen, unit)
}

proof fn nets_add_up_in_units(chosen: [Choice], unit: Unit) {
  require every each in chosen {
    is_multiple(each.nets.actual, unit) and is_multiple(each.nets.recorded, unit)
  }

  claim is_multiple(chosen.sum(each => each.nets.actual), unit)
  claim is_multiple(chosen.sum(each => each.nets.recorded), unit)

  if chosen.last() is some(last) {
    earlier = chosen[..chosen.size - 1]
    nets_add_up_in_units(earlier, unit)
  }
}
