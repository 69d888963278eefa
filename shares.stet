// Draws lots among a pool's people, for who is taken. lots.stet draws those among the pools.

import random

// Chooses `parts` people out of `whole`. They stand in a ring that's cut into so many stretches,
// and each stretch draws lots for one of its people. Positions and stretches go on being numbered
// round and round the ring.
//
// Evenly spaced choices could fall into step with the groups, and take all of an origin or none.
data Ring { parts: Size, whole: Size, seed: u64 } where 0 < parts <= whole

spec fn Ring.start(self, stretch: Int) -> Int { (stretch * @whole).floor_div(@parts) }

// Returns a random number, which is the same each time that a stretch is asked for it.
fn lot(seed: u64, stretch: Size) -> u64 {
  var rng = random.stream(seed, stretch)
  rng.next()
}

// Returns the position of the person whom a stretch gives up.
spec fn Ring.choice(self, stretch: Int) -> Int {
  opaque

  claim @start(stretch) <= result < @start(stretch + 1)

  length = @start(stretch + 1) - @start(stretch)
  @start(stretch) + Int(lot(@seed, stretch.floor_mod(@parts))) % length
}

fn Ring.choose(self, stretch: Int) -> Int {
  claim result == @choice(stretch)

  start = Int((i128(stretch) * @whole).floor_div(@parts))
  end = Int((i128(stretch + 1) * @whole).floor_div(@parts))
  start + Int(lot(@seed, stretch.floor_mod(@parts)) % u64(end - start))
}

// Returns the first stretch whose choice is at or after a position.
fn Ring.next_stretch(self, position: Int) -> Int {
  claim @choice(result - 1) < position <= @choice(result)

  stretch = Int((i128(position + 1) * @parts - 1).floor_div(@whole))
  prove @start(stretch) <= position < @start(stretch + 1)
  if @choose(stretch) < position { stretch + 1 } else { stretch }
}

proof fn nobody_is_chosen_twice(ring: Ring, first: Int, last: Int) {
  decreases last - first

  claim if first <= last { ring.choice(last) - ring.choice(first) >= last - first }

  if first < last { nobody_is_chosen_twice(ring, first, last - 1) }
}

proof fn each_lap_is_alike(ring: Ring, stretch: Int) {
  claim ring.choice(stretch + ring.parts) == ring.choice(stretch) + ring.whole by {
    prove ring.start(stretch + ring.parts) == ring.start(stretch) + ring.whole
    prove ring.start(stretch + ring.parts + 1) == ring.start(stretch + 1) + ring.whole
  }
}

// So many people out of so many, taken from one group after another. Everyone has the same chance,
// and who is taken doesn't depend on how they're split into groups.
pub type Share {
  pub readonly parts: Size,
  pub readonly whole: Size,
  ring: Ring,
  // Where the next group begins.
  position: Int,
  // The next stretch to give someone up, and that person's position.
  stretch: Int,
  next: Int,
  pub readonly rest: ProofOnly<Rest>,
}
  claim @ring.choice(@stretch - 1) < @position <= @next == @ring.choice(@stretch)
  // So when all of the whole has come, just `parts` people have been taken.
  claim @ring.choice(@stretch + @rest.to_take - 1)
    < @position + @rest.to_come
    <= @ring.choice(@stretch + @rest.to_take)
  claim if @rest.to_come == 0 { @rest.to_take == 0 }

// How many people a share has yet to draw from, and how many of them it has yet to take.
pub spec data Rest { to_come: Int, to_take: Int }

pub fn Share.new(parts: Size, whole: Size, seed: u64) -> Share {
  require 0 < parts <= whole

  var rng = random.new(seed)
  ring = Ring { parts, whole, seed: rng.next() }
  position = rng.below(whole)
  stretch = ring.next_stretch(position)

  // One lap later, it stands between the same two choices, and so has passed `parts` of them.
  proof each_lap_is_alike(ring, stretch - 1)
  proof each_lap_is_alike(ring, stretch)
  Share {
    parts,
    whole,
    ring,
    position,
    stretch,
    next: ring.choose(stretch),
    rest: proof_only(Rest { to_come: whole, to_take: parts }),
  }
}

// Returns how many of a group the share takes.
pub fn Share.draw(edit self, people: Size) -> Size {
  claim result <= people
  claim @parts == old @parts and @whole == old @whole
  claim @rest.to_come == old @rest.to_come - people and @rest.to_take == old @rest.to_take - result

  first = @stretch
  @position += people

  // Most groups give up nobody, and dividing is slow.
  if @next < @position {
    @stretch = @ring.next_stretch(@position)
    @next = @ring.choose(@stretch)
  }

  taken = Size(@stretch - first)
  spec last = first + @rest.to_take
  proof nobody_is_chosen_twice(@ring, first, @stretch - 1)
  proof nobody_is_chosen_twice(@ring, @stretch, last - 1)
  proof nobody_is_chosen_twice(@ring, last, @stretch - 1)
  @rest = proof_only(Rest { to_come: @rest.to_come - people, to_take: @rest.to_take - taken })
  taken
}
