// A herd's hour, in which each mouse on the ice has a turn to grow, and perhaps to tumble.
part of herd

pub fn Herd.pass_hour(edit self, hour: Hour, weather: Weather, ice: Ice) {
  claim all_had_their_turn(old @mice, @mice, hour, weather, ice)
  claim none_collided(old @mice, @mice)
  claim keeps_its_records(old self, self) and @mice.size == old @mice.size
  claim if is_sound(old self, ice) { is_sound(self, ice) }
  claim if has_likely_weights(hour, old self) { has_likely_weights(hour + 1, self) }
  claim every id, before in old @mice {
    crosses_no_crack(before.place(), @mice[id].place(), ice.cracks)
  }

  claim every id, before in old @mice {
    if ice.light_at(before.place(), weather) returns light {
      grew_only_in_light(before, @mice[id], light)
        and (before.is_lost or grew_in_good_light(before, @mice[id], light))
    }
  }

  // A choice waits, unless its mouse is lost.
  claim every id, before in old @mice {
    @mice[id].next_name == if @mice[id].is_lost { none } else { before.next_name }
  }

  // No mouse sits out an hour.
  claim every id, before in old @mice { before.is_lost or has_worn_on(before, @mice[id]) }

  var discs = @discs()
  for id in 0..@mice.size {
    invariant @mice.size == old @mice.size and identical(@mice[id..], (old @mice)[id..])
    invariant are_outlines(discs, old @mice, @mice)
    invariant all_had_their_turn(old @mice, @mice[..id], hour, weather, ice)
    invariant has_left_room(old @mice, @mice, id)

    spec (neighbors, met) = (@mice, discs)
    if @mice[id].is_lost { continue }
    conditions = @mice[id].conditions(hour, weather, ice, discs)
    if @mice[id].pass_hour(conditions, ice, discs) {
      discs = discs_of(@mice)
    } else {
      proof outlines_stay(discs, old @mice, neighbors, @mice, id)
    }

    prove had_its_turn(neighbors[id], @mice[id], old @mice, neighbors, hour, weather, ice)
    proof one_more_roll(met, old @mice, neighbors, @mice, id)
    proof one_more_turn(old @mice, neighbors, @mice, id, hour, weather, ice)
  }
}

// A mouse as its neighbors meet it. The radius may not yet count the growth of this same hour.
spec fn is_outline(disc: Disc, was: Mouse, now: Mouse) -> Bool {
  not now.is_lost
    and disc.center == now.place()
    and (disc.radius == now.coat.radius() or disc.radius == was.coat.radius())
}

// These are the outlines of all who are on the ice now, and of nobody else.
spec fn are_outlines(discs: [Disc], before: [Mouse], now: [Mouse]) -> Bool {
  opaque
  now.size == before.size
    and (every id, mouse in now {
      mouse.is_lost or any disc in discs { is_outline(disc, before[id], mouse) }
    })
    and every disc in discs {
      any id, mouse in now { is_outline(disc, before[id], mouse) }
    }
}

// A mouse has obeyed its pedestal, in the melt of its own place among its neighbors.
spec fn had_its_turn(
  was: Mouse,
  now: Mouse,
  before: [Mouse],
  neighbors: [Mouse],
  hour: Int,
  weather: Weather,
  ice: Ice,
) -> Bool {
  opaque
  any discs: List<Disc> {
    are_outlines(discs, before, neighbors)
      and ice.melt_around(was.disc(), discs, weather) returns _
      and obeyed_its_pedestal(was, now, ice.melt_around(was.disc(), discs, weather), hour)
  }
}

// Every mouse on the ice has a turn. They go in order of id, so each meets the earlier ones where
// they've landed.
pub spec fn all_had_their_turn(
  before: [Mouse],
  after: [Mouse],
  hour: Int,
  weather: Weather,
  ice: Ice,
) -> Bool {
  after.size <= before.size and every id, now in after {
    before[id].is_lost
      or had_its_turn(before[id], now, before, after[..id] + before[id..], hour, weather, ice)
  }
}

// Two mice that end an hour overlapping, and not just because they grew in it, are no closer than
// they began it.
spec fn kept_apart(a: Mouse, a_now: Mouse, b: Mouse, b_now: Mouse) -> Bool {
  opaque
  gap = squared_gap(a_now.place(), b_now.place())
  gap >= squared_gap(a.place(), b.place()) or any one in [a.coat.radius(), a_now.coat.radius()] {
    any other in [b.coat.radius(), b_now.coat.radius()] { gap >= (one + other) * (one + other) }
  }
}

// No mouse has rolled into another that's on the ice, whichever of them moved first.
pub spec fn none_collided(before: [Mouse], after: [Mouse]) -> Bool {
  after.size <= before.size and every later, b in after {
    every earlier in 0..later {
      after[earlier].is_lost
        or b.is_lost
        or kept_apart(before[earlier], after[earlier], before[later], b)
    }
  }
}
