// Lemmas for the claims on `Herd.pass_hour`, in herd/turns.stet.
part of herd

// A mouse that stays where it is leaves the outlines good.
proof fn outlines_stay(discs: [Disc], before: [Mouse], then: [Mouse], now: [Mouse], id: Int) {
  require are_outlines(discs, before, then)
    and now.size == then.size == before.size
    and 0 <= id < now.size
  require every other in 0..now.size { other == id or identical(now[other], then[other]) }
  require identical(then[id], before[id])
    and now[id].place() == then[id].place()
    and now[id].is_lost == then[id].is_lost
  claim are_outlines(discs, before, now)
}

// A mouse's turn doesn't undo the turns before it.
proof fn one_more_turn(
  before: [Mouse],
  then: [Mouse],
  now: [Mouse],
  id: Int,
  hour: Int,
  weather: Weather,
  ice: Ice,
) {
  require now.size == then.size == before.size and 0 <= id < now.size
  require identical(now[..id], then[..id]) and identical(then, then[..id] + before[id..])
  require all_had_their_turn(before, then[..id], hour, weather, ice)
  require before[id].is_lost or had_its_turn(before[id], now[id], before, then, hour, weather, ice)
  claim all_had_their_turn(before, now[..id + 1], hour, weather, ice)
}

// Those that have had their turn are apart, and have stopped short of those that are still to go.
spec fn has_left_room(before: [Mouse], now: [Mouse], turn: Int) -> Bool {
  now.size == before.size and every later, b in now {
    every earlier in 0..min(later, turn) {
      a = now[earlier]
      a.is_lost
        or b.is_lost
        or if later < turn {
          kept_apart(before[earlier], a, before[later], b)
        } else {
          stopped_short(before[earlier].place(), a.place(), a.coat.radius(), b.disc())
        }
    }
  }
}

proof fn one_more_roll(discs: [Disc], before: [Mouse], then: [Mouse], now: [Mouse], id: Int) {
  require now.size == then.size == before.size and 0 <= id < now.size and not before[id].is_lost
  require every other in 0..now.size { other == id or identical(now[other], then[other]) }
  require identical(then[id..], before[id..])
  require are_outlines(discs, before, then) and has_left_room(before, then, id)
  require every disc in discs {
    stopped_short(before[id].place(), now[id].place(), now[id].coat.radius(), disc)
  }

  claim has_left_room(before, now, id + 1)
}
