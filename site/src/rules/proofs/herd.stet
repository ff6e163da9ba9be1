// Lemmas for the herd's claims.
part of herd

// A mouse that stays where it is leaves the outlines good.
proof fn outlines_stay(discs: [Disc], before: [Mouse], then: [Mouse], now: [Mouse], id: Int) {
  require are_outlines(discs, before, then)
    and now.size == then.size == before.size
    and 0 <= id < now.size
  require every other in 0..now.size { other == id or identical(now[other], then[other]) }
  require identical(then[id], before[id])
    and now[id].place() == then[id].place()
    and now[id].is_lost == then[id].is_lost
  claim are_outlines(discs, before, now)
}

// A mouse's turn doesn't undo the turns before it.
proof fn one_more_turn(
  before: [Mouse],
  then: [Mouse],
  now: [Mouse],
  id: Int,
  hour: Int,
  weather: Weather,
  ice: Ice,
) {
  require now.size == then.size == before.size and 0 <= id < now.size
  require identical(now[..id], then[..id]) and identical(then, then[..id] + before[id..])
  require all_had_their_turn(before, then[..id], hour, weather, ice)
  require before[id].is_lost or had_its_turn(before[id], now[id], before, then, hour, weather, ice)
  claim all_had_their_turn(before, now[..id + 1], hour, weather, ice)

  prove every other in 0..=id { identical(now[..id + 1][..other], then[..id][..other]) }
}
