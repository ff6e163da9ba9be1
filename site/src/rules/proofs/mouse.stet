// What the proofs about a mouse's turn rest on.
part of mouse

// Two stretches of a roll that cross no crack, and don't meet in one, cross none together.
proof fn one_more_step(from: Point, via: Point, to: Point, side: Side, cracks: [Crack]) {
  require lies_toward(from, via, side) and crosses_no_crack(from, via, cracks)
  require lies_toward(via, to, side) and crosses_no_crack(via, to, cracks)
  require via == from or every crack in cracks { not crack.has(via) }
  claim crosses_no_crack(from, to, cracks)
}

// What `pass_hour` makes of a mouse, and whether it tumbled, as values that a lemma can speak of.
pub fn after_its_turn(before: Mouse, now: Conditions, ice: Ice, herd: [Disc]) -> (Mouse, Bool) {
  var mouse = before
  has_tumbled = mouse.pass_hour(now, ice, herd)
  (mouse, has_tumbled)
}
