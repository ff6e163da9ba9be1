// Lemmas for the mouse's claims.
part of mouse

// Two stretches of a roll that cross no crack, and don't meet in one, cross none together.
proof fn one_more_step(from: Point, via: Point, to: Point, side: Side, cracks: [Crack]) {
  require lies_toward(from, via, side) and crosses_no_crack(from, via, cracks)
  require lies_toward(via, to, side) and crosses_no_crack(via, to, cracks)
  require via == from or every crack in cracks { not crack.has(via) }
  claim crosses_no_crack(from, to, cracks)
}

pub fn after_its_turn(before: Mouse, now: Conditions, ice: Ice, herd: [Disc]) -> (Mouse, Bool) {
  var mouse = before
  has_tumbled = mouse.pass_hour(now, ice, herd)
  (mouse, has_tumbled)
}

pub proof fn a_turn_ignores_names(a: Mouse, b: Mouse, now: Conditions, ice: Ice, herd: [Disc]) {
  require differ_only_in_names(a, b)
  claim if after_its_turn(a, now, ice, herd) returns one
      and after_its_turn(b, now, ice, herd) returns other {
    differ_only_in_names(one.0, other.0) and one.1 == other.1
  }
}
