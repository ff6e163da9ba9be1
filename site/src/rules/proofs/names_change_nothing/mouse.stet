// Names make no difference to one mouse's turn. contest.stet, beside this, has the overview.
part of mouse

pub proof fn a_turn_ignores_names(a: Mouse, b: Mouse, now: Conditions, ice: Ice, herd: [Disc]) {
  require differ_only_in_names(a, b)
  claim if after_its_turn(a, now, ice, herd) returns one
      and after_its_turn(b, now, ice, herd) returns other {
    differ_only_in_names(one.0, other.0) and one.1 == other.1
  }
}
