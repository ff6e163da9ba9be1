// Names make no difference to a glacier's hour, or to its thaw. contest.stet, beside this, has the
// overview.
part of glacier

// They're the same glacier, but for names and choices.
pub spec fn are_twins(a: Glacier, b: Glacier) -> Bool {
  (a.seed, a.summer, a.hour) == (b.seed, b.summer, b.hour)
    and identical(a.ice, b.ice)
    and herd.are_same_but_for_names(a.herd, b.herd)
}

pub proof fn an_hour_keeps_twins(a: Glacier, b: Glacier) {
  require are_twins(a, b) and after_an_hour(a) returns _ and after_an_hour(b) returns _
  claim are_twins(after_an_hour(a), after_an_hour(b))

  prove a.season() == b.season()

  if a.season() != :summer { return }
  herd.turns_ignore_names(a.herd, b.herd, a.hour, a.weather(), a.ice)
  herd.splits_ignore_names(
    herd.after_turns(a.herd, a.hour, a.weather(), a.ice),
    herd.after_turns(b.herd, a.hour, a.weather(), a.ice),
    a.hour,
    a.ice,
    a.seed,
  )
}

proof fn places_ignore_names(a: [Mouse], b: [Mouse]) {
  require a.size == b.size and every id, one in a { mouse.differ_only_in_names(one, b[id]) }
  claim if places_of(a) returns one and places_of(b) returns other { identical(one, other) }
}

pub proof fn a_thaw_keeps_twins(a: Glacier, b: Glacier) {
  require are_twins(a, b) and after_the_thaw(a) returns _ and after_the_thaw(b) returns _
  claim are_twins(after_the_thaw(a), after_the_thaw(b))

  prove a.season() == b.season()

  places_ignore_names(a.herd.mice, b.herd.mice)
}
