// Names make no difference to a herd's turns, or to its splits. contest.stet, beside this, has the
// overview.
part of herd

pub fn after_turns(before: Herd, hour: Hour, weather: Weather, ice: Ice) -> Herd {
  var herd = before
  herd.pass_hour(hour, weather, ice)
  herd
}

pub fn after_splits(before: Herd, hour: Hour, ice: Ice, seed: u32) -> Herd {
  var herd = before
  herd.split_the_heavy(hour, ice, seed)
  herd
}

proof fn outlines_ignore_names(a: [Mouse], b: [Mouse]) {
  require a.size == b.size and every id, mouse in a { differ_only_in_names(mouse, b[id]) }
  claim if discs_of(a) returns one and discs_of(b) returns other { identical(one, other) }
}

proof fn first_turns_ignore_names(
  n: Int,
  a: Herd,
  b: Herd,
  hour: Hour,
  weather: Weather,
  ice: Ice,
) {
  require are_same_but_for_names(a, b) and 0 <= n <= a.mice.size
  require Herd.pass_hour.given(a, hour, weather, ice).reaches(n)
  require Herd.pass_hour.given(b, hour, weather, ice).reaches(n)
  decreases n
  claim are_same_but_for_names(
    Herd.pass_hour.given(a, hour, weather, ice).after(n).self,
    Herd.pass_hour.given(b, hour, weather, ice).after(n).self,
  )
  claim identical(
    Herd.pass_hour.given(a, hour, weather, ice).after(n).discs,
    Herd.pass_hour.given(b, hour, weather, ice).after(n).discs,
  )

  if n == 0 {
    outlines_ignore_names(a.mice, b.mice)
    return
  }

  first_turns_ignore_names(n - 1, a, b, hour, weather, ice)
  one = Herd.pass_hour.given(a, hour, weather, ice).after(n - 1).self.mice[n - 1]
  other = Herd.pass_hour.given(b, hour, weather, ice).after(n - 1).self.mice[n - 1]
  discs = Herd.pass_hour.given(a, hour, weather, ice).after(n - 1).discs
  if not one.is_lost {
    mouse.a_turn_ignores_names(one, other, one.conditions(hour, weather, ice, discs), ice, discs)
  }

  outlines_ignore_names(
    Herd.pass_hour.given(a, hour, weather, ice).after(n).self.mice,
    Herd.pass_hour.given(b, hour, weather, ice).after(n).self.mice,
  )
}

pub proof fn turns_ignore_names(a: Herd, b: Herd, hour: Hour, weather: Weather, ice: Ice) {
  require are_same_but_for_names(a, b)
  require after_turns(a, hour, weather, ice) returns _
    and after_turns(b, hour, weather, ice) returns _
  claim are_same_but_for_names(
    after_turns(a, hour, weather, ice),
    after_turns(b, hour, weather, ice),
  )

  first_turns_ignore_names(a.mice.size, a, b, hour, weather, ice)
}

proof fn first_splits_ignore_names(n: Int, a: Herd, b: Herd, hour: Hour, ice: Ice, seed: u32) {
  require are_same_but_for_names(a, b) and 0 <= n <= a.mice.size
  require Herd.split_the_heavy.given(a, hour, ice, seed).reaches(n)
  require Herd.split_the_heavy.given(b, hour, ice, seed).reaches(n)
  decreases n
  claim are_same_but_for_names(
    Herd.split_the_heavy.given(a, hour, ice, seed).after(n).self,
    Herd.split_the_heavy.given(b, hour, ice, seed).after(n).self,
  )

  if n == 0 { return }
  first_splits_ignore_names(n - 1, a, b, hour, ice, seed)
  one = Herd.split_the_heavy.given(a, hour, ice, seed).after(n - 1).self
  other = Herd.split_the_heavy.given(b, hour, ice, seed).after(n - 1).self
  a_split_ignores_names(one, other, n - 1, hour, ice, seed)
}

fn after_a_split(before: Herd, id: Size, hour: Hour, ice: Ice, seed: u32) -> Herd {
  var herd = before
  herd.split_if_heavy(id, hour, ice, seed)
  herd
}

proof fn a_split_ignores_names(a: Herd, b: Herd, id: Size, hour: Hour, ice: Ice, seed: u32) {
  require are_same_but_for_names(a, b) and id < a.mice.size
  claim if after_a_split(a, id, hour, ice, seed) returns one
      and after_a_split(b, id, hour, ice, seed) returns other {
    are_same_but_for_names(one, other)
  }

  prove differ_only_in_names(a.mice[id], b.mice[id])

  room_ignores_names(a, b, id, ice)
}

proof fn room_ignores_names(a: Herd, b: Herd, id: Size, ice: Ice) {
  require are_same_but_for_names(a, b) and id < a.mice.size
  claim every side: Side {
    if a.room_beside(id, side, ice) returns one and b.room_beside(id, side, ice) returns other {
      one == other
    }
  }

  outlines_ignore_names(a.mice, b.mice)
}

pub proof fn splits_ignore_names(a: Herd, b: Herd, hour: Hour, ice: Ice, seed: u32) {
  require are_same_but_for_names(a, b)
  require after_splits(a, hour, ice, seed) returns _ and after_splits(b, hour, ice, seed) returns _
  claim are_same_but_for_names(after_splits(a, hour, ice, seed), after_splits(b, hour, ice, seed))

  first_splits_ignore_names(a.mice.size, a, b, hour, ice, seed)
}
