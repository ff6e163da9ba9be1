// How a heavy mouse breaks in two, and how that's recorded.
part of herd

// A mouse of this many milligrams breaks in two when it next lands, if there's room beside it.
pub const splitting_weight = 220_000

// There's a name on the list for each, but a herd stops here whatever its mice are called.
pub const most_mice = 76

// Splits each heavy mouse that landed in this hour.
pub fn Herd.split_the_heavy(edit self, hour: Hour, ice: Ice, seed: u32) {
  claim has_only_split(old self, self, hour)
  claim gave_chosen_names(old self, self) and took_no_others_name(old self, self)
  claim if has_likely_weights(hour + 1, old self) { has_likely_weights(hour + 1, self) }
  claim if is_sound(old self, ice) { is_sound(self, ice) }

  // A split is no way for a mouse to move, or to grow. That follows from `has_only_split`, but the
  // proof that `Glacier.pass_hour` grows moss only in the light needs it spelled out.
  claim every id, before in old @mice {
    @mice[id].trail == before.trail and every i in 0..patch_count {
      not has_grown(before.coat.patches[i], @mice[id].coat.patches[i])
    }
  }

  for id in 0..@mice.size {
    invariant has_only_split(old self, self, hour) and gave_chosen_names(old self, self)
    invariant every i in old @splits.size..@splits.size { @splits[i].parent.id < id }

    @split_if_heavy(id, hour, ice, seed)
  }
}

fn Herd.split_if_heavy(edit self, id: Size, hour: Hour, ice: Ice, seed: u32) {
  fall = @mice[id].trail.last() else return
  if fall.hour != hour or @mice[id].is_lost { return }
  if @mice[id].coat.weight() < splitting_weight or @mice.size >= most_mice { return }
  (side, place) = @room_beside(id, fall.side, ice) else return
  name = names.for_piece_of(id, @mice, seed)
  @split(id, side, name, hour, place)
}

// Where a piece can come to rest. It's thrown forward if it can be, and never near a crack.
fn Herd.room_beside(self, id: Size, forward: Side, ice: Ice) -> (Side, Point)? {
  claim if result is some((_, place)) {
    place.is_on_bare_ice() and every crack in ice.cracks { not crack.has(place) }
  }

  parent = @mice[id].disc()
  for eighths in [1, -1, 2, -2, 0, 3, -3, 4] {
    side = forward.turned(eighths)
    place = parent.center.toward(side, parent.radius / 5)
    piece = Disc { center: place, radius: parent.radius * 3 / 4 }
    is_safe = place.is_on_bare_ice() and not ice.cracks.any(crack => crack.is_within(30, place))
    if is_safe and not @discs().any(other => other.overlaps(piece)) { return (side, place) }
  }

  none
}

fn Herd.split(edit self, id: Size, side: Side, name: Str, hour: Hour, place: Point) {
  proved require id < @mice.size and not @mice[id].is_lost
  proved require every other, mouse in @mice {
    mouse.name != name and (other == id or mouse.next_name != name)
  }

  claim keeps_its_records(old self, self)

  // The record has both pieces at their true weights, which add up to the whole.
  claim @splits.size == old @splits.size + 1
    and @splits.last() is some(split)
    and split.parent == Piece { id, weight: @mice[id].coat.weight() }
    and split.child.weight == @mice[split.child.id].coat.weight()
    and split.parent.weight + split.child.weight == old @mice[id].coat.weight()

  piece = @mice[id].break_off(side, name, hour, place)
  parent = Piece { id, weight: @mice[id].coat.weight() }
  child = Piece { id: @mice.size, weight: piece.coat.weight() }
  @mice.push(piece)
  @splits.push(Split { hour, parent, child })
}

// The record has both pieces at their true weights, the larger keeps the name, and between them
// they have just the moss that the whole had.
spec fn is_true_record(split: Split, whole: Mouse, parent: Mouse, child: Mouse) -> Bool {
  split.parent.weight == parent.coat.weight()
    and split.child.weight == child.coat.weight()
    and split.parent.weight + split.child.weight == whole.coat.weight()
    and split.child.weight <= split.parent.weight
    and is_shared_out(whole.coat, parent.coat, child.coat)
    and child.born == split.hour
    and child.trail.is_empty()
    and not child.is_lost
}

spec fn may_split(mouse: Mouse, hour: Int) -> Bool {
  not mouse.is_lost and mouse.trail.last()?.hour == hour and mouse.coat.weight() >= 220_000
}

// Nothing has happened but splits, and a mouse has given up moss only if its split is on record.
pub spec fn has_only_split(before: Herd, after: Herd, hour: Int) -> Bool {
  if not keeps_its_records(before, after) { return false }
  (first, end) = (before.splits.size, after.splits.size)
  are_true = every i in first..end {
    split = after.splits[i]
    before.mice.get(split.parent.id) is some(whole)
      and split.hour == hour
      and may_split(whole, hour)
      and is_true_record(split, whole, after.mice[split.parent.id], after.mice[split.child.id])
  }

  are_true and every id, was in before.mice {
    now = after.mice[id]
    (now.trail, now.pedestal, now.is_lost) == (was.trail, was.pedestal, was.is_lost)
      and (now.coat == was.coat or any i in first..end { after.splits[i].parent.id == id })
  }
}
