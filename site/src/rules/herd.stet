// Every mouse that has ever lived on the glacier, and the record of their splits. A mouse's id is
// its position in `mice`, from which nobody is ever removed.
import json { Json }
import unicode
import ./calendar { Hour, is_in_game }
import ./compass { Side }
import ./field { Disc, Point, squared_gap }
import ./ice { Ice }
import ./moss { could_have_grown_in, has_grown, is_shared_out, patch_count }
import ./mouse {
  Mouse, crosses_no_crack, differ_only_in_names, grew_in_good_light, grew_only_in_light,
  has_worn_on, keeps_its_past, lies_soundly, obeyed_its_pedestal, stopped_short,
}
import ./names { Name, Refusal }
import ./weather { Weather }

part proofs/herd
part proofs/names

// A mouse of this many milligrams breaks in two when it next lands, if there's room beside it.
pub const splitting_weight = 220_000

// There's a name on the list for each, but a herd stops here whatever its mice are called.
pub const most_mice = 76

// `weight` is what the piece weighed just after the split.
pub data Piece { id: Size, weight: Int }
pub Piece is Json

pub data Split { hour: Int, parent: Piece, child: Piece }
pub Split is Json

pub type Herd {
  pub readonly mice: List<Mouse> = [],
  pub readonly founder_count: Size = 0,
  pub readonly splits: List<Split> = [],
}
  // No two mice share a name, even with one that's lost.
  // allow(slow-guard): A herd has at most 76 mice.
  claim every later in 0..@mice.size {
    every earlier in 0..later { @mice[earlier].name != @mice[later].name }
  }
  // A name that's waiting for a piece is no mouse's yet, and isn't waiting for any other piece.
  // allow(slow-guard): A herd has at most 76 mice.
  claim every id, mouse in @mice {
    if mouse.next_name is some(name) {
      every other_id, other in @mice {
        other.name != name and (other_id == id or other.next_name != name)
      }
    }
  }
  // Each mouse after the founders has one split on record, which names it and an older mouse.
  claim @mice.size == @founder_count + @splits.size
  claim every i, split in @splits {
    split.child.id == @founder_count + i and split.parent.id < split.child.id
  }
  claim every split in @splits {
    is_in_game(split.hour)
      and 0 <= split.child.weight <= split.parent.weight <= patch_count * u32.max_value()
  }

pub Herd is Json

// A founder whose name is already taken is left out. None comes with a name for its next piece.
pub fn Herd.new(founders: [Mouse]) -> Herd {
  require founders.all(founder => founder.next_name is none)
  claim every mouse in result.mice { founders.has(mouse) }
  claim result.mice.is_empty() == founders.is_empty()

  var mice = List<Mouse>()
  for founder in founders {
    if mice.all(other => other.name != founder.name) { mice.push(founder) }
  }

  Herd { founder_count: mice.size, mice }
}

// The third rule: everyone is still there under the same name and with the same past, and so is
// every split on record. Nobody joins as a founder, so a newcomer needs a split.
pub spec fn keeps_its_records(before: Herd, after: Herd) -> Bool {
  after.founder_count == before.founder_count
    and after.mice.size >= before.mice.size
    and after.splits.size >= before.splits.size
    and (every id, mouse in before.mice { keeps_its_past(mouse, after.mice[id]) })
    and every i, split in before.splits { after.splits[i] == split }
}

// Nobody is on the snowbank, or in a crack without being lost.
pub spec fn is_sound(herd: Herd, ice: Ice) -> Bool {
  every mouse in herd.mice { lies_soundly(mouse, ice.cracks) }
}

// Nobody is heavier than this many hours could have made them.
pub spec fn has_likely_weights(hours: Int, herd: Herd) -> Bool {
  every mouse in herd.mice { could_have_grown_in(hours, mouse.coat) }
}

pub fn Herd.count_on_ice(self) -> Int { @mice.count(mouse => not mouse.is_lost) }
pub fn Herd.first_on_ice(self) -> Int? { @mice.find_where(mouse => not mouse.is_lost) }

// The id of the nearest mouse that's on the ice, if any is within this distance.
pub fn Herd.nearest(self, point: Point, within: F64) -> Int? {
  List
    .filled_by(@mice.size, id => id)
    .filter(id => not @mice[id].is_lost and @mice[id].place().distance(point) <= within)
    .min_by(id => @mice[id].place().squared_distance(point))
}

pub fn Herd.parent_of(self, id: Int) -> Size? {
  @splits.first_where(split => split.child.id == id)?.parent.id
}

// The founder that a mouse descends from, which may be itself.
pub fn Herd.founder_of(self, id: Int) -> Int { @founder_of(@parent_of(id) else return id) }

pub fn Herd.children_of(self, id: Int) -> List<Size> {
  @splits.filter(split => split.parent.id == id).map(split => split.child.id)
}

pub fn Herd.discs(self) -> List<Disc> { discs_of(@mice) }

fn discs_of(mice: [Mouse]) -> List<Disc> {
  claim every mouse in mice { mouse.is_lost or result.has(mouse.disc()) }
  claim every disc in result {
    any mouse in mice { not mouse.is_lost and disc == mouse.disc() }
  }

  mice.filter_map(mouse => if mouse.is_lost { none } else { mouse.disc() })
}

// A mouse as its neighbors meet it. The radius may not yet count the growth of this same hour.
spec fn is_outline(disc: Disc, was: Mouse, now: Mouse) -> Bool {
  not now.is_lost
    and disc.center == now.place()
    and (disc.radius == now.coat.radius() or disc.radius == was.coat.radius())
}

// These are the outlines of all who are on the ice now, and of nobody else.
spec fn are_outlines(discs: [Disc], before: [Mouse], now: [Mouse]) -> Bool {
  opaque
  now.size == before.size
    and (every id, mouse in now {
      mouse.is_lost or any disc in discs { is_outline(disc, before[id], mouse) }
    })
    and every disc in discs {
      any id, mouse in now { is_outline(disc, before[id], mouse) }
    }
}

// A mouse has obeyed its pedestal, in the melt of its own place among its neighbors.
spec fn had_its_turn(
  was: Mouse,
  now: Mouse,
  before: [Mouse],
  neighbors: [Mouse],
  hour: Int,
  weather: Weather,
  ice: Ice,
) -> Bool {
  opaque
  any discs: List<Disc> {
    are_outlines(discs, before, neighbors)
      and ice.melt_around(was.disc(), discs, weather) returns _
      and obeyed_its_pedestal(was, now, ice.melt_around(was.disc(), discs, weather), hour)
  }
}

// Every mouse on the ice has a turn. They go in order of id, so each meets the earlier ones where
// they've landed.
pub spec fn all_had_their_turn(
  before: [Mouse],
  after: [Mouse],
  hour: Int,
  weather: Weather,
  ice: Ice,
) -> Bool {
  after.size <= before.size and every id, now in after {
    before[id].is_lost
      or had_its_turn(before[id], now, before, after[..id] + before[id..], hour, weather, ice)
  }
}

// Two mice that end an hour overlapping, and not just because they grew in it, are no closer than
// they began it.
spec fn kept_apart(a: Mouse, a_now: Mouse, b: Mouse, b_now: Mouse) -> Bool {
  opaque
  gap = squared_gap(a_now.place(), b_now.place())
  gap >= squared_gap(a.place(), b.place()) or any one in [a.coat.radius(), a_now.coat.radius()] {
    any other in [b.coat.radius(), b_now.coat.radius()] { gap >= (one + other) * (one + other) }
  }
}

// No mouse has rolled into another that's on the ice, whichever of them moved first.
pub spec fn none_collided(before: [Mouse], after: [Mouse]) -> Bool {
  after.size <= before.size and every later, b in after {
    every earlier in 0..later {
      after[earlier].is_lost
        or b.is_lost
        or kept_apart(before[earlier], after[earlier], before[later], b)
    }
  }
}

pub fn Herd.pass_hour(edit self, hour: Hour, weather: Weather, ice: Ice) {
  claim all_had_their_turn(old @mice, @mice, hour, weather, ice)
  claim none_collided(old @mice, @mice)
  claim keeps_its_records(old self, self) and @mice.size == old @mice.size
  claim if is_sound(old self, ice) { is_sound(self, ice) }
  claim if has_likely_weights(hour, old self) { has_likely_weights(hour + 1, self) }
  claim every id, before in old @mice {
    crosses_no_crack(before.place(), @mice[id].place(), ice.cracks)
  }

  claim every id, before in old @mice {
    if ice.light_at(before.place(), weather) returns light {
      grew_only_in_light(before, @mice[id], light)
        and (before.is_lost or grew_in_good_light(before, @mice[id], light))
    }
  }

  // A choice waits, unless its mouse is lost.
  claim every id, before in old @mice {
    @mice[id].next_name == if @mice[id].is_lost { none } else { before.next_name }
  }

  // No mouse sits out an hour.
  claim every id, before in old @mice { before.is_lost or has_worn_on(before, @mice[id]) }

  var discs = @discs()
  for id in 0..@mice.size {
    invariant @mice.size == old @mice.size and identical(@mice[id..], (old @mice)[id..])
    invariant are_outlines(discs, old @mice, @mice)
    invariant all_had_their_turn(old @mice, @mice[..id], hour, weather, ice)
    invariant has_left_room(old @mice, @mice, id)

    spec (neighbors, met) = (@mice, discs)
    if @mice[id].is_lost { continue }
    conditions = @mice[id].conditions(hour, weather, ice, discs)
    if @mice[id].pass_hour(conditions, ice, discs) {
      discs = discs_of(@mice)
    } else {
      proof outlines_stay(discs, old @mice, neighbors, @mice, id)
    }

    prove had_its_turn(neighbors[id], @mice[id], old @mice, neighbors, hour, weather, ice)
    proof one_more_roll(met, old @mice, neighbors, @mice, id)
    proof one_more_turn(old @mice, neighbors, @mice, id, hour, weather, ice)
  }
}

// The record has both pieces at their true weights, the larger keeps the name, and between them
// they have just the moss that the whole had.
spec fn is_true_record(split: Split, whole: Mouse, parent: Mouse, child: Mouse) -> Bool {
  split.parent.weight == parent.coat.weight()
    and split.child.weight == child.coat.weight()
    and split.parent.weight + split.child.weight == whole.coat.weight()
    and split.child.weight <= split.parent.weight
    and is_shared_out(whole.coat, parent.coat, child.coat)
    and child.born == split.hour
    and child.trail.is_empty()
    and not child.is_lost
}

spec fn may_split(mouse: Mouse, hour: Int) -> Bool {
  not mouse.is_lost and mouse.trail.last()?.hour == hour and mouse.coat.weight() >= 220_000
}

// Nothing has happened but splits, and a mouse has given up moss only if its split is on record.
pub spec fn has_only_split(before: Herd, after: Herd, hour: Int) -> Bool {
  if not keeps_its_records(before, after) { return false }
  (first, end) = (before.splits.size, after.splits.size)
  are_true = every i in first..end {
    split = after.splits[i]
    before.mice.get(split.parent.id) is some(whole)
      and split.hour == hour
      and may_split(whole, hour)
      and is_true_record(split, whole, after.mice[split.parent.id], after.mice[split.child.id])
  }

  are_true and every id, was in before.mice {
    now = after.mice[id]
    (now.trail, now.pedestal, now.is_lost) == (was.trail, was.pedestal, was.is_lost)
      and (now.coat == was.coat or any i in first..end { after.splits[i].parent.id == id })
  }
}

// A new piece has the name that was chosen for it, if any, and no choice of its own. A choice is
// used up by its mouse's split, lapses with its loss, and otherwise waits.
pub spec fn gave_chosen_names(before: Herd, after: Herd) -> Bool {
  if not keeps_its_records(before, after) { return false }
  (first, end) = (before.splits.size, after.splits.size)
  are_named = every i in first..end {
    piece = after.mice[after.splits[i].child.id]
    before.mice.get(after.splits[i].parent.id) is some(whole)
      and piece.next_name is none
      and (whole.next_name is none or whole.next_name == piece.name)
  }

  are_named and every id, was in before.mice {
    has_split = any i in first..end { after.splits[i].parent.id == id }
    now = after.mice[id]
    now.next_name == if has_split or now.is_lost { none } else { was.next_name }
  }
}

// No piece is born with a name that was chosen for another mouse's, unless that mouse is lost.
pub spec fn took_no_others_name(before: Herd, after: Herd) -> Bool {
  keeps_its_records(before, after) and every i in before.splits.size..after.splits.size {
    split = after.splits[i]
    every id, was in before.mice {
      was.next_name != after.mice[split.child.id].name
        or id == split.parent.id
        or after.mice[id].is_lost
    }
  }
}

// Splits each heavy mouse that landed in this hour.
pub fn Herd.split_the_heavy(edit self, hour: Hour, ice: Ice, seed: u32) {
  claim has_only_split(old self, self, hour)
  claim gave_chosen_names(old self, self) and took_no_others_name(old self, self)
  claim if has_likely_weights(hour + 1, old self) { has_likely_weights(hour + 1, self) }
  claim if is_sound(old self, ice) { is_sound(self, ice) }

  // A split is no way for a mouse to move, or to grow.
  claim every id, before in old @mice {
    @mice[id].trail == before.trail and every i in 0..patch_count {
      not has_grown(before.coat.patches[i], @mice[id].coat.patches[i])
    }
  }

  for id in 0..@mice.size {
    invariant has_only_split(old self, self, hour) and gave_chosen_names(old self, self)
    invariant every i in old @splits.size..@splits.size { @splits[i].parent.id < id }

    @split_if_heavy(id, hour, ice, seed)
  }
}

fn Herd.split_if_heavy(edit self, id: Size, hour: Hour, ice: Ice, seed: u32) {
  fall = @mice[id].trail.last() else return
  if fall.hour != hour or @mice[id].is_lost { return }
  if @mice[id].coat.weight() < splitting_weight or @mice.size >= most_mice { return }
  (side, place) = @room_beside(id, fall.side, ice) else return
  name = @mice[id].next_name else @first_free_name(seed)
  @split(id, side, name, hour, place)
}

fn Herd.has_name(self, name: Str) -> Bool { @mice.any(mouse => mouse.name == name) }
fn Herd.is_waiting(self, name: Str) -> Bool { @mice.any(mouse => mouse.next_name == name) }

// Every name that's left may be waiting for another piece, and that mustn't stop a split. The list
// then starts again with a number, and twice through it is more than a herd can use.
fn Herd.first_free_name(self, seed: u32) -> Text {
  claim every mouse in @mice { mouse.name != result and mouse.next_name != result }

  var round = 1
  loop {
    for listed in names.in_order(seed) {
      name = if round == 1 { listed } else { "{listed} {round}" }
      if not @has_name(name) and not @is_waiting(name) { return name }
    }

    round += 1
  }
}

// They're the same herd, but for names and choices.
pub spec fn are_same_but_for_names(a: Herd, b: Herd) -> Bool {
  (a.founder_count, a.mice.size) == (b.founder_count, b.mice.size)
    and identical(a.splits, b.splits)
    and every id, mouse in a.mice { differ_only_in_names(mouse, b.mice[id]) }
}

// This mouse now has the choice that was typed, unless it's lost, and nothing else has changed.
pub spec fn has_chosen(before: Herd, after: Herd, id: Int, typed: Str) -> Bool {
  are_same_but_for_names(before, after) and every other_id, was in before.mice {
    now = after.mice[other_id]
    now.name == was.name
      and if other_id != id or was.is_lost {
        now.next_name == was.next_name
      } else if unicode.trim(typed) == "" {
        now.next_name is none
      } else {
        now.next_name is some(name) and name == unicode.trim(typed)
      }
  }
}

// A name is refused if it has a flaw, if it's too long, if a mouse has it, or if it's waiting for
// another's piece.
pub spec fn must_refuse(herd: Herd, id: Int, typed: Str) -> Bool {
  name = unicode.trim(typed)
  is_in_use = any other_id, other in herd.mice {
    names.are_alike(other.name, name)
      or (other_id != id and other.next_name is some(waiting) and names.are_alike(waiting, name))
  }

  herd.mice.get(id) is some(mouse)
    and not mouse.is_lost
    and (names.flaw_in(typed) is not none
      or (name != "" and (is_in_use or not (1 <= unicode.grapheme_count(name) <= 12))))
}

// Chooses the name of a mouse's next piece, or clears the choice if only spaces were typed. A lost
// mouse has no next piece.
pub fn Herd.name_next_piece(edit self, id: Size, typed: Str) {
  require id < @mice.size
  claim fails == must_refuse(old self, id, typed)
  claim if fails { identical(self, old self) } else { has_chosen(old self, self, id, typed) }

  if @mice[id].is_lost { return }
  if names.flaw_in(typed) is some(flaw) { fail flaw }
  text = unicode.trim(typed)
  if text.is_empty() { return @mice[id].name_next_piece(none) }
  name = Name.of(text) else fail Refusal.too_long
  for other_id, other in @mice {
    if names.are_alike(other.name, name) { fail Refusal.taken }
    if other_id != id and other.next_name is some(waiting) and names.are_alike(waiting, name) {
      fail Refusal.promised
    }
  }

  @mice[id].name_next_piece(name)
}

// Where a piece can come to rest. It's thrown forward if it can be, and never near a crack.
fn Herd.room_beside(self, id: Size, forward: Side, ice: Ice) -> (Side, Point)? {
  claim if result is some((_, place)) {
    place.is_on_bare_ice() and every crack in ice.cracks { not crack.has(place) }
  }

  parent = @mice[id].disc()
  for eighths in [1, -1, 2, -2, 0, 3, -3, 4] {
    side = forward.turned(eighths)
    place = parent.center.toward(side, parent.radius / 5)
    piece = Disc { center: place, radius: parent.radius * 3 / 4 }
    is_safe = place.is_on_bare_ice() and not ice.cracks.any(crack => crack.is_within(30, place))
    if is_safe and not @discs().any(other => other.overlaps(piece)) { return (side, place) }
  }

  none
}

fn Herd.split(edit self, id: Size, side: Side, name: Str, hour: Hour, place: Point) {
  proved require id < @mice.size and not @mice[id].is_lost and not @has_name(name)
  proved require every other, mouse in @mice { other == id or mouse.next_name != name }
  claim keeps_its_records(old self, self)

  // The record has both pieces at their true weights, which add up to the whole.
  claim @splits.size == old @splits.size + 1
    and @splits.last() is some(split)
    and split.parent == Piece { id, weight: @mice[id].coat.weight() }
    and split.child.weight == @mice[split.child.id].coat.weight()
    and split.parent.weight + split.child.weight == old @mice[id].coat.weight()

  piece = @mice[id].break_off(side, name, hour, place)
  parent = Piece { id, weight: @mice[id].coat.weight() }
  child = Piece { id: @mice.size, weight: piece.coat.weight() }
  @mice.push(piece)
  @splits.push(Split { hour, parent, child })
}
