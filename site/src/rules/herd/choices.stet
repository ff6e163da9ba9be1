// The names that the keeper has chosen for the herd's next pieces.
part of herd

// Chooses the name of a mouse's next piece, or clears the choice if only spaces were typed. A lost
// mouse has no next piece.
pub fn Herd.name_next_piece(edit self, id: Size, typed: Str) {
  require id < @mice.size
  claim fails == must_refuse(old self, id, typed)
  claim if fails { identical(self, old self) } else { has_chosen(old self, self, id, typed) }

  if @mice[id].is_lost { return }
  if names.flaw_in(typed) is some(flaw) { fail flaw }
  text = unicode.trim(typed)
  if text.is_empty() { return @mice[id].name_next_piece(none) }
  name = Name.of(text) else fail Refusal.too_long
  for other_id, other in @mice {
    if names.are_alike(other.name, name) { fail Refusal.taken }
    if other_id != id and other.next_name is some(waiting) and names.are_alike(waiting, name) {
      fail Refusal.promised
    }
  }

  @mice[id].name_next_piece(name)
}

fn Herd.has_name(self, name: Str) -> Bool { @mice.any(mouse => mouse.name == name) }
fn Herd.is_waiting(self, name: Str) -> Bool { @mice.any(mouse => mouse.next_name == name) }

// Every name that's left may be waiting for another piece, and that mustn't stop a split. The list
// then starts again with a number, and twice through it is more than a herd can use.
fn Herd.first_free_name(self, seed: u32) -> Text {
  claim every mouse in @mice { mouse.name != result and mouse.next_name != result }

  var round = 1
  loop {
    for listed in names.in_order(seed) {
      name = if round == 1 { listed } else { "{listed} {round}" }
      if not @has_name(name) and not @is_waiting(name) { return name }
    }

    round += 1
  }
}

// They're the same herd, but for names and choices.
pub spec fn are_same_but_for_names(a: Herd, b: Herd) -> Bool {
  (a.founder_count, a.mice.size) == (b.founder_count, b.mice.size)
    and identical(a.splits, b.splits)
    and every id, mouse in a.mice { differ_only_in_names(mouse, b.mice[id]) }
}

// This mouse now has the choice that was typed, unless it's lost, and nothing else has changed.
pub spec fn has_chosen(before: Herd, after: Herd, id: Int, typed: Str) -> Bool {
  are_same_but_for_names(before, after) and every other_id, was in before.mice {
    now = after.mice[other_id]
    now.name == was.name
      and if other_id != id or was.is_lost {
        now.next_name == was.next_name
      } else if unicode.trim(typed) == "" {
        now.next_name is none
      } else {
        now.next_name is some(name) and name == unicode.trim(typed)
      }
  }
}

// A name is refused if it has a flaw, if it's too long, if a mouse has it, or if it's waiting for
// another's piece.
pub spec fn must_refuse(herd: Herd, id: Int, typed: Str) -> Bool {
  name = unicode.trim(typed)
  is_in_use = any other_id, other in herd.mice {
    names.are_alike(other.name, name)
      or (other_id != id and other.next_name is some(waiting) and names.are_alike(waiting, name))
  }

  herd.mice.get(id) is some(mouse)
    and not mouse.is_lost
    and (names.flaw_in(typed) is not none
      or (name != "" and (is_in_use or not (1 <= unicode.grapheme_count(name) <= 12))))
}

// A new piece has the name that was chosen for it, if any, and no choice of its own. A choice is
// used up by its mouse's split, lapses with its loss, and otherwise waits.
pub spec fn gave_chosen_names(before: Herd, after: Herd) -> Bool {
  if not keeps_its_records(before, after) { return false }
  (first, end) = (before.splits.size, after.splits.size)
  are_named = every i in first..end {
    piece = after.mice[after.splits[i].child.id]
    before.mice.get(after.splits[i].parent.id) is some(whole)
      and piece.next_name is none
      and (whole.next_name is none or whole.next_name == piece.name)
  }

  are_named and every id, was in before.mice {
    has_split = any i in first..end { after.splits[i].parent.id == id }
    now = after.mice[id]
    now.next_name == if has_split or now.is_lost { none } else { was.next_name }
  }
}

// No piece is born with a name that was chosen for another mouse's, unless that mouse is lost.
pub spec fn took_no_others_name(before: Herd, after: Herd) -> Bool {
  keeps_its_records(before, after) and every i in before.splits.size..after.splits.size {
    split = after.splits[i]
    every id, was in before.mice {
      was.next_name != after.mice[split.child.id].name
        or id == split.parent.id
        or after.mice[id].is_lost
    }
  }
}
