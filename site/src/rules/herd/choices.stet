// How a herd keeps the keeper's choices of names. Which names are allowed, and which one a piece
// gets, is decided in rules/names.stet.
part of herd

// Chooses the name of a mouse's next piece, or clears the choice if only spaces were typed. A lost
// mouse has no next piece.
pub fn Herd.name_next_piece(edit self, id: Size, typed: Str) {
  require id < @mice.size
  claim fails == must_refuse(old self, id, typed)
  claim if fails { identical(self, old self) } else { has_chosen(old self, self, id, typed) }

  if @mice[id].is_lost { return }
  choice = names.choice_for(id, typed, @mice)
  @mice[id].name_next_piece(choice)
}

// They're the same herd, but for names and choices.
pub spec fn are_same_but_for_names(a: Herd, b: Herd) -> Bool {
  (a.founder_count, a.mice.size) == (b.founder_count, b.mice.size)
    and identical(a.splits, b.splits)
    and every id, mouse in a.mice { differ_only_in_names(mouse, b.mice[id]) }
}

// This mouse now has the choice that was typed, unless it's lost, and nothing else has changed.
pub spec fn has_chosen(before: Herd, after: Herd, id: Int, typed: Str) -> Bool {
  are_same_but_for_names(before, after) and every other_id, was in before.mice {
    now = after.mice[other_id]
    now.name == was.name
      and if other_id != id or was.is_lost {
        now.next_name == was.next_name
      } else if unicode.trim(typed) == "" {
        now.next_name is none
      } else {
        now.next_name is some(name) and name == unicode.trim(typed)
      }
  }
}

// A name is refused if it has a flaw, if it's too long, if a mouse has it, or if it's waiting for
// another's piece.
pub spec fn must_refuse(herd: Herd, id: Int, typed: Str) -> Bool {
  name = unicode.trim(typed)
  is_in_use = any other_id, other in herd.mice {
    names.are_alike(other.name, name)
      or (other_id != id and other.next_name is some(waiting) and names.are_alike(waiting, name))
  }

  herd.mice.get(id) is some(mouse)
    and not mouse.is_lost
    and (names.flaw_in(typed) is not none
      or (name != "" and (is_in_use or not (1 <= unicode.grapheme_count(name) <= 12))))
}

// A new piece has the name that was chosen for it, if any, and no choice of its own. A choice is
// used up by its mouse's split, lapses with its loss, and otherwise waits.
pub spec fn gave_chosen_names(before: Herd, after: Herd) -> Bool {
  if not keeps_its_records(before, after) { return false }
  (first, end) = (before.splits.size, after.splits.size)
  are_named = every i in first..end {
    piece = after.mice[after.splits[i].child.id]
    before.mice.get(after.splits[i].parent.id) is some(whole)
      and piece.next_name is none
      and (whole.next_name is none or whole.next_name == piece.name)
  }

  are_named and every id, was in before.mice {
    has_split = any i in first..end { after.splits[i].parent.id == id }
    now = after.mice[id]
    now.next_name == if has_split or now.is_lost { none } else { was.next_name }
  }
}

// No piece is born with a name that was chosen for another mouse's, unless that mouse is lost.
pub spec fn took_no_others_name(before: Herd, after: Herd) -> Bool {
  keeps_its_records(before, after) and every i in before.splits.size..after.splits.size {
    split = after.splits[i]
    every id, was in before.mice {
      was.next_name != after.mice[split.child.id].name
        or id == split.parent.id
        or after.mice[id].is_lost
    }
  }
}
