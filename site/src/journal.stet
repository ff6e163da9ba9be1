// The herd's history in sentences, worked out from its records.
import ./rules/herd { Herd, Piece }
import ./rules/moss { grams }
import ./rules/tasks { Task }
import ./words

pub type Kind = split | loss | ribbon
pub data Entry { hour: Int, kind: Kind, key text: Text }

// The oldest is first.
pub fn entries(herd: Herd, tasks: [Task] = []) -> List<Entry> {
  var found = List<Entry>()
  for split in herd.splits {
    name = herd.mice[split.parent.id].name
    pieces = "{piece_label(herd, split.parent)} and {piece_label(herd, split.child)}"
    found.push(Entry { hour: split.hour, kind: :split, text: "{name} split into {pieces}." })
  }

  for mouse in herd.mice {
    if mouse.is_lost and mouse.trail.last() is some(fall) {
      found.push(Entry { hour: fall.hour, kind: :loss, text: "{mouse.name} fell into a crack." })
    }
  }

  for task in tasks {
    text =
      "{herd.mice[task.mouse].name} won summer {task.summer}'s ribbon for {words.feat(task.goal)}."
    found.push(Entry { hour: task.ribbon else continue, kind: :ribbon, text })
  }

  found.sorted_by(entry => entry.hour)
}

fn piece_label(herd: Herd, piece: Piece) -> Text {
  "{herd.mice[piece.id].name} ({grams(piece.weight)} g)"
}
