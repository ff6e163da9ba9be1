// The herd's history in sentences, worked out from its records.
import ./rules/herd { Herd, Piece }
import ./rules/moss { grams }

pub type Kind = split | loss
pub data Entry { hour: Int, kind: Kind, key text: Text }

// The oldest is first.
pub fn entries(herd: Herd) -> List<Entry> {
  var found = List<Entry>()
  for split in herd.splits {
    name = herd.mice[split.parent.id].name
    pieces = "{piece_label(herd, split.parent)} and {piece_label(herd, split.child)}"
    found.push(Entry { hour: split.hour, kind: :split, text: "{name} split into {pieces}." })
  }

  for mouse in herd.mice {
    if mouse.is_lost and mouse.trail.last() is some(fall) {
      found.push(Entry { hour: fall.hour, kind: :loss, text: "{mouse.name} fell into a crack." })
    }
  }

  found.sorted_by(entry => entry.hour)
}

fn piece_label(herd: Herd, piece: Piece) -> Text {
  "{herd.mice[piece.id].name} ({grams(piece.weight)} g)"
}
