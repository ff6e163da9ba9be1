// Every mouse that has ever lived on the glacier, and the record of their splits. A mouse's id is
// its position in `mice`, from which nobody is ever removed. What happens to a herd is in the
// parts under herd/, each of which has its code first, and then the specs that its claims use.
import json { Json }
import unicode
import ./calendar { Hour, is_in_game }
import ./compass { Side }
import ./field { Disc, Point, squared_gap }
import ./ice { Ice }
import ./moss { could_have_grown_in, has_grown, is_shared_out, patch_count }
import ./mouse {
  Mouse, crosses_no_crack, differ_only_in_names, grew_in_good_light, grew_only_in_light,
  has_worn_on, keeps_its_past, lies_soundly, obeyed_its_pedestal, stopped_short,
}
import ./names
import ./weather { Weather }

part herd/turns, herd/splits, herd/choices
part proofs/herd
part proofs/names_change_nothing/herd

// `weight` is what the piece weighed just after the split.
pub data Piece { id: Size, weight: Int }
pub Piece is Json

pub data Split { hour: Int, parent: Piece, child: Piece }
pub Split is Json

pub type Herd {
  pub readonly mice: List<Mouse> = [],
  pub readonly founder_count: Size = 0,
  pub readonly splits: List<Split> = [],
}
  // No two mice share a name, even with one that's lost.
  // allow(slow-guard): A herd has at most 76 mice.
  claim every later in 0..@mice.size {
    every earlier in 0..later { @mice[earlier].name != @mice[later].name }
  }
  // A name that's waiting for a piece is no mouse's yet, and isn't waiting for any other piece.
  // allow(slow-guard): A herd has at most 76 mice.
  claim every id, mouse in @mice {
    if mouse.next_name is some(name) {
      every other_id, other in @mice {
        other.name != name and (other_id == id or other.next_name != name)
      }
    }
  }
  // Each mouse after the founders has one split on record, which names it and an older mouse.
  claim @mice.size == @founder_count + @splits.size
  claim every i, split in @splits {
    split.child.id == @founder_count + i and split.parent.id < split.child.id
  }
  claim every split in @splits {
    is_in_game(split.hour)
      and 0 <= split.child.weight <= split.parent.weight <= patch_count * u32.max_value()
  }

pub Herd is Json

// A founder whose name is already taken is left out. None comes with a name for its next piece.
pub fn Herd.new(founders: [Mouse]) -> Herd {
  require founders.all(founder => founder.next_name is none)
  claim every mouse in result.mice { founders.has(mouse) }
  claim result.mice.is_empty() == founders.is_empty()

  var mice = List<Mouse>()
  for founder in founders {
    if mice.all(other => other.name != founder.name) { mice.push(founder) }
  }

  Herd { founder_count: mice.size, mice }
}

pub fn Herd.count_on_ice(self) -> Int { @mice.count(mouse => not mouse.is_lost) }
pub fn Herd.first_on_ice(self) -> Int? { @mice.find_where(mouse => not mouse.is_lost) }

// The id of the nearest mouse that's on the ice, if any is within this distance.
pub fn Herd.nearest(self, point: Point, within: F64) -> Int? {
  List
    .filled_by(@mice.size, id => id)
    .filter(id => not @mice[id].is_lost and @mice[id].place().distance(point) <= within)
    .min_by(id => @mice[id].place().squared_distance(point))
}

pub fn Herd.parent_of(self, id: Int) -> Size? {
  @splits.first_where(split => split.child.id == id)?.parent.id
}

// The founder that a mouse descends from, which may be itself.
pub fn Herd.founder_of(self, id: Int) -> Int { @founder_of(@parent_of(id) else return id) }

pub fn Herd.children_of(self, id: Int) -> List<Size> {
  @splits.filter(split => split.parent.id == id).map(split => split.child.id)
}

pub fn Herd.discs(self) -> List<Disc> { discs_of(@mice) }

fn discs_of(mice: [Mouse]) -> List<Disc> {
  claim every mouse in mice { mouse.is_lost or result.has(mouse.disc()) }
  claim every disc in result {
    any mouse in mice { not mouse.is_lost and disc == mouse.disc() }
  }

  mice.filter_map(mouse => if mouse.is_lost { none } else { mouse.disc() })
}

// Everyone is still there under the same name and with the same past, and so is every split on
// record. Nobody joins as a founder, so a newcomer needs a split.
pub spec fn keeps_its_records(before: Herd, after: Herd) -> Bool {
  after.founder_count == before.founder_count
    and after.mice.size >= before.mice.size
    and after.splits.size >= before.splits.size
    and (every id, mouse in before.mice { keeps_its_past(mouse, after.mice[id]) })
    and every i, split in before.splits { after.splits[i] == split }
}

// Nobody is on the snowbank, or in a crack without being lost.
pub spec fn is_sound(herd: Herd, ice: Ice) -> Bool {
  every mouse in herd.mice { lies_soundly(mouse, ice.cracks) }
}

// Nobody is heavier than this many hours could have made them.
pub spec fn has_likely_weights(hours: Int, herd: Herd) -> Bool {
  every mouse in herd.mice { could_have_grown_in(hours, mouse.coat) }
}
