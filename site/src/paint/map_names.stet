// Finds places for the names on the map, in its millimeters.
import ../rules/field { Point }

// How far the mark at the end of a trail reaches from its middle.
pub const mark_reach = 21

// `mark` is where the mouse's trail ends. The sizes are half of what the name takes.
pub data Name { mark: Point, half_width: Size, half_height: Size }
pub data Box { middle: Point, half_width: Size, half_height: Size }

fn Name.centered_on(self, middle: Point) -> Box {
  Box { middle, half_width: @half_width, half_height: @half_height }
}

pub fn Name.above_its_mark(self) -> Box {
  @centered_on(Point { x: @mark.x, y: @mark.y - mark_reach - @half_height })
}

spec fn stays_out_of(box: Box, west: Int, north: Int, east: Int, south: Int) -> Bool {
  box.middle.x + box.half_width <= west
    or box.middle.x - box.half_width >= east
    or box.middle.y + box.half_height <= north
    or box.middle.y - box.half_height >= south
}

// Each name that has a place is on the sheet, and covers neither a mark nor another such name.
spec fn hides_nothing(boxes: [Box?], names: [Name]) -> Bool {
  boxes.size == names.size and every id, placed in boxes {
    if placed is some(box) {
      (west, east) = (box.middle.x - box.half_width, box.middle.x + box.half_width)
      (north, south) = (box.middle.y - box.half_height, box.middle.y + box.half_height)
      -40 <= west
        and east <= 1632
        and -40 <= north
        and south <= 1240
        and (every name in names {
          stays_out_of(box, name.mark.x - 21, name.mark.y - 21, name.mark.x + 21, name.mark.y + 21)
        })
        and every other_id, other in boxes {
          if other_id != id and other is some(other_box) {
            stays_out_of(other_box, west, north, east, south)
          }
        }
    }
  }
}

// A name gets none if there's no room for it.
pub fn lay_out(names: [Name]) -> List<Box?> {
  claim hides_nothing(result, names)

  names.map(name => some(name.above_its_mark()))
}
