// Finds places for the names on the map, in its millimeters.
import ../rules/field { Point }

// How far the mark at the end of a trail reaches from its middle.
const mark_reach = 21

const ring_width = 80

// This is room for letters without accents.
pub const least_half_height = 18

// Names may go a little outside the field, but not off the sheet, or into the key.
const west_edge = -34
const north_edge = -34
const east_edge = field.width + 24
const south_edge = field.depth + 34

// `mark` is where the mouse's trail ends. The sizes are half of what the name takes.
pub data Name { mark: Point, half_width: Size, half_height: Size }
pub data Box { middle: Point, half_width: Size, half_height: Size }

fn Name.centered_on(self, middle: Point) -> Box {
  Box { middle, half_width: @half_width, half_height: @half_height }
}

pub fn Name.above_its_mark(self) -> Box {
  @centered_on(Point { x: @mark.x, y: @mark.y - mark_reach - @half_height })
}

pub fn Box.is_just_above(self, mark: Point) -> Bool {
  @middle == Point { x: mark.x, y: mark.y - mark_reach - @half_height }
}

fn Name.mark_box(self) -> Box {
  Box { middle: @mark, half_width: mark_reach, half_height: mark_reach }
}

fn Box.overlaps(self, other: Box) -> Bool {
  (@middle.x - other.middle.x).abs() < @half_width + other.half_width
    and (@middle.y - other.middle.y).abs() < @half_height + other.half_height
}

// A line stays away from the corners, where it could seem to lead to the next name.
pub fn Box.end_of_line_from(self, mark: Point) -> Point {
  (across, down) = (mark.x - @middle.x, mark.y - @middle.y)
  if across.abs() - @half_width > down.abs() - @half_height {
    Point { x: @middle.x + across.clamp(-@half_width, @half_width), y: @middle.y }
  } else {
    Point {
      x: @middle.x + across.clamp(-@half_width / 2, @half_width / 2),
      y: @middle.y + down.clamp(-@half_height, @half_height),
    }
  }
}

fn Box.is_crossed_by(self, from: Point, to: Point) -> Bool {
  (across, down) = (to.x - from.x, to.y - from.y)
  (from.x + to.x - 2 * @middle.x).abs() < across.abs() + 2 * @half_width
    and (from.y + to.y - 2 * @middle.y).abs() < down.abs() + 2 * @half_height
    and (across * (@middle.y - from.y) - down * (@middle.x - from.x)).abs()
      < @half_width * down.abs() + @half_height * across.abs()
}

spec fn stays_out_of(box: Box, west: Int, north: Int, east: Int, south: Int) -> Bool {
  box.middle.x + box.half_width <= west
    or box.middle.x - box.half_width >= east
    or box.middle.y + box.half_height <= north
    or box.middle.y - box.half_height >= south
}

// Each name that has a place is on the sheet, and covers neither a mark nor another such name.
spec fn hides_nothing(boxes: [Box?], names: [Name]) -> Bool {
  boxes.size == names.size and every id, placed in boxes {
    if placed is some(box) {
      (west, east) = (box.middle.x - box.half_width, box.middle.x + box.half_width)
      (north, south) = (box.middle.y - box.half_height, box.middle.y + box.half_height)
      -40 <= west
        and east <= 1632
        and -40 <= north
        and south <= 1240
        and (every name in names {
          stays_out_of(box, name.mark.x - 21, name.mark.y - 21, name.mark.x + 21, name.mark.y + 21)
        })
        and every other_id, other in boxes {
          if other_id != id and other is some(other_box) {
            stays_out_of(other_box, west, north, east, south)
          }
        }
    }
  }
}

// A name gets none if there's no room for it, which takes more than 32 of them. `notes` are other
// writing, which is only covered if the way round it is long.
pub fn lay_out(names: [Name], notes: [Box] = []) -> List<Box?> {
  claim hides_nothing(result, names)

  boxes = place_all(names, notes)
  if boxes.all(box => box is not none) { return boxes }

  // At this size, 32 marks and 31 names can rule out 7,280 of the 7,416 places that a name tries.
  squeezed = names.map(name => Name {
    mark: name.mark,
    half_width: min(name.half_width, 110),
    half_height: min(name.half_height, least_half_height),
  })

  place_all(squeezed, notes)
}

fn place_all(names: [Name], notes: [Box]) -> List<Box?> {
  claim hides_nothing(result, names)

  // Over marks that touch, it takes a line to show whose each name is.
  var boxes = List<Box?>.filled(names.size, none)
  for id, name in names {
    is_alone = names.count(other => other.mark_box().overlaps(name.mark_box())) == 1
    above = name.above_its_mark()
    if is_alone and above.is_free(boxes, names) and not notes.any(note => note.overlaps(above)) {
      boxes[id] = above
    }
  }

  for id, name in names {
    if boxes[id] is none { boxes[id] = find_place(name, boxes, names, notes) }
  }

  boxes
}

fn Box.is_free(self, boxes: [Box?], names: [Name]) -> Bool {
  west_edge <= @middle.x - @half_width
    and @middle.x + @half_width <= east_edge
    and north_edge <= @middle.y - @half_height
    and @middle.y + @half_height <= south_edge
    and not names.any(name => @overlaps(name.mark_box()))
    and not boxes.any(placed => placed is some(other) and @overlaps(other))
}

// A free place with a short and plain line. It searches outward in rings, and gives up on a plainer
// line one ring after the first that had room.
fn find_place(name: Name, boxes: [Box?], names: [Name], notes: [Box]) -> Box? {
  claim if result is some(box) { box.is_free(boxes, names) }

  room_for_line = Box { middle: name.mark, half_width: 40, half_height: 40 }
  var best: Box? = none, least = Int.max_value()
  for inner in 0..field.width + field.depth by ring_width {
    (outer, had_room) = (inner + ring_width, best is not none)
    for y in north_edge + name.half_height..=south_edge - name.half_height by 12 {
      if (y - name.mark.y).abs() - name.half_height > outer { continue }
      for x in west_edge + name.half_width..=east_edge - name.half_width by 20 {
        if (x - name.mark.x).abs() - name.half_width > outer { continue }
        box = name.centered_on(Point { x, y })
        length = box.end_of_line_from(name.mark).distance(name.mark).to_int_clamped()
        if not (inner <= length < min(outer, least)) or box.overlaps(room_for_line) { continue }
        if not box.is_free(boxes, names) { continue }
        cost = length + tangle(box, name, boxes, names, notes, least - length)
        if cost < least { (best, least) = (box, cost) }
      }
    }

    if had_room or least <= outer { break }
  }

  best
}

// How much longer a line may be, to keep lines from under other names, and off marks and notes. A
// large herd needs very many of these sums, so this one stops once it has reached a limit.
fn tangle(box: Box, name: Name, boxes: [Box?], names: [Name], notes: [Box], limit: Int) -> Int {
  (own_mark, end) = (name.mark_box(), box.end_of_line_from(name.mark))
  var cost = 100 * notes.count(note => note.overlaps(box) or note.is_crossed_by(name.mark, end))
  for id, other in names {
    if cost >= limit { break }
    mark = other.mark_box()
    if not mark.overlaps(own_mark) and mark.is_crossed_by(name.mark, end) { cost += 100 }
    placed = boxes[id] else continue
    if placed.is_crossed_by(name.mark, end) { cost += 300 }
    if box.is_crossed_by(other.mark, placed.end_of_line_from(other.mark)) { cost += 300 }
  }

  cost
}
