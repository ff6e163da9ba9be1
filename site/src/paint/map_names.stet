// Finds places for the names on the map, in its millimeters.
import ../rules/field { Point }

// How far the mark at the end of a trail reaches from its middle.
const mark_reach = 21

// A name that has to move tries the points of a grid, in rings round its mark. It keeps far enough
// from the mark's middle for its line to show.
const grid_across = 20
const grid_down = 12
const ring_width = 80
const room_for_a_line = 40

// How many millimeters longer a line may be, to keep clear of one of these. A line that passes
// under another name is the worst, since it seems to lead there.
const detour_for_note = 100
const detour_for_mark = 100
const detour_for_name = 300

// This is room for letters without accents.
pub const least_half_height = 18

// Names that are squeezed to this width and the least height always have room for 32. The grid then
// has 72 x 103 = 7,416 points. Each of the 31 other names rules out at most 22 x 6 of them, each of
// their marks 14 x 7, and the room for this name's line 15 x 10, which is only 7,280 in all.
const squeezed_half_width = 110

// Names may go a little outside the field, but not off the sheet, or into the key.
const west_edge = -34
const north_edge = -34
const east_edge = field.width + 24
const south_edge = field.depth + 34

// A name's request for a place near `mark`, which is where its mouse's trail ends. The sizes are
// half of what its letters take.
pub data Request { mark: Point, half_width: Size, half_height: Size }
pub data Box { middle: Point, half_width: Size, half_height: Size }

fn Request.centered_on(self, middle: Point) -> Box {
  Box { middle, half_width: @half_width, half_height: @half_height }
}

// The middle of a box of this height that stands on a mark.
fn middle_above(mark: Point, half_height: Size) -> Point {
  Point { x: mark.x, y: mark.y - mark_reach - half_height }
}

pub fn Request.above_its_mark(self) -> Box { @centered_on(middle_above(@mark, @half_height)) }

// This goes by the box's own height, which is less than was requested if it has been squeezed.
pub fn Box.is_just_above(self, mark: Point) -> Bool { @middle == middle_above(mark, @half_height) }

fn Request.mark_box(self) -> Box {
  Box { middle: @mark, half_width: mark_reach, half_height: mark_reach }
}

fn Box.overlaps(self, other: Box) -> Bool {
  (@middle.x - other.middle.x).abs() < @half_width + other.half_width
    and (@middle.y - other.middle.y).abs() < @half_height + other.half_height
}

// A line stays away from the corners, where it could seem to lead to the next name.
pub fn Box.end_of_line_from(self, mark: Point) -> Point {
  (across, down) = (mark.x - @middle.x, mark.y - @middle.y)
  if across.abs() - @half_width > down.abs() - @half_height {
    Point { x: @middle.x + across.clamp(-@half_width, @half_width), y: @middle.y }
  } else {
    Point {
      x: @middle.x + across.clamp(-@half_width / 2, @half_width / 2),
      y: @middle.y + down.clamp(-@half_height, @half_height),
    }
  }
}

fn Box.is_crossed_by(self, from: Point, to: Point) -> Bool {
  (across, down) = (to.x - from.x, to.y - from.y)
  (from.x + to.x - 2 * @middle.x).abs() < across.abs() + 2 * @half_width
    and (from.y + to.y - 2 * @middle.y).abs() < down.abs() + 2 * @half_height
    and (across * (@middle.y - from.y) - down * (@middle.x - from.x)).abs()
      < @half_width * down.abs() + @half_height * across.abs()
}

spec fn stays_out_of(box: Box, west: Int, north: Int, east: Int, south: Int) -> Bool {
  box.middle.x + box.half_width <= west
    or box.middle.x - box.half_width >= east
    or box.middle.y + box.half_height <= north
    or box.middle.y - box.half_height >= south
}

// Each name that has a place is on the sheet, and covers neither a mark nor another such name.
spec fn hides_nothing(boxes: [Box?], requests: [Request]) -> Bool {
  boxes.size == requests.size and every id, placed in boxes {
    if placed is some(box) {
      (west, east) = (box.middle.x - box.half_width, box.middle.x + box.half_width)
      (north, south) = (box.middle.y - box.half_height, box.middle.y + box.half_height)
      -40 <= west
        and east <= 1632
        and -40 <= north
        and south <= 1240
        and (every request in requests {
          mark = request.mark
          stays_out_of(box, mark.x - 21, mark.y - 21, mark.x + 21, mark.y + 21)
        })
        and every other_id, other in boxes {
          if other_id != id and other is some(other_box) {
            stays_out_of(other_box, west, north, east, south)
          }
        }
    }
  }
}

// A name gets none if there's no room for it, which takes more than 32 of them. `notes` are other
// writing, which is only covered if the way round it is long.
pub fn lay_out(requests: [Request], notes: [Box] = []) -> List<Box?> {
  claim hides_nothing(result, requests)

  boxes = place_all(requests, notes)
  if boxes.all(box => box is not none) { return boxes }

  squeezed = requests.map(request => Request {
    mark: request.mark,
    half_width: min(request.half_width, squeezed_half_width),
    half_height: min(request.half_height, least_half_height),
  })

  place_all(squeezed, notes)
}

fn place_all(requests: [Request], notes: [Box]) -> List<Box?> {
  claim hides_nothing(result, requests)

  // Over marks that touch, it takes a line to show whose each name is.
  var boxes = List<Box?>.filled(requests.size, none)
  for id, request in requests {
    is_alone = requests.count(other => other.mark_box().overlaps(request.mark_box())) == 1
    above = request.above_its_mark()
    if is_alone and above.is_free(boxes, requests) and not notes.any(note => note.overlaps(above)) {
      boxes[id] = above
    }
  }

  for id, request in requests {
    if boxes[id] is none { boxes[id] = find_place(request, boxes, requests, notes) }
  }

  boxes
}

fn Box.is_free(self, boxes: [Box?], requests: [Request]) -> Bool {
  west_edge <= @middle.x - @half_width
    and @middle.x + @half_width <= east_edge
    and north_edge <= @middle.y - @half_height
    and @middle.y + @half_height <= south_edge
    and not requests.any(request => @overlaps(request.mark_box()))
    and not boxes.any(placed => placed is some(other) and @overlaps(other))
}

// A free place with a short and plain line. It searches outward in rings, and gives up on a plainer
// line one ring after the first that had room.
fn find_place(request: Request, boxes: [Box?], requests: [Request], notes: [Box]) -> Box? {
  claim if result is some(box) { box.is_free(boxes, requests) }

  too_near = Box { middle: request.mark, half_width: room_for_a_line, half_height: room_for_a_line }
  var best: Box? = none, least = Int.max_value()
  for inner in 0..field.width + field.depth by ring_width {
    (outer, had_room) = (inner + ring_width, best is not none)
    for y in north_edge + request.half_height..=south_edge - request.half_height by grid_down {
      if (y - request.mark.y).abs() - request.half_height > outer { continue }
      for x in west_edge + request.half_width..=east_edge - request.half_width by grid_across {
        if (x - request.mark.x).abs() - request.half_width > outer { continue }
        box = request.centered_on(Point { x, y })
        length = box.end_of_line_from(request.mark).distance(request.mark).to_int_clamped()
        if not (inner <= length < min(outer, least)) or box.overlaps(too_near) { continue }
        if not box.is_free(boxes, requests) { continue }
        cost = length + tangle(box, request, boxes, requests, notes, least - length)
        if cost < least { (best, least) = (box, cost) }
      }
    }

    if had_room or least <= outer { break }
  }

  best
}

// How much longer a line may be, to keep lines from under other names, and off marks and notes. A
// large herd needs very many of these sums, so this one stops once it has reached a limit.
fn tangle(
  box: Box,
  request: Request,
  boxes: [Box?],
  requests: [Request],
  notes: [Box],
  limit: Int,
) -> Int {
  (own_mark, end) = (request.mark_box(), box.end_of_line_from(request.mark))
  spoiled = notes.count(note => note.overlaps(box) or note.is_crossed_by(request.mark, end))
  var cost = spoiled * detour_for_note
  for id, other in requests {
    if cost >= limit { break }
    mark = other.mark_box()
    if not mark.overlaps(own_mark) and mark.is_crossed_by(request.mark, end) {
      cost += detour_for_mark
    }

    placed = boxes[id] else continue
    if placed.is_crossed_by(request.mark, end) { cost += detour_for_name }
    if box.is_crossed_by(other.mark, placed.end_of_line_from(other.mark)) {
      cost += detour_for_name
    }
  }

  cost
}
