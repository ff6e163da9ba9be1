// The map of the herd's travels, in ink on paper. It's seen from straight above, in millimeters.
import browser
import vectors { vec2 }
import ../rules/calendar { hours_per_summer }
import ../rules/crack { Crack }
import ../rules/field { Point }
import ../rules/glacier { Glacier }
import ../rules/herd { Herd }
import ../rules/stream { Stream, row_gap }
import ../words
import ./brush { Pen, Spot }
import ./map_names { Box, Request }
import ./marks

// The sheet has the shape of the scene. The field is on its left, and the key on its right.
pub const width = 1926.0
pub const height = 1280.0
const margin = 40.0
const name_size = 30
const name_padding = 8.0

const paper = "#f4ecd8"
const ink = "#4a3f30"
const family_colors: List<Text> = ["#3f7d2c", "#c2571a", "#27639e", "#9c3d78", "#9a7400", "#12807c"]

// A mouse as the map shows it on one day. `end` is where its trail has got to.
data Traveler { id: Size, name: Text, color: Text, end: Point, has_fallen: Bool }

// The founders, and the pieces that were born before the hour `until`.
fn travelers_before(until: Int, herd: Herd) -> List<Traveler> {
  var travelers = List<Traveler>()
  for id, mouse in herd.mice {
    if id >= herd.founder_count and mouse.born >= until { continue }
    tumbles = mouse.tumbles_before(until)
    travelers.push(Traveler {
      id,
      name: mouse.name,
      color: family_color(herd, id),
      end: mouse.place_after(tumbles),
      has_fallen: mouse.is_lost and tumbles == mouse.trail.size,
    })
  }

  travelers
}

// Paints all that happened before the hour `until`.
pub fn paint(pen: Pen, glacier: Glacier, until: Int, watched_id: Int) {
  pen.fill_style = paper
  pen.fill_rect(0, 0, width, height)
  pen.save()
  pen.translate(margin, margin)
  paint_grid(pen)
  paint_stream(pen, glacier.ice.stream)

  // A thaw takes no time, so its crack has the hour at which the summer before it ended.
  cracks = glacier.ice.cracks.filter(crack => crack.opened < max(until, 1) or until == glacier.hour)
  for crack in cracks { paint_crack(pen, crack) }

  travelers = travelers_before(until, glacier.herd)
  for traveler in travelers {
    thickness = if traveler.id == watched_id { 9.0 } else { 4.0 }
    paint_trail(pen, glacier.herd, traveler, until, thickness)
  }

  paint_ends(pen, place_names(pen, travelers, cracks))
  pen.translate(F64(field.width) + 32.0, 0)
  paint_key(pen, glacier.herd, until)
  pen.restore()
}

fn choose_font(pen: Pen, size: Int) {
  pen.font = "italic {size}px Georgia, 'Liberation Serif', serif"
  pen.text_baseline = :middle
}

fn write(
  pen: Pen,
  text: Str,
  at: Spot,
  size: Int,
  color: Str = ink,
  align: CanvasTextAlign = :left,
  max_width: F64 = width,
) {
  choose_font(pen, size)
  pen.text_align = align
  pen.stroke_style = paper
  pen.line_width = 7
  pen.stroke_text(text, at.x, at.y, max_width: max_width)
  pen.fill_style = color
  pen.fill_text(text, at.x, at.y, max_width: max_width)
}

fn paint_grid(pen: Pen) {
  pen.begin_path()
  for x in 0..field.width by 200 { pen.rect(x, 0, 100, field.depth) }
  for y in 0..field.depth by 200 { pen.rect(0, y, field.width, 100) }

  brush.stroke(pen, "#e4d9bd", 1.5)
  pen.begin_path()
  pen.rect(0, 0, field.width, field.depth)
  brush.stroke(pen, ink, 3.0)
}

fn paint_stream(pen: Pen, stream: Stream) {
  course = List.filled_by(stream.course.size, row => stream.point_at(row * row_gap).vector())
  brush.trace_curve(pen, course)
  brush.stroke(pen, "#b5d3d8", 12.0)
}

fn paint_crack(pen: Pen, crack: Crack) {
  pen.begin_path()
  for x in crack.middle.x - crack.half_length..=crack.middle.x + crack.half_length by 7 {
    (north, south) = crack.lips_at(x)
    pen.move_to(x, north)
    pen.line_to(x, south)
  }

  brush.stroke(pen, "#7d8791", 3.5)

  // This explains any older trails that seem to cross it.
  if crack.opened > 0 {
    note = "since summer {calendar.summer_of(crack.opened)}"
    write(pen, note, crack.middle.vector(), 24, color: "#59636d", align: :center)
  }
}

fn room_for_note(crack: Crack) -> Box? {
  if crack.opened > 0 {
    Box { middle: crack.middle, half_width: 80, half_height: 10 }
  } else {
    none
  }
}

fn family_color(herd: Herd, id: Int) -> Text {
  family_colors[herd.founder_of(id) % family_colors.size]
}

fn paint_trail(pen: Pen, herd: Herd, traveler: Traveler, until: Int, thickness: F64) {
  (mouse, color) = (herd.mice[traveler.id], traveler.color)
  if herd.parent_of(traveler.id) is some(parent_id) {
    parent = herd.mice[parent_id]
    parted_at = parent.place_after(parent.tumbles_before(mouse.born + 1))
    brush.trace_line(pen, [parted_at.vector(), mouse.birthplace.vector()])
    stroke_split(pen, color)
  }

  stops = List.filled_by(mouse.tumbles_before(until) + 1, i => mouse.place_after(i).vector())
  brush.trace_line(pen, stops)
  brush.stroke(pen, "{color}b0", thickness)
  for stop in stops {
    brush.trace_circle(pen, stop, 3.0 + thickness / 2.0)
    brush.fill(pen, color)
  }

  paint_start(pen, stops[0], color)
  for winter in hours_per_summer..until by hours_per_summer {
    if winter > mouse.born {
      paint_winter(pen, stops[mouse.tumbles_before(winter)], color)
    }
  }
}

// Gives each traveler the box for its name. One that finds no room goes just above its mark.
fn place_names(pen: Pen, travelers: [Traveler], cracks: [Crack]) -> List<(Traveler, Box)> {
  requests = travelers.map(traveler => measure_name(pen, traveler))
  boxes = map_names.lay_out(requests, notes: cracks.filter_map(room_for_note))
  List.filled_by(travelers.size, i => (travelers[i], boxes[i] else requests[i].above_its_mark()))
}

// The largest room is enough for 12 emoji, or for four accents on a letter.
fn measure_name(pen: Pen, traveler: Traveler) -> Request {
  choose_font(pen, name_size)
  letters = pen.measure_text(traveler.name)
  reach = max(letters.actual_bounding_box_ascent, letters.actual_bounding_box_descent) + 2.0
  Request {
    mark: traveler.end,
    half_width: (letters.width / 2.0 + name_padding).ceil().to_int_clamped(0, 240),
    half_height: reach.ceil().to_int_clamped(map_names.least_half_height, 48),
  }
}

// Trails can end close together, so each layer is painted for all of them before the next: bare
// paper under the crosses, then the lines, the marks and the names.
fn paint_ends(pen: Pen, named: [(Traveler, Box)]) {
  for (traveler, _) in named {
    if traveler.has_fallen {
      brush.trace_circle(pen, traveler.end.vector(), 20.0)
      brush.fill(pen, paper)
    }
  }

  for (traveler, box) in named {
    if not box.is_just_above(traveler.end) { paint_line(pen, traveler.end, box) }
  }

  for (traveler, _) in named { paint_mark(pen, traveler) }
  for (traveler, box) in named { paint_name(pen, traveler, box) }
}

fn paint_mark(pen: Pen, traveler: Traveler) {
  if traveler.has_fallen {
    marks.paint_cross(pen, traveler.end.vector(), traveler.color)
  } else {
    paint_burr(pen, traveler.end.vector(), traveler.color)
  }
}

fn paint_line(pen: Pen, mark: Point, box: Box) {
  brush.trace_line(pen, [mark.vector(), box.end_of_line_from(mark).vector()])
  brush.stroke(pen, paper, 6.0)
  brush.stroke(pen, ink, 2.0)
}

// Nothing is painted outside the box, so a name is squeezed into it, and a tower of accents cut
// off.
fn paint_name(pen: Pen, traveler: Traveler, box: Box) {
  (middle, half) = (box.middle.vector(), vec2(F64(box.half_width), F64(box.half_height)))
  pen.save()
  pen.begin_path()
  pen.rect(middle.x - half.x, middle.y - half.y, 2.0 * half.x, 2.0 * half.y)
  pen.clip()
  (color, room) = (traveler.color, 2.0 * (half.x - name_padding))
  write(pen, traveler.name, middle, name_size, color: color, align: :center, max_width: room)
  pen.restore()
}

fn stroke_split(pen: Pen, color: Str) { brush.stroke_dashes(pen, color, 4.0, [0.1, 9.0]) }

fn paint_burr(pen: Pen, spot: Spot, color: Str) {
  brush.trace_line(pen, brush.star(18, 21.0, 15.0).map(corner => spot + corner))
  brush.fill(pen, color)
}

fn paint_start(pen: Pen, spot: Spot, color: Str) {
  brush.trace_circle(pen, spot, 9.0)
  brush.fill(pen, paper)
  brush.stroke(pen, color, 4.0)
}

fn paint_winter(pen: Pen, spot: Spot, color: Str) {
  brush.trace_line(pen, brush.star(6, 15.0, 6.0).map(corner => spot + corner))
  pen.close_path()
  brush.fill(pen, "white")
  brush.stroke(pen, color, 2.0)
}

fn paint_key(pen: Pen, herd: Herd, until: Int) {
  write(pen, "The slow", vec2(0.0, 30.0), 58)
  write(pen, "travels", vec2(0.0, 88.0), 58)
  write(pen, words.date(max(until - 1, 0)), vec2(0.0, 150.0), 27)
  for id, founder in herd.mice[..herd.founder_count] {
    spot = vec2(20.0, 250.0 + 58.0 * F64(id))
    paint_burr(pen, spot, family_color(herd, id))
    write(pen, "{founder.name}'s kin", spot + vec2(34.0, 0.0), 27)
  }

  paint_start(pen, vec2(20.0, 680.0), ink)
  paint_winter(pen, vec2(20.0, 738.0), ink)
  brush.trace_line(pen, [vec2(2.0, 796.0), vec2(40.0, 796.0)])
  stroke_split(pen, ink)
  marks.paint_cross(pen, vec2(20.0, 854.0), ink)
  for i, meaning in ["Set out", "Wintered", "Split off", "Lost in a crack"] {
    write(pen, meaning, vec2(54.0, 680.0 + 58.0 * F64(i)), 27)
  }

  write(pen, "North is up.", vec2(0.0, 960.0), 27)
  write(pen, "A square is 10 cm.", vec2(0.0, 1000.0), 27)
}
