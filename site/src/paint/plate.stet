// On the glacier, a name is written on a plate with round ends. This file has that shape: the room
// that's kept for it, how it's painted, and what a press can hit.
import browser
import unicode
import ./area { Area }
import ./brush { Pen, Spot }

// These are in units of the letters' size. `padding` and `border` count both sides together.
const height = 1.4
const padding = 0.8
const border = 0.4
const room_per_letter = 0.66

// The most room that a name can take, in letters of this size. An emoji counts as two letters.
pub fn room_for(name: Str, size: F64) -> Area {
  letters = F64(unicode.display_width(name))
  Area {
    center: Spot.zero(),
    stretch: letters * room_per_letter / 2.0 * size,
    radius: height / 2.0 * size,
  }
}

// A name of unusually wide letters has to be squeezed into this.
pub fn width_for(name: Str, size: F64) -> F64 {
  room = room_for(name, size)
  2.0 * (room.stretch + room.radius)
}

// Plates are measured and painted in the pen's font, so this has to come first.
pub fn choose_font(pen: Pen, size: F64) {
  pen.font = "600 {size}px system-ui, sans-serif"
  pen.text_align = :center
  pen.text_baseline = :middle
}

// `size` is that of its letters.
pub type Plate { name: Text, middle: Spot, size: F64, width: F64 }

pub fn Plate.measure(pen: Pen, name: Str, middle: Spot, size: F64) -> Plate {
  width = min(pen.measure_text(name).width + padding * size, width_for(name, size))
  Plate { name, middle, size, width }
}

pub fn Plate.paint(self, pen: Pen, paper: Str, lettering: Str, border_color: Str?) {
  (west, north) = (@middle.x - @width / 2.0, @middle.y - height / 2.0 * @size)
  pen.begin_path()
  pen.round_rect(west, north, @width, height * @size, @size)
  if border_color is some(color) { brush.stroke(pen, color, border * @size) }
  brush.fill(pen, paper)
  pen.fill_style = lettering
  pen.fill_text(@name, @middle.x, @middle.y + @size * 0.04, max_width: @width - padding * @size)
}

// A press can hit the border too, even where none is painted.
pub fn Plate.covers(self, spot: Spot) -> Bool {
  (across, down) = (@width + border * @size, height * @size + border * @size)
  outline = Area { center: @middle, stretch: max(across - down, 0.0) / 2.0, radius: down / 2.0 }
  outline.gap_to(Area { center: spot }) <= 0.0
}
