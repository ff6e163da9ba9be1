// The names as they show on the glacier in one frame: their colors, which is on top, and which one
// a press hits. labels.stet has found their places, and plate.stet has their shape.
import ../rules/forecast { Outlook }
import ../rules/mouse { Mouse }
import ./brush { Pen, Spot }
import ./labels { Label }
import ./marks { alarm, ink, violet }
import ./plate { Plate }

pub type Tag { label: Label, plate: Plate, is_watched: Bool, is_doomed: Bool, has_task: Bool }

// The paper, and then the lettering.
fn Tag.colors(self) -> (Str, Str) {
  if @is_doomed { return (alarm, "white") }
  if @is_watched { return (ink, "white") }
  if @has_task { (violet, "white") } else { ("#f6fafe", ink) }
}

// From the bottom to the top. If names must overlap, those that matter go on top.
fn stacked(tags: [Tag]) -> List<Tag> {
  tags.sorted_by(tag => (tag.is_watched, tag.is_doomed, tag.has_task))
}

// There's a tag for each label, in the same order.
pub fn measure(
  pen: Pen,
  placed: [Label],
  mice: [Mouse],
  outlooks: [Outlook],
  watched_id: Int,
  tasked_ids: [Int],
  size: F64,
) -> List<Tag> {
  plate.choose_font(pen, size)
  placed.map(label => Tag {
    label,
    plate: Plate.measure(pen, mice[label.id].name, label.name, size),
    is_watched: label.id == watched_id,
    is_doomed: outlooks[label.id].is_doomed,
    has_task: tasked_ids.has(label.id),
  })
}

// The lines go under all of the names, and each mouse's arrow is stacked with its name.
pub fn paint(pen: Pen, tags: [Tag], outlooks: [Outlook], size: F64) {
  for tag in tags { marks.paint_tether(pen, tag.label.name, tag.label.pin, size) }

  plate.choose_font(pen, size)
  for tag in stacked(tags) {
    (paper, lettering) = tag.colors()
    tag.plate.paint(pen, paper, lettering, if tag.has_task { violet } else { none })
    if tag.label.arrow is some(middle) { marks.paint_arrow(pen, middle, outlooks[tag.label.id]) }
  }
}

// The id of the mouse whose name is at a spot. If several overlap there, it's the one on top.
pub fn name_at(spot: Spot, tags: [Tag]) -> Int? {
  stacked(tags.filter(tag => tag.plate.covers(spot))).last()?.label.id
}
