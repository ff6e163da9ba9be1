// Puts the picture of the glacier together.
import browser
import vectors { vec2 }
import ../rules/forecast { Outlook }
import ../rules/glacier { Glacier }
import ../rules/weather
import ./backdrop
import ./brush { Pen, Spot }
import ./figure { Figure }
import ./ground
import ./labels { Label }
import ./marks
import ./props
import ./sky { Air }

// How much of the scene the close-up shows, from side to side.
pub const close_up_span = 270.0

// What the picture keeps from one frame to the next. `figures` are in the order of the herd's ids.
pub type Scene { seed: u32, backdrop: HTMLCanvasElement, air: Air, figures: List<Figure> }

pub fn Scene.new(glacier: Glacier) -> Scene {
  Scene {
    seed: glacier.seed,
    backdrop: backdrop.painted(glacier.seed),
    air: Air { sun: weather.sun_at(F64(glacier.hour)) },
    figures: glacier.herd.mice.map(mouse => Figure(mouse, none)),
  }
}

// This is false once the glacier has been replaced by another, which needs a scene of its own.
pub fn Scene.is_of(self, glacier: Glacier) -> Bool {
  @seed == glacier.seed and @figures.size <= glacier.herd.mice.size
}

// Moves the picture on by some seconds. `hour` is the glacier's, with a fraction.
pub fn Scene.follow(edit self, glacier: Glacier, hour: F64, seconds: F64) {
  @air.follow(hour, glacier.weather().sky, seconds)
  for id, mouse in glacier.herd.mice {
    if id == @figures.size {
      parent_pose = glacier.herd.parent_of(id).map(parent => @figures[parent].pose)
      @figures.push(Figure(mouse, parent_pose))
    }

    @figures[id].follow(mouse, seconds)
  }

  // Painting moss is slow, so just one sprite is brought up to date in a frame.
  stalest = @back_to_front().max_by(id => @figures[id].staleness) else return
  if @figures[stalest].staleness >= figure.noticeable_staleness {
    @figures[stalest].refresh(glacier.herd.mice[stalest])
  }
}

fn Scene.paint(self, pen: Pen, glacier: Glacier) {
  @paint_ice(pen, glacier)
  @paint_figures(pen, glacier, @back_to_front())
  @paint_overhead(pen, glacier)
}

fn Scene.paint_ice(self, pen: Pen, glacier: Glacier) {
  sky.paint(pen, @air)
  pen.draw_image(@backdrop, 0, 0)
  ground.paint(pen, glacier.ice, @air.seconds)
  for id in @back_to_front() { @figures[id].paint_shadow(pen, @air) }
}

fn Scene.paint_figures(self, pen: Pen, glacier: Glacier, ids: [Int]) {
  for id in ids {
    @figures[id].paint(pen, glacier.herd.mice[id], glacier.ice, @air)
  }
}

fn Scene.paint_overhead(self, pen: Pen, glacier: Glacier) {
  for shade in glacier.ice.shades.sorted_by(shade => shade.y) { props.paint_parasol(pen, shade) }

  sky.paint_weather(pen, @air)
}

// The ways ahead and the rings of tasks are marked on the ice, so they go under the mice.
pub fn Scene.paint_with_marks(
  self,
  pen: Pen,
  glacier: Glacier,
  outlooks: [Outlook],
  tasked_ids: [Int],
) {
  @paint_ice(pen, glacier)
  for outlook in outlooks { marks.paint_way(pen, outlook) }

  for id, figure in @figures {
    if tasked_ids.has(id) and not glacier.herd.mice[id].is_lost {
      marks.paint_task_ring(pen, figure.pose.foot, figure.pose.radius)
    }
  }

  @paint_figures(pen, glacier, @back_to_front())
  @paint_overhead(pen, glacier)
}

// A label keeps with its ball as that rolls. A new piece may not have its figure yet.
pub fn Scene.carry(self, labels: [Label]) -> List<Label> {
  labels.filter_map(label => label.moved_to((try @figures.get(label.id)).pose.center()))
}

// The same scene through a magnifying glass, on a square canvas.
pub fn Scene.paint_close_up(self, pen: Pen, glacier: Glacier, id: Int) {
  figure = @figures.get(id) else return
  middle = figure.pose.foot - vec2(0.0, 48.0)
  pen.fill_style = "#f6fafe"
  pen.fill_rect(0, 0, close_up_span, close_up_span)
  pen.save()
  pen.translate(close_up_span / 2.0 - middle.x, close_up_span / 2.0 - middle.y)
  shown = @back_to_front()
  if figure.is_at_rest() and shown.find(id) is some(turn) {
    // No parasol hides the mouse here, but a neighbor that's in front of it does.
    mouse = glacier.herd.mice[id]
    @paint_ice(pen, glacier)
    @paint_figures(pen, glacier, shown[..turn])
    @paint_overhead(pen, glacier)
    figure.paint(pen, mouse, glacier.ice, @air)
    marks.paint_growth(pen, mouse.coat, glacier.light_on(mouse), figure.pose.center())
    @paint_figures(pen, glacier, shown[turn + 1..])
  } else {
    @paint(pen, glacier)
  }

  pen.restore()
}

// The id of the foremost ball that covers a spot.
pub fn Scene.ball_at(self, spot: Spot) -> Int? {
  @back_to_front().last_where(id => {
    pose = @figures[id].pose
    (spot - pose.center()).length() <= pose.radius
  })
}

fn Scene.back_to_front(self) -> List<Int> {
  List
    .filled_by(@figures.size, id => Int(id))
    .filter(id => not @figures[id].is_gone())
    .sorted_by(id => @figures[id].pose.foot.y)
}
