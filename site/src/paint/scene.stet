// Puts the picture of the glacier together.
import browser
import ../rules/glacier { Glacier }
import ../rules/weather
import ./backdrop
import ./brush { Pen }
import ./figure { Figure }
import ./ground
import ./sky { Air }

// What the picture keeps from one frame to the next.
pub type Scene { backdrop: HTMLCanvasElement, air: Air, figures: List<Figure> = [] }

pub fn Scene.new(glacier: Glacier) -> Scene {
  Scene {
    backdrop: backdrop.painted(glacier.seed),
    air: Air { sun: weather.sun_at(F64(glacier.hour)) },
  }
}

// Moves the picture on by some seconds. `hour` is the glacier's, with a fraction.
pub fn Scene.follow(edit self, glacier: Glacier, hour: F64, seconds: F64) {
  @air.follow(hour, glacier.weather().sky, seconds)
  for mouse in glacier.herd.mice[@figures.size..] { @figures.push(Figure(mouse)) }
}

pub fn Scene.paint(self, pen: Pen, glacier: Glacier) {
  sky.paint(pen, @air)
  pen.draw_image(@backdrop, 0, 0)
  ground.paint(pen, glacier.ice, @air.seconds)
  mice = glacier.herd.mice
  far_to_near = List.filled_by(mice.size, id => id).sorted_by(id => mice[id].place().y)
  for id in far_to_near { @figures[id].paint_shadow(pen, mice[id], @air) }
  for id in far_to_near { @figures[id].paint(pen, mice[id], @air) }
  sky.paint_weather(pen, @air)
}
