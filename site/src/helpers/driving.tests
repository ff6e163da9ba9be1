// Works the page as a player would, and reads back what it shows.
import test_tabs { BrowserTab, TestColor, css, wait }
import ../paint/brush { Spot }
import ../paint/labels { Label }
import ../rules/forecast { Forecast }
import ../rules/glacier { Glacier }

// Plays for a while, and then pauses until the picture has settled.
pub fn play_for(tab: BrowserTab, time: Duration) {
  tab.click("Play")
  wait(time)
  tab.click("Pause")
  wait(2s)
}

// Where a place on the field shows on the canvas.
fn pixel_of(tab: BrowserTab, x: Int, y: Int) -> (F64, F64) {
  scale = tab.bounding_box(css("#glacier")).width / 1600.0
  (F64(x) * scale, (200.0 + F64(y) * 0.72) * scale)
}

pub fn pick_tool(tab: BrowserTab, label: Str) { tab.click(css(".tools button", showing: label)) }

pub fn point_at_ice(tab: BrowserTab, x: Int, y: Int) {
  (across, down) = pixel_of(tab, x, y)
  tab.point_at(css("#glacier"), across, down)
}

pub fn click_ice(tab: BrowserTab, x: Int, y: Int) {
  point_at_ice(tab, x, y)
  tab.pointer_down()
  tab.pointer_up()
  wait(500ms)
}

// Where a mouse's name and ball are in the scene. A window under 600 wide has letters of size 38.
pub fn label_of(glacier: Glacier, name: Str, size: F64 = 20.0) -> Label {
  labels.lay_out(glacier.herd.mice, Forecast(glacier).outlooks(glacier), size)
      .first_where(label => glacier.herd.mice[label.id].name == name)
    else panic("no such mouse is on the ice")
}

pub fn pixel_at(tab: BrowserTab, spot: Spot) -> Spot {
  spot * (tab.bounding_box(css("#glacier")).width / 1600.0)
}

pub fn point_at_spot(tab: BrowserTab, spot: Spot) {
  pixel = pixel_at(tab, spot)
  tab.point_at(css("#glacier"), pixel.x, pixel.y)
}

pub fn click_spot(tab: BrowserTab, spot: Spot) {
  point_at_spot(tab, spot)
  tab.pointer_down()
  tab.pointer_up()
}

pub fn tap_spot(tab: BrowserTab, spot: Spot) {
  pixel = pixel_at(tab, spot)
  tab.finger_down(css("#glacier"), pixel.x, pixel.y)
  tab.finger_up()
}

pub fn watch(tab: BrowserTab, name: Str) { tab.click(css(".roll button", text: name)) }
pub fn watched(tab: BrowserTab) -> Text { tab.texts(css(".roll [aria-pressed=true]")).join(", ") }

pub fn color_on_ice(tab: BrowserTab, x: Int, y: Int) -> TestColor {
  (across, down) = pixel_of(tab, x, y)
  tab.color_at(css("#glacier"), across, down)
}

pub fn is_moss(color: TestColor) -> Bool { color.g > color.b + 10 and color.b < 120 }
pub fn is_ice(color: TestColor) -> Bool { color.b >= color.g >= color.r > 130 }
