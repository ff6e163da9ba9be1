// Works the page as a player would, and reads back what it shows. A place on the glacier is always
// a Spot of the picture, which comes from `on_ice` or `label_of`.
import test_tabs { BrowserTab, TestColor, css, open_tab, wait }
import vectors { vec2 }
import ../paint/brush { Spot }
import ../paint/labels { Label }
import ../rules/compass { Side }
import ../rules/forecast { Forecast }
import ../rules/glacier { Glacier }

// It opens on whatever the browser has saved.
pub fn open_slow_tab() -> BrowserTab {
  tab = open_tab("/")
  tab.set_frame_rate(4)
  tab
}

// Plays for a while, and then pauses until the picture has settled.
pub fn play_for(tab: BrowserTab, time: Duration) {
  tab.click("Play")
  wait(time)
  tab.click("Pause")
  wait(2s)
}

pub fn pick_tool(tab: BrowserTab, label: Str) { tab.click(css(".tools button", showing: label)) }

pub fn watch(tab: BrowserTab, name: Str) { tab.click(css(".roll button", text: name)) }
pub fn watched(tab: BrowserTab) -> Text { tab.texts(css(".roll [aria-pressed=true]")).join(", ") }

// One of the numbers round the close-up.
pub fn support_button(side: Side) -> Text { css(".support[aria-label^='Tend the {side.name} ']") }

// Where a place on the field shows. This doesn't use `brush.spot_of`, so that it checks it.
pub fn on_ice(x: Int, y: Int) -> Spot { vec2(F64(x), 200.0 + F64(y) * 0.72) }

// Where a mouse's name and ball show. A window under 600 wide has letters of size 38.
pub fn label_of(glacier: Glacier, name: Str, size: F64 = 20.0) -> Label {
  labels.lay_out(glacier.herd.mice, Forecast(glacier).outlooks(glacier), size)
      .first_where(label => glacier.herd.mice[label.id].name == name)
    else panic("no such mouse is on the ice")
}

pub fn pixel_at(tab: BrowserTab, spot: Spot) -> Spot {
  spot * (tab.bounding_box(css("#glacier")).width / 1600.0)
}

pub fn point_at_spot(tab: BrowserTab, spot: Spot) {
  pixel = pixel_at(tab, spot)
  tab.point_at(css("#glacier"), pixel.x, pixel.y)
}

// No frame is painted, so a mouse that's rolling stays where it is.
pub fn click_quickly(tab: BrowserTab, spot: Spot) {
  point_at_spot(tab, spot)
  tab.pointer_down()
  tab.pointer_up()
}

// The wait lets the picture catch up, and keeps the next click from making this a double one.
pub fn click_spot(tab: BrowserTab, spot: Spot) {
  click_quickly(tab, spot)
  wait(500ms)
}

pub fn tap_spot(tab: BrowserTab, spot: Spot) {
  pixel = pixel_at(tab, spot)
  tab.finger_down(css("#glacier"), pixel.x, pixel.y)
  tab.finger_up()
}

pub fn color_at_spot(tab: BrowserTab, spot: Spot) -> TestColor {
  pixel = pixel_at(tab, spot)
  tab.color_at(css("#glacier"), pixel.x, pixel.y)
}

// The map is seen from straight above, so these are the field's millimeters.
pub fn color_on_map(tab: BrowserTab, x: F64, y: F64) -> TestColor {
  scale = tab.bounding_box(css("#map")).width / 1926.0
  tab.color_at(css("#map"), (40.0 + x) * scale, (40.0 + y) * scale)
}

pub fn is_moss(color: TestColor) -> Bool { color.g > color.b + 10 and color.b < 120 }
pub fn is_ice(color: TestColor) -> Bool { color.b >= color.g >= color.r > 130 }
pub fn is_violet(color: TestColor) -> Bool { color.b > 180 and color.r > 110 and color.g < 100 }
