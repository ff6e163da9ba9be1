// The keyboard: the page's shortcuts, and the glacier's own keys.
import widgets/shortcuts { Command }
import ./game
import ./keeper

pub type Order = dust | shade | water | look | next_mouse | play | hurry

pub const all: List<Command<Order>> = [
  Command { id: Order.dust, label: "Dust", keys: "1" },
  Command { id: Order.shade, label: "Shade", keys: "2" },
  Command { id: Order.water, label: "Water", keys: "3" },
  Command { id: Order.look, label: "Look", keys: "4" },
  Command { id: Order.next_mouse, label: "Next mouse", keys: "n" },
  Command { id: Order.play, label: "Play or pause", keys: "p" },
  Command { id: Order.hurry, label: "Hurry", keys: "h" },
]

var listener = shortcuts.Listener()

pub fn press(event: KeyEvent) {
  order = @listener.press(event, all) else return
  match order {
    :dust => keeper.pick_up(:dust)
    :shade => keeper.pick_up(:shade)
    :water => keeper.pick_up(:water)
    :look => keeper.pick_up(none)
    :next_mouse => keeper.watch_next()
    :play => game.play_or_pause()
    :hurry => game.toggle_hurry()
  }
}

// These only work while the glacier has the focus.
pub fn press_on_glacier(event: KeyEvent) {
  if event.alt or event.ctrl or event.meta { return }
  match event.key {
    "ArrowUp" => keeper.nudge_pointer(:north)
    "ArrowRight" => keeper.nudge_pointer(:east)
    "ArrowDown" => keeper.nudge_pointer(:south)
    "ArrowLeft" => keeper.nudge_pointer(:west)
    "Enter" | " " => if not event.repeat { keeper.click_at_pointer() }
    else => return
  }

  event.prevent_default()
}
