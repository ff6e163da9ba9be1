// Damages a real save, one number at a time. The page opens on whatever can be read, so that has to
// be a game that it can play and show.
import json
import ./game { Saved }
import ./helpers/samples { after_tumbles, glacier_with, mouse_at }
import ./helpers/saving { save_of }
import ./journal
import ./rules/compass { Side }
import ./rules/contest { Contest }
import ./rules/field { Point }
import ./rules/forecast { Forecast }
import ./rules/tasks { Task }
import ./tally
import ./words

// It has some of all that a save can hold: a trail, a loss, a split, dust, a shade, each kind
// of task, a ribbon and a chosen name.
fn eventful_save() -> Text {
  lost = after_tumbles(mouse_at("Pip", 800, 740), [(3, :south), (40, :south)])
  var glacier =
    glacier_with([lost, mouse_at("Mother", 500, 400, support: 0, grams: 240)], hour: 2870)
  glacier.tend(:dust, Point { x: 500, y: 580 })
  glacier.tend(:shade, Point { x: 1200, y: 400 })
  glacier.pass_hour()
  glacier.name_next_piece(1, "Björk")
  tasks: List<Task> = [
    Task { summer: 4, mouse: 0, goal: :round_off(60), ribbon: 2303 },
    Task { summer: 5, mouse: 1, goal: :fatten(230_000) },
    Task { summer: 5, mouse: 2, goal: :sit_still(1) },
  ]
  save_of(glacier, tasks)
}

// A save with one of its numbers cut out.
data Gap { before: Text, was: Int, after: Text }

fn gaps_in(saved: Str) -> List<Gap> {
  numerals = ascii_set("-0123456789")
  var gaps = List<Gap>()
  for start in 1..saved.size {
    if not numerals.has(saved[start]) or numerals.has(saved[start - 1]) { continue }
    end = saved.bytes.skip(start, numerals)
    was = saved[start..end].to_int() else panic("a save has only whole numbers")
    gaps.push(Gap { before: saved[..start], was, after: saved[end..] })
  }

  gaps
}

fn Gap.read_with(self, number: Int) -> Contest? {
  (try json.try_decode<Saved>("{@before}{number}{@after}")).contest()
}

// Goes as far toward a number as it can while the save is still read.
fn Gap.read_at_limit(self, toward: Int) -> Contest {
  var read = @was, refused = toward
  while (refused - read).abs() > 1 {
    middle = (read + refused) / 2
    if @read_with(middle) is none { refused = middle } else { read = middle }
  }

  @read_with(read) else panic("it was read before")
}

fn play_and_show(take contest: Contest) {
  for _ in 0..3 {
    glacier = contest.glacier
    outlooks = Forecast(glacier).outlooks(glacier)
    for id, mouse in glacier.herd.mice {
      expect words.prospect(mouse, outlooks[id], glacier.hour).ends_with(".")
      expect words.centimeters(mouse.distance_traveled()) <= 200 * mouse.trail.size
      for side in Side.all {
        expect mouse.pedestal.percent_left(side, mouse.coat.weight()) <= 100
      }
    }

    totals = tally.since(0, glacier.herd)
    expect totals.born + totals.lost == journal.entries(glacier.herd).size
    for task in contest.tasks {
      expect not words.target(task, glacier.herd).is_empty()
      expect not words.progress(task, glacier).is_empty()
    }

    contest.pass_hour()
  }
}

test "a save is refused if a task can't belong to its game" {
  saved = eventful_save()
  (from, to) = each(
    (`"mouse":2`, `"mouse":3`),
    (`"mouse":2`, `"mouse":1`),
    (`"ribbon":2303`, `"ribbon":2304`),
    (`"sit_still":1`, `"sit_still":568`),
  )
  expect json.try_decode<Saved>(saved) is not none
  expect json.try_decode<Saved>(saved.replace(from, to)) is none
}

test "every number in a save has limits" {
  absurd = each(-10_000_000_000_000, 10_000_000_000_000)
  unlimited = gaps_in(eventful_save()).filter(gap => gap.read_with(absurd) is not none)
  expect unlimited.map(gap => gap.before[gap.before.size - 16..]) == []
}

test "a save can be played and shown with any one of its numbers at its limit" {
  set_time_limit(120s)
  toward = each(-(1 << 61), 1 << 61)
  for gap in gaps_in(eventful_save()) { play_and_show(gap.read_at_limit(toward)) }
}
