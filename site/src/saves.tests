// Damages a real save, one number at a time. The page opens on whatever can be read, so that has to
// be a game that it can play and show.
import json
import ./journal
import ./rules/compass { Side }
import ./rules/field { Point }
import ./rules/forecast { Forecast }
import ./rules/glacier { Glacier }
import ./scenes { after_tumbles, glacier_with, mouse_at }
import ./tally
import ./words

// It has some of all that a save can hold: a trail, a loss, a split, dust and a shade.
fn eventful_save() -> Text {
  lost = after_tumbles(mouse_at("Pip", 800, 740), [(3, :south), (40, :south)])
  var glacier =
    glacier_with([lost, mouse_at("Mother", 500, 400, support: 0, grams: 240)], hour: 2870)
  glacier.tend(:dust, Point { x: 500, y: 580 })
  glacier.tend(:shade, Point { x: 1200, y: 400 })
  glacier.pass_hour()
  json.encode(glacier)
}

// A save with one of its numbers cut out.
data Gap { before: Text, was: Int, after: Text }

fn gaps_in(saved: Str) -> List<Gap> {
  numerals = ascii_set("-0123456789")
  var gaps = List<Gap>()
  for start in 1..saved.size {
    if not numerals.has(saved[start]) or numerals.has(saved[start - 1]) { continue }
    end = saved.bytes.skip(start, numerals)
    was = saved[start..end].to_int() else panic("a save has only whole numbers")
    gaps.push(Gap { before: saved[..start], was, after: saved[end..] })
  }

  gaps
}

fn Gap.read_with(self, number: Int) -> Glacier? {
  json.try_decode<Glacier>("{@before}{number}{@after}")
}

// Goes as far toward a number as it can while the save is still read.
fn Gap.read_at_limit(self, toward: Int) -> Glacier {
  var read = @was, refused = toward
  while (refused - read).abs() > 1 {
    middle = (read + refused) / 2
    if @read_with(middle) is none { refused = middle } else { read = middle }
  }

  @read_with(read) else panic("it was read before")
}

fn play_and_show(take glacier: Glacier) {
  for _ in 0..3 {
    outlooks = Forecast(glacier).outlooks(glacier)
    for id, mouse in glacier.herd.mice {
      expect words.prospect(mouse, outlooks[id], glacier.hour).ends_with(".")
      expect words.centimeters(mouse.distance_traveled()) <= 200 * mouse.trail.size
      for side in Side.all {
        expect mouse.pedestal.percent_left(side, mouse.coat.weight()) <= 100
      }
    }

    totals = tally.since(0, glacier.herd)
    expect totals.born + totals.lost == journal.entries(glacier.herd).size
    glacier.pass_hour()
  }
}

test "every number in a save has limits" {
  absurd = each(-10_000_000_000_000, 10_000_000_000_000)
  unlimited = gaps_in(eventful_save()).filter(gap => gap.read_with(absurd) is not none)
  expect unlimited.map(gap => gap.before[gap.before.size - 16..]) == []
}

test "a save can be played and shown with any one of its numbers at its limit" {
  set_time_limit(120s)
  toward = each(-(1 << 61), 1 << 61)
  for gap in gaps_in(eventful_save()) { play_and_show(gap.read_at_limit(toward)) }
}
