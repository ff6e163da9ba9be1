// The figures that sum up a stretch of the herd's life.
import ./journal
import ./rules/herd { Herd }
import ./words

pub data Tally { tumbles: Int, born: Int, lost: Int }

pub fn since(hour: Int, herd: Herd) -> Tally {
  entries = journal.entries(herd).filter(entry => entry.hour >= hour)
  Tally {
    tumbles: herd.mice.sum(mouse => mouse.trail.size - mouse.tumbles_before(hour)),
    born: entries.count(entry => entry.kind == :split),
    lost: entries.count(entry => entry.kind == :loss),
  }
}

pub data Honor { key title: Text, name: Text }

// These go only to mice that are still on the ice.
pub fn honors(herd: Herd) -> List<Honor> {
  mice = herd.mice.filter(mouse => not mouse.is_lost)
  if mice.size < 2 { return [] }
  [
    ("Roundest", mice.max_by(mouse => mouse.coat.roundness())),
    ("Most lopsided", mice.min_by(mouse => mouse.coat.roundness())),
    ("Greenest", mice.max_by(mouse => mouse.coat.percent_green())),
    ("Longest trail", mice.max_by(mouse => words.centimeters(mouse.distance_traveled()))),
  ].filter_map(((title, winner)) => Honor { title, name: (try winner).name })
}
