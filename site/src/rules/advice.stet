// Which way to tip a mouse to make it rounder.
import ./compass { Side }
import ./field { Disc }
import ./ice { Ice }
import ./moss { Coat, patch_count }
import ./mouse { Conditions, Mouse, after_its_turn }

// Of patches that are equally thin, this is the first.
fn thinnest_patch(coat: Coat) -> Int {
  claim 0 <= result < patch_count
  claim every patch in coat.patches { coat.patches[result].weight <= patch.weight }

  var thinnest = 0
  for i in 1..patch_count {
    if coat.patches[i].weight < coat.patches[thinnest].weight { thinnest = i }
  }

  thinnest
}

// How high the thinnest patch would face after a tumble. These are whole numbers, so sides that
// mirror each other tie exactly.
fn lift(coat: Coat, side: Side) -> Int {
  var turned = coat
  turned.tumble(side)
  turned.patches[thinnest_patch(coat)].facing.z
}

spec fn is_safe(mouse: Mouse, side: Side, ice: Ice, herd: [Disc]) -> Bool {
  every crack in ice.cracks { not crack.has(mouse.landing_toward(side, ice, herd)) }
}

// Of the safe sides among the first few from north, this is the first that lifts the most, if any.
spec fn is_best_of(count: Int, found: Side?, mouse: Mouse, ice: Ice, herd: [Disc]) -> Bool {
  (if found is some(best) { Int(best) < count and is_safe(mouse, best, ice, herd) })
    and every side: Side {
      if Int(side) < count and is_safe(mouse, side, ice, herd) {
        found is some(best)
          and if Int(side) < Int(best) {
            lift(mouse.coat, side) < lift(mouse.coat, best)
          } else {
            lift(mouse.coat, side) <= lift(mouse.coat, best)
          }
      }
    }
}

// This is none if a tumble toward any side would end in a crack. `herd` has all who are on the ice.
pub fn best_side(mouse: Mouse, ice: Ice, herd: [Disc]) -> Side? {
  claim is_best_of(8, result, mouse, ice, herd)

  var best: Side? = none
  for tried, side in Side.all {
    // `best` is the answer for the sides that have been tried so far.
    invariant is_best_of(tried, best, mouse, ice, herd)

    if ice.is_cracked_at(mouse.landing_toward(side, ice, herd)) { continue }
    if best is some(so_far) and lift(mouse.coat, so_far) >= lift(mouse.coat, side) { continue }
    best = side
  }

  best
}

// Whatever tips it, a mouse that takes the advice stays on the ice, unless it grows wider first.
pub proof fn advice_loses_no_mouse(mouse: Mouse, now: Conditions, ice: Ice, herd: [Disc]) {
  claim if best_side(mouse, ice, herd) returns some(best)
      and after_its_turn(mouse, now, ice, herd) returns (after, _)
      and after.trail.last()?.side == best
      and after.coat.radius() == mouse.coat.radius() {
    mouse.is_lost or not after.is_lost
  }
}
