// Which way to tip a mouse to make it rounder.
import ./compass { Side }
import ./field { Disc }
import ./ice { Ice }
import ./moss { Coat, patch_count }
import ./mouse { Conditions, Mouse }

// Of patches that are equally thin, this is the first.
fn thinnest_patch(coat: Coat) -> Int {
  claim 0 <= result < patch_count
  claim every patch in coat.patches { coat.patches[result].weight <= patch.weight }

  var thinnest = 0
  for i in 1..patch_count {
    if coat.patches[i].weight < coat.patches[thinnest].weight { thinnest = i }
  }

  thinnest
}

// How high the thinnest patch would face after a tumble. These are whole numbers, so sides that
// mirror each other tie exactly.
fn lift(coat: Coat, side: Side) -> Int {
  var turned = coat
  turned.tumble(side)
  turned.patches[thinnest_patch(coat)].facing.z
}

spec fn is_safe(mouse: Mouse, side: Side, ice: Ice, herd: [Disc]) -> Bool {
  every crack in ice.cracks { not crack.has(mouse.landing_toward(side, ice, herd)) }
}

// This is none if a tumble toward any side would end in a crack. `herd` has all who are on the ice.
pub fn best_side(mouse: Mouse, ice: Ice, herd: [Disc]) -> Side? {
  claim (result is none) == every side: Side { not is_safe(mouse, side, ice, herd) }
  claim if result is some(best) {
    is_safe(mouse, best, ice, herd) and every side: Side {
      lead = lift(mouse.coat, best) - lift(mouse.coat, side)
      if is_safe(mouse, side, ice, herd) { lead > 0 or (lead == 0 and Int(best) <= Int(side)) }
    }
  }

  var best: Side? = none
  for side in Side.all {
    if ice.is_cracked_at(mouse.landing_toward(side, ice, herd)) { continue }
    if best is some(so_far) and lift(mouse.coat, so_far) >= lift(mouse.coat, side) { continue }
    best = side
  }

  best
}

// Whatever tips it, a mouse that takes the advice stays on the ice, unless it grows wider first.
pub proof fn advice_loses_no_mouse(mouse: Mouse, now: Conditions, ice: Ice, herd: [Disc]) {
  claim if not mouse.is_lost and best_side(mouse, ice, herd) is some(best) {
    after = after_an_hour(mouse, now, ice, herd)
    if after.trail.last()?.side == best and after.coat.radius() == mouse.coat.radius() {
      not after.is_lost
    }
  }
}

spec fn after_an_hour(before: Mouse, now: Conditions, ice: Ice, herd: [Disc]) -> Mouse {
  var mouse = before
  _ = mouse.pass_hour(now, ice, herd)
  mouse
}
