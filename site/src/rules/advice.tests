import ../helpers/samples { bare_ice, cracks_all_round, thin_toward, tip_to_the_east }
import ./field { Point }
import ./glacier { Glacier }

test "a thin patch on the horizon is turned up by a tumble away from it" (side: Side) {
  expect best_side(thin_toward(side), bare_ice(), []) == side.turned(4)
}

test "with a crack in the way of the best side, the first of the next best is advised" {
  (mouse, ice) = (thin_toward(:west), tip_to_the_east())
  expect Side.all.filter(side => ice.is_cracked_at(mouse.landing_toward(side, ice, []))) == [:east]
  expect lift(mouse.coat, :northeast) == lift(mouse.coat, :southeast)
  expect best_side(mouse, ice, []) == :northeast
}

test "a side is safe if a neighbor would stop the roll short of the crack" {
  neighbor = Disc { center: Point { x: 900, y: 460 }, radius: 50 }
  expect best_side(thin_toward(:west), tip_to_the_east(), [neighbor]) == :east
}

test "with cracks all round there's no advice" {
  expect best_side(thin_toward(:west), cracks_all_round(), []) is none
}

// This tips each mouse every way by the real rules, in the dark so that it doesn't grow.
test "in real games, no other tumble that a mouse survives turns its thinnest patch higher" {
  var spared = 0
  for seed in 1..=3 {
    var glacier = Glacier(u32(seed))
    while glacier.season() != :over {
      for _ in 0..48 { glacier.pass_hour() }

      glacier.thaw()
      for mouse in glacier.herd.mice.filter(mouse => not mouse.is_lost) {
        discs = glacier.herd.discs()
        survivors = Side.all.map(side => tipped(mouse, side, glacier)).filter(it => not it.is_lost)
        thinnest = mouse.coat.patches.map(patch => patch.weight).min()
        i = mouse.coat.patches.find_where(patch => patch.weight == thinnest)
          else panic("it has one")
        highest = survivors.max_by(after => after.coat.patches[i].facing.z)
        expect best_side(mouse, glacier.ice, discs) == highest?.trail.last()?.side
        if best_side(mouse, glacier.ice, discs) != best_side(mouse, bare_ice(), discs) {
          spared += 1
        }
      }
    }
  }

  expect spared > 10
}

fn tipped(take mouse: Mouse, side: Side, glacier: Glacier) -> Mouse {
  var now = mouse.conditions(glacier.hour, glacier.weather(), glacier.ice, [])
  (now.light.strength, now.melt) = (0, [0; 8])
  now.melt[Int(side)] = 20_000
  expect mouse.pass_hour(now, glacier.ice, glacier.herd.discs())
  mouse
}
