// The three tasks of a summer, and which mice get them.
import json { Json }
import ./calendar { Hour, Summer }
import ./herd { Herd }
import ./moss { Coat, grams, patch_count }
import ./mouse { Mouse }

pub const points_to_gain = 15
pub const round_enough = 70

pub type Roundness = Int where 0 <= it <= round_enough
pub type Weight = Int where 0 <= it <= patch_count * u32.max_value()

// They're given out in this order.
type Kind = round_off | fatten | sit_still

// `from` is what the mouse weighed as the summer began, and `hours` is the sitter's count so far.
pub type Goal = round_off(target: Roundness) | fatten(from: Weight) | sit_still(hours: Hour)
pub Goal is Json

// `mouse` is an id, which stays with the name in a split. `ribbon` is the hour in which it was met.
pub data Task { summer: Summer, mouse: Size, goal: Goal, ribbon: Hour? = none }
pub Task is Json

spec fn is_free(herd: Herd, id: Int, given: [Task]) -> Bool {
  0 <= id < herd.mice.size
    and not herd.mice[id].is_lost
    and every task in given { task.mouse != id }
}

// The lower this is, the more a mouse deserves the summer's first, second or third task.
spec fn rank_for(turn: Int, mouse: Mouse) -> Int {
  match turn {
    0 => mouse.coat.roundness()
    1 => (mouse.coat.weight() + 500) / 1000
    else => -mouse.coat.percent_green()
  }
}

// Of the mice that are left, this is the first of the most deserving.
spec fn is_next(herd: Herd, chosen: Int, given: [Task]) -> Bool {
  is_free(herd, chosen, given) and every id, other in herd.mice {
    lead = rank_for(given.size, other) - rank_for(given.size, herd.mice[chosen])
    if is_free(herd, id, given) { lead > 0 or (lead == 0 and id >= chosen) }
  }
}

spec fn is_goal_for(turn: Int, mouse: Mouse, goal: Goal) -> Bool {
  match goal {
    :round_off(target) => turn == 0 and target == min(mouse.coat.roundness() + 15, 70)
    :fatten(from) => turn == 1 and from == mouse.coat.weight()
    :sit_still(hours) => turn == 2 and hours == 0
  }
}

spec fn went_in_turn(given: [Task], herd: Herd, summer: Int) -> Bool {
  every turn, task in given {
    is_next(herd, task.mouse, given[..turn])
      and is_goal_for(turn, herd.mice[task.mouse], task.goal)
      and task.summer == summer
      and task.ribbon is none
  }
}

// There are three tasks, unless the mice run out first.
pub spec fn are_fairly_given(given: [Task], herd: Herd, summer: Int) -> Bool {
  went_in_turn(given, herd, summer)
    and given.size <= 3
    and if given.size < 3 {
      every id in 0..herd.mice.size { not is_free(herd, id, given) }
    }
}

pub fn give_out(herd: Herd, summer: Summer) -> List<Task> {
  claim are_fairly_given(result, herd, summer)

  var given = List<Task>()
  for kind in Kind.all {
    id = kind.choose(herd, given) else break
    given.push(Task { summer, mouse: id, goal: kind.goal_for(herd.mice[id].coat) })
  }

  given
}

// Of the mice on the ice that have no task yet, the first with the lowest figure.
fn Kind.choose(self, herd: Herd, given: [Task]) -> Size? {
  var found: Size? = none
  for id, mouse in herd.mice {
    if mouse.is_lost or given.any(task => task.mouse == id) { continue }
    if found is some(best) and @figure(herd.mice[best].coat) <= @figure(mouse.coat) { continue }
    found = id
  }

  found
}

fn Kind.figure(self, coat: Coat) -> Int {
  match self {
    :round_off => coat.roundness()
    :fatten => grams(coat.weight())
    :sit_still => -coat.percent_green()
  }
}

fn Kind.goal_for(self, coat: Coat) -> Goal {
  match self {
    :round_off => :round_off(min(coat.roundness() + points_to_gain, round_enough))
    :fatten => :fatten(coat.weight())
    :sit_still => :sit_still(0)
  }
}
