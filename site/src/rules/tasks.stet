// The three tasks of a summer: which mice get them, and when each is met.
import json { Json }
import ./calendar { Hour, Summer, hours_per_day, hours_per_summer, summer_of }
import ./field { squared_gap }
import ./glacier { Glacier }
import ./herd { Herd }
import ./moss { Coat, grams, patch_count }
import ./mouse { Mouse }

pub const points_to_gain = 15
pub const round_enough = 70
pub const milligrams_to_gain = 50_000

pub fn days_to_sit(summer: Summer) -> Int { 7 + summer }

pub type Roundness = Int where 0 <= it <= round_enough
pub type Weight = Int where 0 <= it <= patch_count * u32.max_value()

// They're given out in this order.
type Kind = round_off | fatten | sit_still

// `from` is what the mouse weighed as the summer began, and `hours` is the sitter's count so far.
pub type Goal = round_off(target: Roundness) | fatten(from: Weight) | sit_still(hours: Hour)
pub Goal is Json

// `mouse` is an id, which stays with the name in a split. `ribbon` is the hour in which it was met.
pub data Task { summer: Summer, mouse: Size, goal: Goal, ribbon: Hour? = none }
pub Task is Json

spec fn is_free(herd: Herd, id: Int, given: [Task]) -> Bool {
  0 <= id < herd.mice.size
    and not herd.mice[id].is_lost
    and every task in given { task.mouse != id }
}

// The lower this is, the more a mouse deserves the summer's first, second or third task.
spec fn rank_for(turn: Int, mouse: Mouse) -> Int {
  match turn {
    0 => mouse.coat.roundness()
    1 => (mouse.coat.weight() + 500) / 1000
    else => -mouse.coat.percent_green()
  }
}

// Of the ids below `end` that are still free, this is the first of the most deserving, if any is.
spec fn is_first_of(end: Int, herd: Herd, found: Size?, given: [Task]) -> Bool {
  chosen = found else return every id in 0..end { not is_free(herd, id, given) }
  chosen < end and is_free(herd, chosen, given) and every id in 0..end {
    if is_free(herd, id, given) {
      lead = rank_for(given.size, herd.mice[id]) - rank_for(given.size, herd.mice[chosen])
      lead > 0 or (lead == 0 and id >= chosen)
    }
  }
}

spec fn is_goal_for(turn: Int, mouse: Mouse, goal: Goal) -> Bool {
  match goal {
    :round_off(target) => turn == 0 and target == min(mouse.coat.roundness() + 15, 70)
    :fatten(from) => turn == 1 and from == mouse.coat.weight()
    :sit_still(hours) => turn == 2 and hours == 0
  }
}

spec fn went_in_turn(given: [Task], herd: Herd, summer: Int) -> Bool {
  every turn, task in given {
    is_first_of(herd.mice.size, herd, task.mouse, given[..turn])
      and is_goal_for(turn, herd.mice[task.mouse], task.goal)
      and task.summer == summer
      and task.ribbon is none
  }
}

// There are three tasks, unless the mice run out first.
pub spec fn are_fairly_given(given: [Task], herd: Herd, summer: Int) -> Bool {
  went_in_turn(given, herd, summer)
    and given.size <= 3
    and if given.size < 3 {
      every id in 0..herd.mice.size { not is_free(herd, id, given) }
    }
}

pub fn give_out(herd: Herd, summer: Summer) -> List<Task> {
  claim are_fairly_given(result, herd, summer)

  var given = List<Task>()
  for turn, kind in Kind.all {
    invariant given.size == turn and went_in_turn(given, herd, summer)

    id = kind.choose(herd, given) else break
    given.push(Task { summer, mouse: id, goal: kind.goal_for(herd.mice[id].coat) })
  }

  given
}

// Of the mice on the ice that have no task yet, the first with the lowest figure.
fn Kind.choose(self, herd: Herd, given: [Task]) -> Size? {
  proved require Int(self) == given.size
  claim is_first_of(herd.mice.size, herd, result, given)

  var found: Size? = none
  for id, mouse in herd.mice {
    // `found` is the answer for the mice before this one.
    invariant is_first_of(id, herd, found, given)

    if mouse.is_lost or given.any(task => task.mouse == id) { continue }
    if found is some(best) and @figure(herd.mice[best].coat) <= @figure(mouse.coat) { continue }
    found = id
  }

  found
}

fn Kind.figure(self, coat: Coat) -> Int {
  match self {
    :round_off => coat.roundness()
    :fatten => grams(coat.weight())
    :sit_still => -coat.percent_green()
  }
}

fn Kind.goal_for(self, coat: Coat) -> Goal {
  match self {
    :round_off => :round_off(min(coat.roundness() + points_to_gain, round_enough))
    :fatten => :fatten(coat.weight())
    :sit_still => :sit_still(0)
  }
}

// What the pieces that it shed in the task's summer weighed as they broke off.
pub fn Task.weight_shed(self, herd: Herd) -> Int {
  herd.splits.sum(split => {
    if split.parent.id == @mouse and summer_of(split.hour) == @summer {
      split.child.weight
    } else {
      0
    }
  })
}

// Like the target, this is in percent, milligrams or hours.
pub fn Task.progress(self, herd: Herd) -> Int {
  coat = herd.mice[@mouse].coat
  match @goal {
    :round_off(_) => coat.roundness()
    :fatten(from) => coat.weight() + @weight_shed(herd) - from
    :sit_still(hours) => hours
  }
}

pub fn Task.target(self) -> Int {
  match @goal {
    :round_off(target) => target
    :fatten(_) => milligrams_to_gain
    :sit_still(_) => days_to_sit(@summer) * hours_per_day
  }
}

pub type Standing = open | met | mouse_lost | out_of_time

pub fn Task.standing(self, glacier: Glacier) -> Standing {
  if @ribbon is not none { return :met }
  if glacier.herd.mice[@mouse].is_lost { return :mouse_lost }
  if glacier.hour < @summer * hours_per_summer { :open } else { :out_of_time }
}

// A task is for a mouse of the herd, and counts no hour that's outside its summer or still to come.
pub spec fn fits(task: Task, glacier: Glacier) -> Bool {
  (first, end) = ((task.summer - 1) * 576, min(task.summer * 576, glacier.hour))
  task.mouse < glacier.herd.mice.size
    and task.summer <= glacier.summer
    and (if task.ribbon is some(hour) { first <= hour < end })
    and if task.goal is :sit_still(hours) { hours <= end - first }
}

spec fn sat_still(id: Int, before: Glacier, after: Herd) -> Bool {
  was = before.herd.mice[id]
  after.mice[id].trail.size == was.trail.size
    and every shade in before.ice.shades { squared_gap(shade, was.place()) >= 90 * 90 }
}

// Whether the hour that began with this glacier, and ended with this herd, meets a task.
spec fn is_met(task: Task, before: Glacier, after: Herd) -> Bool {
  mouse = after.mice[task.mouse]
  not mouse.is_lost and match task.goal {
    :round_off(target) => before.hour == 576 * task.summer - 1 and mouse.coat.roundness() >= target
    :fatten(from) => {
      shed = after.splits.sum(split => {
        is_this_summer = 576 * (task.summer - 1) <= split.hour < 576 * task.summer
        if is_this_summer and split.parent.id == task.mouse { split.child.weight } else { 0 }
      })

      mouse.coat.weight() + shed >= from + 50_000
    }
    :sit_still(hours) =>
      sat_still(task.mouse, before, after) and hours + 1 >= 24 * (7 + task.summer)
  }
}

// All that an hour of summer does to a task. One that's met or has failed stays as it is.
pub spec fn was_judged(was: Task, now: Task, before: Glacier, after: Herd) -> Bool {
  if was.ribbon is not none or was.summer != before.summer or before.herd.mice[was.mouse].is_lost {
    return now == was
  }

  (now.summer, now.mouse) == (was.summer, was.mouse)
    and (if is_met(was, before, after) { now.ribbon == before.hour } else { now.ribbon is none })
    and if was.goal is :sit_still(hours) {
      now.goal is :sit_still(count)
        and count == if sat_still(was.mouse, before, after) { hours + 1 } else { 0 }
    } else {
      now.goal == was.goal
    }
}

// Judges the hour of summer that began with this glacier, and ended with this herd.
pub fn Task.pass_hour(edit self, before: Glacier, after: Herd) {
  proved require fits(self, before) and before.hour < before.summer * hours_per_summer
  proved require @mouse < after.mice.size
  claim was_judged(old self, self, before, after)

  if @standing(before) != :open { return }
  (was, now) = (before.herd.mice[@mouse], after.mice[@mouse])
  if @goal is :sit_still(hours) {
    is_still = now.trail.size == was.trail.size and before.ice.shade_over(was.place()) is none
    @goal = :sit_still(if is_still { hours + 1 } else { 0 })
  }

  is_due = @goal is not :round_off(_) or before.hour + 1 == @summer * hours_per_summer
  if is_due and not now.is_lost and @progress(after) >= @target() { @ribbon = before.hour }
}
