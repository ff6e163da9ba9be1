// A glacier, with the tasks that have been set on it. The tasks only ever read the glacier, which
// knows nothing of them.
import ./calendar { summer_count }
import ./field { Point }
import ./glacier { Glacier, after_an_hour, after_naming, after_tending, after_the_thaw }
import ./herd
import ./ice { Tool }
import ./tasks { Task, are_fairly_given, fits, was_judged }

part proofs/names_change_nothing/contest

pub const most_ribbons = 3 * summer_count

pub type Ribbons = Int where 0 <= it <= most_ribbons

// `tasks` has those of every summer so far, with the oldest first.
pub type Contest { pub readonly glacier: Glacier, pub readonly tasks: List<Task> }
  claim all_fit(@tasks, @glacier)
  claim every method { keeps_its_ribbons(old @tasks, @tasks) }
  // So the claims on those two cover all that ever happens to a task.
  claim every method except [pass_hour, thaw] { @tasks == old @tasks }

// There are at most three tasks for each summer, and no mouse has two in one.
pub spec fn all_fit(given: [Task], glacier: Glacier) -> Bool {
  given.size <= 3 * glacier.summer and every later, task in given {
    fits(task, glacier) and every earlier in 0..later {
      given[earlier].summer != task.summer or given[earlier].mouse != task.mouse
    }
  }
}

// No task is dropped or goes to another mouse, and one that has its ribbon never changes.
spec fn keeps_its_ribbons(before: [Task], after: [Task]) -> Bool {
  after.size >= before.size and every i, task in before {
    after[i].mouse == task.mouse and if task.ribbon is not none { after[i] == task }
  }
}

// Takes a glacier that's at the start of a summer.
pub fn Contest.begin(take glacier: Glacier) -> Contest {
  claim identical(result.glacier, glacier)
  claim are_fairly_given(result.tasks, glacier.herd, glacier.summer)

  Contest { tasks: tasks.give_out(glacier.herd, glacier.summer), glacier }
}

// A game that was saved before there were tasks has none until its next summer.
pub fn Contest.resume(take glacier: Glacier, take given: List<Task>) -> Contest {
  proved require all_fit(given, glacier)
  claim identical(result.glacier, glacier) and result.tasks == given

  Contest { glacier, tasks: given }
}

pub fn Contest.current_tasks(self) -> List<Task> {
  @tasks.filter(task => task.summer == @glacier.summer)
}

pub fn Contest.ribbons(self) -> Ribbons { @tasks.count(task => task.ribbon is not none) }

pub fn Contest.won_by(self, id: Int) -> List<Task> {
  @tasks.filter(task => task.mouse == id and task.ribbon is not none)
}

pub fn Contest.pass_hour(edit self) {
  claim identical(@glacier, after_an_hour(old @glacier))
  claim @tasks.size == old @tasks.size
  claim if old @glacier.season() == :summer {
    every i, task in old @tasks { was_judged(task, @tasks[i], old @glacier, @glacier.herd) }
  } else {
    @tasks == old @tasks
  }

  if @glacier.season() != :summer { return }
  before = copy @glacier
  @glacier.pass_hour()
  for edit task in @tasks { task.pass_hour(before, @glacier.herd) }
}

pub fn Contest.tend(edit self, tool: Tool, point: Point) {
  claim if succeeds {
    identical(@glacier, after_tending(old @glacier, tool, point))
  } else {
    identical(self, old self)
  }

  @glacier.tend(tool, point)
}

pub fn Contest.name_next_piece(edit self, id: Size, typed: Str) {
  claim identical(@glacier, after_naming(old @glacier, id, typed))

  @glacier.name_next_piece(id, typed)
}

pub fn Contest.thaw(edit self) {
  claim identical(@glacier, after_the_thaw(old @glacier))
  claim if old @glacier.season() == :winter {
    @tasks[..old @tasks.size] == old @tasks
      and are_fairly_given(@tasks[old @tasks.size..], @glacier.herd, @glacier.summer)
  } else {
    @tasks == old @tasks
  }

  if @glacier.season() != :winter { return }
  @glacier.thaw()
  @tasks.extend(tasks.give_out(@glacier.herd, @glacier.summer))
}
