// This summer's tasks, with how far each has got.
import icons { Icon }
import ../game
import ../keeper
import ../rules/tasks { Task }
import ../words

pub view TaskCards() {
  live current = game.contest.current_tasks()

  <section class="tasks" aria-label="Tasks">
    for task in @current key task.mouse { <TaskCard task={task}/> }
    if @current.is_empty() { <p class="muted">{words.no_tasks(game.glacier)}</p> }
  </section>
}

view TaskCard(task: Task) {
  live herd = game.glacier.herd
  live standing = task.standing(game.glacier)

  <button class="task {@standing.name}" on.click={keeper.watch(task.mouse)}>
    <span class="line">
      <strong><Icon name={icons.award}/>{@herd.mice[task.mouse].name}</strong>
      " "
      <span>{words.target(task, @herd)}</span>
    </span>
    " "
    <span class="line">
      <span class="number">{words.progress(task, game.glacier)}</span>
      if @standing == :open { " " <span class="muted">{words.help(task, @herd)}</span> }
    </span>
    if @standing == :open {
      <progress aria-hidden="true" max={task.target()} value={task.progress(@herd)}></progress>
    }
  </button>
}
