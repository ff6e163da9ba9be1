// What the keeper reads when a summer ends.
import icons { Icon }
import ../game
import ../rules/calendar { hours_per_summer }
import ../rules/contest { most_ribbons }
import ../tally
import ../words

pub view Report(on.see_map) {
  live herd = game.glacier.herd
  live is_over = game.season == :over
  live totals =
    tally.since(if @is_over { 0 } else { (game.glacier.summer - 1) * hours_per_summer }, @herd)

  <div class="snow">
    <section class="report" aria-label="Report">
      <Headline/>
      <Outcomes/>
      if @is_over { <RibbonTotal/> }
      <dl class="figures totals">
        <div><dt>"On the ice"</dt><dd>"{@herd.count_on_ice()}"</dd></div>
        <div><dt>"Tumbles"</dt><dd>"{@totals.tumbles}"</dd></div>
        <div><dt>"Born"</dt><dd>"{@totals.born}"</dd></div>
        <div><dt>"Lost"</dt><dd>"{@totals.lost}"</dd></div>
      </dl>
      <dl class="figures honors">
        for honor in tally.honors(@herd) { <div><dt>{honor.title}</dt><dd>{honor.name}</dd></div> }
      </dl>
      <div class="row">
        <button class.primary={@is_over} on.click={on.see_map()}>"See their travels"</button>
        if @is_over {
          <button on.click={game.ask_for_new_herd()}>"Find a new herd"</button>
        } else {
          <button class="primary" on.click={game.begin_next_summer()}>
            "Begin summer {game.glacier.summer + 1}"
          </button>
        }
      </div>
    </section>
  </div>
}

view Outcomes() {
  live current = game.contest.current_tasks()

  if @current.is_empty() {
    <p>{words.no_tasks(game.glacier)}</p>
  } else {
    <ul class="outcomes" aria-label="Tasks">
      for task in @current key task.mouse {
        <li class.won={task.ribbon is not none}>
          <strong>{game.glacier.herd.mice[task.mouse].name}</strong>
          " "
          <span>{words.target(task, game.glacier.herd)}</span>
          " "
          <span class="outcome">
            if task.ribbon is not none { <Icon name={icons.award}/> }
            {words.progress(task, game.glacier)}
          </span>
        </li>
      }
    </ul>
  }
}

view RibbonTotal() {
  live total = game.contest.ribbons()

  <dl class="figures ribbons">
    <div><dt>"Ribbons"</dt><dd>"{@total} of {most_ribbons}"</dd></div>
    <div><dt>"Your title"</dt><dd>{words.title(@total)}</dd></div>
    <div><dt>"Your best"</dt><dd>"{game.best_total}"</dd></div>
  </dl>
}

view Headline() {
  live herd = game.glacier.herd

  <div role="status">
    if game.season == :winter {
      <h2>"Summer {game.glacier.summer} is over"</h2>
      <p>
        "The herd sleeps under the snow. Below them the glacier creeps on, and by the thaw there may be a new crack."
      </p>
    } else if @herd.count_on_ice() == 0 {
      <h2>"The ice is empty"</h2>
      <p>
        "The cracks have taken the last of the herd. Their names are still in your notebook, and their trails on your map."
      </p>
    } else {
      <h2>"Five summers together"</h2>
      <p>
        "You found {@herd.founder_count.with_noun("mouse", "mice")}, and you leave {@herd.count_on_ice()}. They'll go on tumbling without you."
      </p>
    }
  </div>
}
