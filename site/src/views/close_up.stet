// One mouse up close, and the list of the herd to choose it from.
import browser
import icons { Icon }
import ../game
import ../keeper
import ../picture
import ../rules/advice
import ../rules/compass { Side }
import ../rules/moss { grams }
import ../rules/mouse { Mouse }
import ../words
import ./name_box { NameBox }

pub view CloseUp() {
  live id = keeper.watched_id
  live mouse = game.glacier.herd.mice[@id]
  live advised = advice.best_side(@mouse, game.glacier.ice, game.glacier.herd.discs())

  <section class="close-up" aria-label="Close-up">
    <h2>{@mouse.name} " " <small>{@mouse.coat.shape().name}</small></h2>
    <p class="muted">{words.family(game.glacier.herd, @id)}</p>
    <div class="lens">
      <canvas
        id="lens"
        width="520"
        height="520"
        role="img"
        aria-label="{@mouse.name}, up close"
        on.mount={await picture.show_close_up(element)}
      ></canvas>
      if not @mouse.is_lost {
        for side in Side.all {
          <SupportButton mouse={@mouse} side={side} is_advised={side == @advised}/>
        }
      }
    </div>
    <p class="prospect">{words.prospect(@mouse, game.outlooks[@id], game.glacier.hour)}</p>
    if not @mouse.is_lost {
      <p class="advice">{words.rounding_advice(@advised)}</p>
    }
    <dl class="figures">
      <div><dt>"Round"</dt><dd>"{@mouse.coat.roundness()}%"</dd></div>
      <div><dt>"Green"</dt><dd>"{@mouse.coat.percent_green()}%"</dd></div>
      <div><dt>"Weight"</dt><dd>"{grams(@mouse.coat.weight())} g"</dd></div>
      <div><dt>"Tumbles"</dt><dd>"{@mouse.trail.size}"</dd></div>
      <div><dt>"Traveled"</dt><dd>"{words.centimeters(@mouse.distance_traveled())} cm"</dd></div>
    </dl>
    for task in game.contest.won_by(@id) key task.summer {
      <p class="ribbon">
        <Icon name={icons.award}/>"Ribbon for {words.feat(task.goal)}, summer {task.summer}"
      </p>
    }
    if not @mouse.is_lost {
      <NameBox key={(game.glacier.seed, @id)} id={@id} chosen={@mouse.next_name}/>
      <Legend/>
    }
  </section>
}

view Legend() {
  <ul class="legend" aria-label="What the ring's marks mean">
    <li><span class="mark"></span>"Each number is the support left on a side."</li>
    <li>
      <span class="mark gold"></span>
      "Gold is the weakest now. “Will topple” looks ahead, and another side may melt faster."
    </li>
    <li><span class="mark ringed"></span>"A green ring marks the advised side."</li>
  </ul>
}

// Shows how much support one side of the pedestal has left, and uses the tool on that side.
view SupportButton(mouse: Mouse, side: Side, is_advised: Bool) {
  live percent = mouse.pedestal.percent_left(side, mouse.coat.weight())

  <button
    class="support"
    class.weakest={@percent < 100 and side == mouse.pedestal.weakest_side()}
    class.advised={is_advised}
    style.left="{50.0 + 43.5 * side.vector().x}%"
    style.top="{50.0 + 43.5 * side.vector().y}%"
    style.--left="{@percent}%"
    aria-label="Tend the {side.name} side, {@percent}% supported"
    data-tip="Support on the {side.name} side. Press to use your tool there."
    disabled={keeper.tool is none or game.season != :summer}
    on.click={keeper.use_tool_beside(mouse, side)}
  >
    "{@percent}"
  </button>
}

pub view Roll() {
  <section class="roll">
    <h2>"{game.glacier.herd.count_on_ice().with_noun("mouse", "mice")} on the ice"</h2>
    <div>
      for id, mouse in game.glacier.herd.mice key id {
        if mouse.is_lost { continue }
        <button
          class.in-danger={game.outlooks[id].is_doomed}
          aria-pressed={id == keeper.watched_id}
          on.click={keeper.watch(id)}
        >
          {mouse.name}
        </button>
      }
    </div>
  </section>
}
