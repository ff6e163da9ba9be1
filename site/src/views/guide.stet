// How to play, behind a button.
import icons { Icon }
import widgets/dialog
import widgets/shortcuts
import ../commands
import ../game
import ../rules/herd { splitting_weight }
import ../rules/ice { Tool }
import ../rules/moss { grams }
import ../rules/names { most_accents, most_characters }
import ../rules/contest { most_ribbons }
import ../rules/tasks { days_to_sit, milligrams_to_gain, points_to_gain, round_enough }
import ../words

pub view GuideButton() {
  var is_open = false

  fn open() {
    game.pause()
    @is_open = true
  }

  <button class="icon ghost" aria-label="Field guide" data-tip="Field guide" on.click={open()}>
    <Icon name={icons.circle_question_mark}/>
  </button>
  if @is_open { <Guide on.close={@is_open = false}/> }
}

view Guide(on.close) {
  <dialog.Dialog class="guide" aria-label="A field guide to glacier mice" on.close={on.close()}>
    <header>
      <h2>"A field guide to glacier mice"</h2>
      <button on.click={on.close()}>"Close"</button>
    </header>
    <div class="chapters">
      <section>
        <h3>"How they live"</h3>
        <p>
          "A mouse has twelve patches of moss, and only those that face the light can grow. They sparkle in the close-up. The side underneath turns brown and crumbles, so a mouse that sits too long grows lopsided."
        </p>
        <p>
          "Sun and warm wind melt its pedestal. The numbers round the close-up show the support that's left on each side. When one runs out, the mouse topples that way. Gold is the side that's weakest now, though another may melt faster. A mouse's arrow, and “Will topple”, show where it will go if you do nothing. In a crowd, the arrow is on the mouse itself."
        </p>
        <p>
          "A mouse of {grams(splitting_weight)} g splits as it lands, if there's room. The larger piece keeps the name."
        </p>
      </section>
      <section>
        <h3>"How to tend them"</h3>
        for tool in Tool.all { <p>{words.tool_hint(tool)}</p> }
        <p>
          "Use a tool by clicking the ice, or a number round the close-up. Clicking a name only watches its mouse. You can pause, and take your time."
        </p>
      </section>
      <NamingChapter/>
      <TaskChapters/>
      <section>
        <h3>"Keys"</h3>
        <shortcuts.Sheet commands={commands.all}/>
        <p>"Tab to the glacier to reach any spot. {words.glacier_keys}"</p>
      </section>
    </div>
  </dialog.Dialog>
}

view NamingChapter() {
  <section>
    <h3>"Naming a piece"</h3>
    <p>
      "In any mouse's close-up, type up to {most_characters} characters in “Name its next piece”, and press Enter. When that mouse next splits, the new piece is born with the name. Other pieces are named for you."
    </p>
    <p>
      "Each mouse has its own choice. A new one replaces it, and an empty one clears it. It waits through winters, and lapses if the mouse is lost."
    </p>
    <p>
      "No two mice can share a name, even with one that's lost or still to be born. A name can't have invisible characters, or more than {most_accents} accents on a letter. Names change nothing on the ice."
    </p>
  </section>
}

view TaskChapters() {
  <section>
    <h3>"Tasks"</h3>
    <p>
      "As each summer begins, three mice get a task, and are marked in violet. Press a task to watch its mouse."
    </p>
    <p>
      <strong>"Round off"</strong>
      " goes to the least round. It must end the summer {points_to_gain} points rounder, or at {round_enough}%, whichever is lower. Roundness is the thinnest patch's weight as a percentage of the thickest's. Dust the side that the close-up advises."
    </p>
    <p>
      <strong>"Fatten"</strong>
      " goes to the lightest of the rest. It must gain {grams(milligrams_to_gain)} g, and any pieces that it sheds that summer count. Lead the water beside it."
    </p>
    <p>
      <strong>"Sit still"</strong>
      " goes to the greenest of the rest. It must pass {days_to_sit(1)} days in a row without a tumble, and one more each later summer. Prop it up with shades, but keep them off its middle. A tumble or a shaded hour restarts the count."
    </p>
  </section>
  <section>
    <h3>"Ribbons and advice"</h3>
    <p>
      "A mouse that meets its task wins a ribbon, and keeps it for good. The task fails if the mouse is lost, or the summer ends, first. After a split, it stays with the name."
    </p>
    <p>
      "There are {most_ribbons} ribbons to win, and your title rises at 5, 10 and 15. This browser keeps your best total from a game that has ended. A game from before there were tasks gets them from its next summer."
    </p>
    <p>
      "The close-up advises the side that would turn a mouse's thinnest patch most nearly straight up, where it grows best, and rings it in green. It leaves out any side where a tumble now would end in a crack."
    </p>
  </section>
}
