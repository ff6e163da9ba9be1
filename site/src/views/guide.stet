// How to play, behind a button.
import icons { Icon }
import widgets/dialog
import widgets/shortcuts
import ../commands
import ../game
import ../rules/herd { splitting_weight }
import ../rules/ice { Tool }
import ../rules/moss { grams }
import ../words

pub view GuideButton() {
  var is_open = false

  fn open() {
    game.pause()
    @is_open = true
  }

  <button class="icon ghost" aria-label="Field guide" data-tip="Field guide" on.click={open()}>
    <Icon name={icons.circle_question_mark}/>
  </button>
  if @is_open { <Guide on.close={@is_open = false}/> }
}

view Guide(on.close) {
  <dialog.Dialog class="guide" aria-label="A field guide to glacier mice" on.close={on.close()}>
    <header>
      <h2>"A field guide to glacier mice"</h2>
      <button on.click={on.close()}>"Close"</button>
    </header>
    <div class="chapters">
      <section>
        <h3>"How they live"</h3>
        <p>
          "A mouse has twelve patches of moss, and only those that face the light can grow. They sparkle in the close-up. The side underneath turns brown and crumbles, so a mouse that sits too long grows lopsided."
        </p>
        <p>
          "Sun and warm wind melt its pedestal. The numbers round the close-up show the support that's left on each side. When one runs out, the mouse topples that way. Its arrow shows where it will go if you do nothing."
        </p>
        <p>
          "A mouse of {grams(splitting_weight)} g splits as it lands, if there's room. The larger piece keeps the name."
        </p>
      </section>
      <section>
        <h3>"How to tend them"</h3>
        for tool in Tool.all { <p>{words.advice(tool)}</p> }
        <p>
          "Use a tool by clicking the ice, or a number round the close-up. You can pause, and take your time."
        </p>
      </section>
      <section>
        <h3>"Keys"</h3>
        <shortcuts.Sheet commands={commands.all}/>
        <p>"Tab to the glacier to reach any spot. {words.glacier_keys}"</p>
      </section>
    </div>
  </dialog.Dialog>
}
