// The box in the close-up where the keeper names a mouse's next piece.
import icons { Icon }
import ../game
import ../rules/names { Name, Refusal }
import ../words

pub view NameBox(id: Size, chosen: Name?) {
  // Until something is typed, the box shows the choice, so that a second Enter doesn't clear it.
  var draft: Text? = none
  var refusal: Refusal? = none
  live text: Text = @draft else chosen else ""

  fn choose() {
    game.name_next_piece(id, @text) catch reason {
      @refusal = reason
      return
    }

    (@draft, @refusal) = (none, none)
  }

  <form class="name-box" on.submit={choose()}>
    <div class="entry">
      <label for="next-name">"Name its next piece"</label>
      <input
        id="next-name"
        autocomplete="off"
        spellcheck="false"
        aria-invalid={@refusal is not none}
        aria-describedby="next-name-news"
        value={@text}
        on.input={(@draft, @refusal) = (value, none)}
      />
      <button class="icon" aria-label="Choose" data-tip="Choose"><Icon name={icons.check}/></button>
    </div>
    <div id="next-name-news" role="status">
      if @refusal is some(reason) { <p class="refusal">{words.name_refusal(reason)}</p> }
      if chosen is some(name) { <p class="promise">"Its next piece will be {name}."</p> }
    </div>
  </form>
}
