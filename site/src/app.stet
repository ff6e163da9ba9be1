// Mice Made of Moss, a game about tending a herd of glacier mice.
import icons { Icon }
import widgets/dialog
import widgets/tabs
import widgets/toasts
import widgets/tooltips
import ./commands
import ./game
import ./rules/glacier
import ./views/chimes { ChimesButton }
import ./views/clock { Almanac, PlayButtons }
import ./views/close_up { CloseUp, Roll }
import ./views/guide { GuideButton }
import ./views/notebook { Notebook }
import ./views/stage { Stage }
import ./views/task_cards { TaskCards }
import ./views/toolbar { Toolbar }
import ./views/travels { Travels }

// A herd's names and its map can't be got back, so it's only left once the keeper has said yes.
claim before game.leave_herd() { dialog.confirm returned true }
claim never uses glacier.Glacier.new except [game.leave_herd, game.saved_or_new]

table Screen | title: Str {
  glacier    | "Glacier"
  travels    | "Travels"
  notebook   | "Notebook"
}

var screen = Screen.glacier

// Only the glacier shows its warnings, so time stops when the keeper turns away from it.
fn show(chosen: Screen) {
  @screen = chosen
  if chosen != :glacier { game.pause() }
}

view Page() {
  <div class="page dark" on.keydown={commands.press(event)}>
    <header>
      <h1>"Mice Made of Moss"</h1>
      <Almanac/>
      <div class="row">
        <PlayButtons/>
        <ChimesButton/>
        <GuideButton/>
        <button
          class="icon ghost"
          aria-label="New herd"
          data-tip="New herd"
          on.click={game.ask_for_new_herd()}
        >
          <Icon name={icons.rotate_ccw}/>
        </button>
      </div>
    </header>
    <Screens/>
    <aside><CloseUp/><Roll/></aside>
    <dialog.ConfirmDialog/>
    <toasts.ToastList/>
    <tooltips.Tooltips/>
  </div>
}

view Screens() {
  <main>
    <tabs.Tabs
      id="screens"
      aria-label="Screens"
      items={Screen.all}
      selected={@screen}
      on.select={show(value)}
    >
      view label(choice) { {choice.title} }
    </tabs.Tabs>
    <tabs.Panel id="screens">
      match @screen {
        :glacier => {
          <Stage on.see_map={show(:travels)}/>
          <Toolbar/>
          if game.season == :summer { <TaskCards/> }
        }
        :travels => <Travels key={game.glacier.seed}/>
        :notebook => <Notebook/>
      }
    </tabs.Panel>
  </main>
}
