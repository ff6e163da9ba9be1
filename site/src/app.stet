// Mice Made of Moss, a game about tending a herd of glacier mice.
import widgets/toasts
import widgets/tooltips
import ./views/clock { Almanac, PlayButtons }
import ./views/close_up { CloseUp, Roll }
import ./views/stage { Stage }
import ./views/toolbar { Toolbar }

view Page() {
  <div class="page dark">
    <header>
      <h1>"Mice Made of Moss"</h1>
      <Almanac/>
      <div class="row"><PlayButtons/></div>
    </header>
    <main><Stage/><Toolbar/></main>
    <aside><CloseUp/><Roll/></aside>
    <toasts.ToastList/>
    <tooltips.Tooltips/>
  </div>
}
