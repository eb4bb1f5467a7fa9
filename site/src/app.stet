import widgets/dialog
import widgets/toasts
import ./editor
import ./keys
import ./session
import ./views/board { Board }
import ./views/editing { Editing }
import ./views/forecast { Forecast }
import ./views/help { Help }
import ./views/links { LinkDialogs }
import ./views/masthead { Masthead }
import ./views/review { Review }
import ./views/starts { OnlyStart, Starts }
import ./views/tools { Tools }
import ./views/turn { Turn, UncheckedTurn }

view Page() {
  <div class="page dark" on.keydown={keys.press(event)}>
    <Masthead/>
    <main>
      <Board/>
      <aside>
        if editor.design is some(design) { <Editing design={design}/> } else { <Playing/> }
      </aside>
    </main>
    <LinkDialogs/>
    <dialog.ConfirmDialog/>
    <toasts.ToastList/>
  </div>
}

view Playing() {
  if session.played_on is :own(own) {
    <OnlyStart own={own}/>
  } else if session.players is :two(chosen) {
    <Starts chosen={chosen}/>
  }
  if session.has_result {
    <Review/>
  } else if session.is_checked {
    <Turn/>
  } else {
    <UncheckedTurn/>
  }
  <Forecast/>
  <Tools/>
  if not session.has_result { <Help/> }
}
