import widgets/dialog
import ./keys
import ./session
import ./views/board { Board }
import ./views/forecast { Forecast }
import ./views/help { Help }
import ./views/masthead { Masthead }
import ./views/review { Review }
import ./views/starts { Starts }
import ./views/tools { Tools }
import ./views/turn { Turn }

view Page() {
  <div class="page dark" on.keydown={keys.press(event)}>
    <Masthead/>
    <main>
      <Board/>
      <aside>
        if session.role == :both { <Starts/> }
        if session.record.is_over() { <Review/> } else { <Turn/> }
        <Forecast/>
        <Tools/>
        if not session.record.is_over() { <Help/> }
      </aside>
    </main>
    <dialog.ConfirmDialog/>
  </div>
}
