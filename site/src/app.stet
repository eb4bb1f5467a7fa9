import widgets/dialog
import ./session
import ./views/board { Board }
import ./views/forecast { Forecast }
import ./views/masthead { Masthead }
import ./views/review { Review }
import ./views/tools { Tools }
import ./views/turn { Turn }

view Page() {
  <div class="page dark">
    <Masthead/>
    <main>
      <Board/>
      <aside>
        if session.record.is_over() { <Review/> } else { <Turn/> }
        <Forecast/>
        <Tools/>
      </aside>
    </main>
    <dialog.ConfirmDialog/>
  </div>
}
