import widgets/dialog
import ./views/board { Board }
import ./views/forecast { Forecast }
import ./views/masthead { Masthead }
import ./views/tools { Tools }
import ./views/turn { Turn }

view Page() {
  <div class="page dark">
    <Masthead/>
    <main>
      <Board/>
      <aside>
        <Turn/>
        <Forecast/>
        <Tools/>
      </aside>
    </main>
    <dialog.ConfirmDialog/>
  </div>
}
