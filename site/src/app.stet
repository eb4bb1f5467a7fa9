import widgets/dialog
import ./views/board { Board }
import ./views/masthead { Masthead }
import ./views/turn { Turn }

view Page() {
  <div class="page dark">
    <Masthead/>
    <main>
      <Board/>
      <aside>
        <Turn/>
      </aside>
    </main>
    <dialog.ConfirmDialog/>
  </div>
}
