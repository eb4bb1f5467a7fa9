import ./views/board { Board }
import ./views/turn { Turn }

view Page() {
  <div class="page dark">
    <header class="masthead"><h1>"The Hare Turns White"</h1></header>
    <main>
      <Board/>
      <aside>
        <Turn/>
      </aside>
    </main>
  </div>
}
