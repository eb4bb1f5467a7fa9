import ./levels { Level, start_of }
import ./picture/scene { Scene }
import ./views/board { Board }

view Page() {
  <div class="page dark">
    <header class="masthead"><h1>"The Hare Turns White"</h1></header>
    <main>
      <Board
        shown={Scene { hill: Level.gully.hill(), day: 4, position: start_of(:gully, :lynxes) }}
      />
    </main>
  </div>
}
