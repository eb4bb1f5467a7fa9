// The dialog in which a hillside is chosen.
import browser
import widgets/dialog
import ../hillside { Hillside }
import ../levels { Level, start_of }
import ../picture/motion { Weather }
import ../picture/painter { paint_land }
import ../picture/scene { Scene }
import ../progress { Challenge }
import ../rules/moves { Side }

pub view Hillsides(on.choose: Hillside, on.make, on.close) {
  <dialog.Dialog class="hillsides" aria-label="Hillsides" on.close={on.close()}>
    <header>
      <h2>"Choose a hillside"</h2>
      <button class="primary" on.click={on.make()}>"Make a hillside"</button>
      <button class="ghost" autofocus on.click={on.close()}>"Close"</button>
    </header>
    <div class="cards">
      for level in Level.all {
        <Card level={level} on.choose={on.choose(:level(level))}/>
      }
    </div>
  </dialog.Dialog>
}

view Card(level: Level, on.choose) {
  <button class="plain hillside" on.click={on.choose()}>
    <canvas
      width="420"
      height="360"
      aria-hidden="true"
      on.mount={paint_thumbnail(element, level)}
    ></canvas>
    <strong>{level.title}</strong>
    <span class="caption">"{level.hill().days()} days. {level.blurb}"</span>
    <span class="wins">
      for side in Side.all {
        if progress.has_won(Challenge { level, side }) {
          <span class="badge success">"Won as {side.name}"</span>
        }
      }
    </span>
  </button>
}

fn paint_thumbnail(canvas: HTMLCanvasElement, level: Level) {
  pen = canvas.get_context("2d") else return
  shown = Scene(level.hill(), 4, start_of(level, :hare), is_dusk: Int(level) % 2 == 1)
  paint_land(pen, shown, Weather.of(shown))
}
