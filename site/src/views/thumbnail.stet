// The picture on a hillside's card.
import browser
import ../hillside { Hillside, Own }
import ../levels { Level, start_of }
import ../picture/motion { Weather }
import ../picture/paint { Pen }
import ../picture/painter { paint_land, paint_still }
import ../picture/scene { Scene }

// The six all begin nearly bare. On day 5, each has brown, patchy and white ground to show.
const snowy_day = 4

pub view Thumbnail(subject: Hillside) {
  var was_seen = false
  var is_blank = true

  // There can be hundreds of cards, so each is only painted once it's scrolled to.
  fn paint_when_seen(canvas: HTMLCanvasElement) {
    IntersectionObserver(seen => if seen.any(it => it.is_intersecting) { @was_seen = true })
      .observe(canvas)
    canvas.on_contextrestored(_ => @is_blank = true)
    loop {
      await until @was_seen and @is_blank
      paint_subject(canvas, subject)
      @is_blank = false
    }
  }

  <canvas
    width="420"
    height="360"
    aria-hidden="true"
    on.mount={await paint_when_seen(element)}
  ></canvas>
}

fn paint_subject(canvas: HTMLCanvasElement, subject: Hillside) {
  // This keeps the cards off the GPU, so that its restart doesn't leave hundreds to paint again.
  pen = canvas.get_context("2d", will_read_frequently: true) else return
  match subject {
    :level(level) => paint_level(pen, level)
    :own(own) => paint_own(pen, own)
  }
}

// One of the six has two starts, so its card shows only the land. The skies take turns at morning
// and dusk, which sets each card apart from the next.
fn paint_level(pen: Pen, level: Level) {
  shown = Scene(level.hill(), snowy_day, start_of(level, :hare), is_dusk: Int(level) % 2 == 1)
  paint_land(pen, shown, Weather.of(shown))
}

// Two own hillsides may differ only in their start, so the card shows that, animals and all.
fn paint_own(pen: Pen, own: Own) {
  paint_still(pen, Scene(own.design.hill, 0, own.design.start))
}
