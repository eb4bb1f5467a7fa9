// Paints a scene on two canvases. The land takes the longest and seldom changes, so the animals and
// the falling snow are on a clear canvas in front of it.
import browser
import ../rules/hill { summit }
import ../rules/moves { Lynx, is_hidden }
import ../rules/square { Square, all_squares }
import ./air { draw_flying_fur, draw_leaves, draw_snowfall }
import ./animals { draw_alarm, draw_hare, draw_lynx, fur_color }
import ./backdrop { draw_backdrop }
import ./marks { draw_frame, draw_mark }
import ./motion { Bound, Life, Weather }
import ./paint { Pen, fill_oval }
import ./projection { Point, picture_height, picture_width }
import ./scene { Scene }
import ./terrain { draw_boulder, draw_terrace, on_square }

pub fn paint_land(pen: Pen, shown: Scene, weather: Weather) {
  prepare(pen)
  draw_backdrop(pen, weather.dusk, 1.0 - weather.snow_line / F64(summit))
  for place in all_squares {
    draw_terrace(pen, shown.hill, place, weather.snow_line)
    if not shown.hill.is_open(place) { draw_boulder(pen, shown.hill, place, weather.snow_line) }
    if shown.marks.get(place) is some(mark) {
      on_square(pen, shown.hill, place, () => draw_mark(pen, mark))
    }
  }
}

pub fn paint_animals(pen: Pen, shown: Scene, life: Life) {
  prepare(pen)
  draw_animals(pen, shown, life)
}

// A picture that never moves needs only one canvas. It's small, so the animals' squares are framed,
// or a hare that matches its ground would be lost.
pub fn paint_still(pen: Pen, shown: Scene) {
  paint_land(pen, shown, Weather.of(shown))
  for place in [shown.position.hare, shown.position.rust, shown.position.ash] {
    on_square(pen, shown.hill, place, () => draw_frame(pen))
  }

  draw_animals(pen, shown, Life(shown))
}

fn draw_animals(pen: Pen, shown: Scene, life: Life) {
  animals: List<(Lynx?, Bound)> = [(none, life.hare), (:rust, life.rust), (:ash, life.ash)]
  for (animal, bound) in animals.sorted_by(entry => entry.1.shadow().y.to_int_clamped(0, 999)) {
    if animal is some(lynx) {
      stand(pen, bound, life.hare.to.x < bound.shadow().x, () => draw_lynx(pen, lynx))
    } else {
      paint_hare(pen, shown, life)
    }
  }
}

pub fn paint_air(pen: Pen, life: Life) {
  draw_leaves(pen, 1.0 - life.snowfall * 3.0, life.clock)
  draw_snowfall(pen, life.snowfall, life.clock)
}

// How far a capture has gone when the lynx lands.
const landing = 0.38

// A hidden hare crouches and fades into the ground, and an exposed one sits up in alarm.
fn paint_hare(pen: Pen, shown: Scene, life: Life) {
  if life.capture > landing {
    spread = (life.capture - landing) / (1.0 - landing)
    draw_flying_fur(pen, life.hare.to, fur_color(life.whiteness), spread)
    return
  }

  is_exposed = not is_hidden(shown.hill, shown.day, shown.position)
  stand(pen, life.hare, life.hare.to.x < life.hare.from.x, () => {
    breath = (life.clock * 3.0).sin() * 0.015
    pen.scale(1, breath + if is_exposed { 1.05 } else { 0.92 })
    pen.global_alpha = if is_exposed { 1.0 } else { 0.85 }
    draw_hare(pen, life.whiteness)
    if is_exposed { draw_alarm(pen) }
  })
}

fn stand(pen: Pen, bound: Bound, faces_left: Bool, draw: fn()) {
  point = bound.shadow()
  pen.save()
  pen.translate(point.x + 6.0, point.y + 17.0)
  fill_oval(pen, "#1b142044", 0.0, 2.0, 29.0, 7.0)
  pen.translate(0, -bound.lift())
  pen.scale(if faces_left { -0.9 } else { 0.9 }, 0.9)
  draw()
  pen.restore()
}

fn prepare(pen: Pen) {
  scale = F64(pen.canvas.width) / picture_width
  pen.set_transform(scale, 0, 0, scale, 0, 0)
  pen.clear_rect(0, 0, picture_width, picture_height)
  pen.line_cap = :round
  pen.line_join = :round
}
