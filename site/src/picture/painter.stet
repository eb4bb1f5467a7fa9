// Paints a whole scene, from the back to the front.
import browser
import ../rules/hill { summit }
import ../rules/moves { Lynx }
import ../rules/square { all_squares }
import ./animals { draw_hare, draw_lynx }
import ./backdrop { draw_backdrop }
import ./marks { draw_mark }
import ./paint { Pen, fill_oval }
import ./projection { Point, center_of, picture_width }
import ./scene { Scene }
import ./terrain { draw_boulder, draw_terrace, on_square }

pub fn draw_scene(pen: Pen, shown: Scene) {
  scale = F64(pen.canvas.width) / picture_width
  pen.set_transform(scale, 0, 0, scale, 0, 0)
  pen.line_cap = :round
  pen.line_join = :round
  snow_line = F64(shown.hill.forecast[shown.day])
  draw_backdrop(pen, if shown.is_dusk { 1.0 } else { 0.0 }, 1.0 - snow_line / F64(summit))
  for place in all_squares {
    draw_terrace(pen, shown.hill, place, snow_line)
    if shown.marks.get(place) is some(mark) {
      on_square(pen, shown.hill, place, () => draw_mark(pen, mark))
    }
  }

  for place in all_squares {
    if not shown.hill.is_open(place) { draw_boulder(pen, shown.hill, place, snow_line) }
    center = center_of(shown.hill, place)
    if shown.position.hare == place {
      stand_at(pen, center, () => draw_hare(pen, F64(Int(shown.position.coat)) / 2.0))
    }

    for lynx in Lynx.all {
      if shown.position.square_of(lynx) == place {
        stand_at(pen, center, () => draw_lynx(pen, lynx))
      }
    }
  }
}

fn stand_at(pen: Pen, point: Point, draw: fn()) {
  pen.save()
  pen.translate(point.x, point.y + 10.0)
  fill_oval(pen, "#1b142044", 0.0, 2.0, 31.0, 8.0)
  draw()
  pen.restore()
}
