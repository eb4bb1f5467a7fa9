// The terraces, and the snow and boulders on them.
import browser
import ../rules/hill { Hill, summit }
import ../rules/square { Square }
import ./paint { Pen, fill_oval, fill_polygon, fill_shape, mix, scatter, stroke_shape }
import ./projection { Point, across, center_of, corners_of, downhill, full_terrace, terrace_height }

// This is 0 for brown ground, 0.5 for patchy and 1 for white. It's in between while the snow moves.
pub fn snow_cover(height: Int, snow_line: F64) -> F64 {
  ((F64(height) - snow_line + 1.0) / 2.0).clamp(0.0, 1.0)
}

// Lets `draw` paint on a square as though it lay flat, from (0, 0) to (100, 100).
pub fn on_square(pen: Pen, slope: Hill, place: Square, draw: fn()) {
  corner = corners_of(slope, place)[0]
  pen.save()
  pen.transform(across.x, across.y, downhill.x, downhill.y, corner.x, corner.y)
  pen.scale(0.01, 0.01)
  draw()
  pen.restore()
}

pub fn draw_terrace(pen: Pen, slope: Hill, place: Square, snow_line: F64) {
  height = slope.height(place)
  cover = snow_cover(height, snow_line)
  [_, far_right, near_right, near_left] = corners_of(slope, place)
  depth = terrace_height(slope) * F64(height) + full_terrace
  frost = cover * 2.0 - 1.0
  draw_bank(pen, "#553a28", near_left, near_right, depth)
  draw_bank(pen, "#3c2a20", near_right, far_right, depth)
  draw_bank(pen, mix("#73502e", "#b4c5dd", frost), near_left, near_right, 5.0 + 6.0 * cover)
  draw_bank(pen, mix("#593d25", "#93a7c5", frost), near_right, far_right, 5.0 + 6.0 * cover)
  on_square(pen, slope, place, () => {
    draw_turf(pen, place, height)
    draw_snow(pen, place, cover)
    stroke_shape(pen, mix("#6d4a28", "#aebdd6", frost), 1.5, "M0 0H100V100H0Z")
  })
}

fn draw_bank(pen: Pen, color: Str, from: Point, to: Point, depth: F64) {
  drop = Point { x: 0.0, y: depth }
  fill_polygon(pen, color, [from, to, to.plus(drop), from.plus(drop)])
}

fn draw_turf(pen: Pen, place: Square, height: Int) {
  pen.fill_style =
    mix("#8e6233", "#b3854a", F64(height) / F64(summit) * 0.7 + scatter(place, 0) * 0.3)
  pen.fill_rect(0, 0, 100, 100)
  for tuft in 0..4 {
    x = 14.0 + scatter(place, tuft + 10) * 72.0
    y = 38.0 + scatter(place, tuft + 20) * 54.0
    stroke_shape(pen, "#d5ae66", 1.5, "M{x} {y}l-4 -8m4 8l2 -12m-2 12l7 -8")
    fill_oval(pen, if tuft % 2 == 0 { "#b04f26" } else { "#744c28" }, y, x, 3.2, 2.4)
  }
}

// Each drift is a center and a radius.
const drifts = [(70.0, 27.0, 19.0), (25.0, 62.0, 17.0), (72.0, 76.0, 16.0), (38.0, 25.0, 8.0)]

fn draw_snow(pen: Pen, place: Square, cover: F64) {
  if cover <= 0.0 { return }
  growth = min(cover * 2.0, 1.0)
  pen.fill_style = "rgb(240 245 251 / {cover * cover})"
  pen.fill_rect(0, 0, 100, 100)
  for index, (x, y, radius) in drifts {
    for lobe in 0..3 {
      shift_x = (scatter(place, index * 3 + lobe) - 0.5) * radius * 1.2
      shift_y = (scatter(place, index * 3 + lobe + 40) - 0.5) * radius * 1.2
      fill_oval(
        pen,
        "#f0f5fb",
        x + shift_x,
        y + shift_y,
        radius * growth * 0.85,
        radius * growth * 0.7,
      )
    }
  }

  pen.global_alpha = max(cover * 2.0 - 1.0, 0.0)
  ripple = "M{18.0 + scatter(place, 7) * 35.0} {60.0 + scatter(place, 8) * 26.0}q12 -7 28 -1"
  stroke_shape(pen, "#d3deee", 2.5, ripple)
  pen.global_alpha = 1
}

pub fn draw_boulder(pen: Pen, slope: Hill, place: Square, snow_line: F64) {
  center = center_of(slope, place)
  pen.save()
  pen.translate(center.x, center.y + 8.0)
  pen.scale(1, 0.9 + scatter(place, 3) * 0.25)
  fill_oval(pen, "#1b142055", 3.0, 4.0, 41.0, 14.0)
  fill_shape(pen, "#777c87", "M-37 2L-32 -24L-14 -42L13 -44L31 -26L37 1L16 13L-18 11Z")
  fill_shape(pen, "#575b69", "M31 -26L37 1L16 13L9 -20Z")
  fill_shape(pen, "#9a9fa8", "M-32 -24L-14 -42L13 -44L31 -26L9 -20Z")
  fill_oval(pen, "#929b62", -19.0, -6.0, 7.0, 4.0)
  pen.global_alpha = snow_cover(slope.height(place), snow_line)
  fill_shape(
    pen,
    "#fbfdff",
    "M-34 -23L-15 -44L14 -46L33 -25Q24 -17 14 -21Q4 -12 -8 -20Q-22 -15 -34 -23Z",
  )
  pen.restore()
}

test "the snow that's painted is the snow that the rules use" {
  (height, line) = (each(1..=summit), each(0..=summit))
  expect snow_cover(height, F64(line)) * 2.0 == F64(Int(hill.shade_at(height, line)))
}
