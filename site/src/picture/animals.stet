// The animals. Each is drawn facing right, with its feet at (0, 0).
import browser
import ../rules/moves { Lynx }
import ./paint { Pen, fill_oval, fill_shape, mix, stroke_shape }

const ink = "#261a16"
const white_fur = "#fffefa"

const hare_body =
  "M-24 -4C-30 -22 -16 -36 0 -34C10 -33 18 -28 19 -18C20 -10 17 -6 18 -3L23 -1Q24 2 19 2H-18Z"

const hare_head = "M8 -36C8 -46 20 -49 26 -43C31 -39 34 -34 32 -31C29 -26 12 -24 8 -36Z"
const far_ear = "M18 -44C13 -56 14 -66 18 -71C24 -65 25 -54 23 -43Z"
const near_ear = "M13 -41C4 -50 1 -61 3 -68C12 -63 18 -54 18 -43Z"
const hare_tail = "M-31 -12a6 6 0 1 1 0 .1Z"

// The winter coat comes in as patches, each of which is a center and a radius.
const fur_patches = [
  (-17.0, -22.0, 9.0), (12.0, -12.0, 9.0), (-9.0, -3.0, 8.0), (1.0, -30.0, 5.0), (12.0, -57.0, 9.0),
]

// `whiteness` is 0 for a brown coat, 0.5 for a patchy one and 1 for a white one.
pub fn fur_color(whiteness: F64) -> Text { mix("#946236", white_fur, whiteness * 2.0 - 1.0) }

pub fn draw_hare(pen: Pen, whiteness: F64) {
  silhouette = "{hare_tail}{hare_body}{far_ear}{hare_head}{near_ear}"
  draw_outlined(pen, fur_color(whiteness), silhouette)
  pen.save()
  pen.clip(Path2D(silhouette), :nonzero)
  for (x, y, radius) in fur_patches {
    fill_oval(pen, white_fur, x, y, radius * whiteness * 2.2, radius * whiteness * 1.8)
  }

  fill_oval(pen, white_fur, -29.0, -12.0, 5.0, 7.0)
  fill_oval(pen, ink, 10.0, -71.0, 16.0, 7.0)
  pen.restore()
  stroke_shape(pen, "#dd9f94", 2.4, "M7 -59Q9 -52 13 -47")
  stroke_shape(pen, "{ink}70", 1.4, "M-12 -21C0 -23 5 -10 -2 -4H6Q9 -2 7 1")
  fill_oval(pen, ink, 22.5, -38.0, 2.4, 2.6)
  fill_oval(pen, "white", 23.2, -39.0, 0.8, 0.8)
  fill_oval(pen, "#b5645f", 31.8, -33.0, 1.7, 1.4)
}

pub fn draw_alarm(pen: Pen) {
  draw_outlined(pen, "#ff5a4d", "M36 -72H43L41 -57H38ZM37 -50a2.5 2.5 0 1 1 0 .1Z")
}

const lynx_far_legs = "M-20 -24H-9L-13 -10L-12 -4Q-5 -3 -7 0H-19ZM6 -24H15L12 -4Q18 -3 16 0H5Z"
const lynx_tail = "M-28 -33L-39 -39Q-42 -46 -35 -46L-24 -39Z"
const lynx_body = "M-32 -28C-32 -44 -14 -42 0 -40L22 -44Q30 -30 26 -18V-3Q34 -2 32 3H18L15 -18Q0 -14 -15 -20L-24 -9V-3Q-16 -2 -18 3H-31L-33 -11Q-30 -18 -32 -28Z"

const lynx_spots = [
  (-24.0, -31.0), (-16.0, -35.0), (-14.0, -27.0), (-6.0, -33.0), (-3.0, -24.0), (-25.0, -21.0),
  (21.0, -16.0),
]

pub fn draw_lynx(pen: Pen, lynx: Lynx) {
  fur = if lynx == :rust { "#e08543" } else { "#a3abb8" }
  dark_fur = mix(fur, ink, 0.4)
  draw_outlined(pen, dark_fur, lynx_far_legs)
  draw_outlined(pen, fur, "{lynx_tail}{lynx_body}")
  fill_oval(pen, ink, -37.0, -42.5, 4.0, 4.0)
  for (x, y) in lynx_spots { fill_oval(pen, dark_fur, x, y, 2.0, 1.6) }
  pen.save()
  pen.translate(22, -44)
  draw_lynx_face(pen, fur)
  pen.restore()
}

fn draw_lynx_face(pen: Pen, fur: Str) {
  draw_outlined(pen, "#f8efe0", "M-13 -4H13L19 8L13 8L11 17L5 11H-5L-11 17L-13 8L-19 8Z")
  draw_outlined(pen, fur, "M-13 -3L-12 -21L-4 -12H4L12 -21L13 -3Q13 10 0 11Q-13 10 -13 -3Z")
  stroke_shape(pen, ink, 2.2, "M-12 -21l-1 -8M12 -21l1 -8M-10 -14l1 3M10 -14l-1 3")
  fill_oval(pen, "#f8efe0", 0.0, 6.0, 6.5, 4.6)
  for x in [-5.6, 5.6] {
    fill_oval(pen, ink, x, -2.6, 3.8, 2.8)
    fill_oval(pen, "#ffe066", x, -2.1, 2.8, 2.0)
    fill_oval(pen, ink, x, -2.3, 1.0, 2.1)
  }

  fill_shape(pen, ink, "M-2.4 2.4H2.4L0 5.4Z")
  stroke_shape(pen, ink, 0.9, "M-3.5 7.5Q0 8.5 0 5Q0 8.5 3.5 7.5")
}

// The fill goes on top, so that the parts of a shape share one outline.
fn draw_outlined(pen: Pen, color: Str, shape: Str) {
  stroke_shape(pen, ink, 3.2, shape)
  fill_shape(pen, color, shape)
}
