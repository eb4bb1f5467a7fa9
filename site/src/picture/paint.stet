// Small tools that every part of the picture uses.
import browser
import math { tau }
import ./projection { Point }

pub type Pen = CanvasRenderingContext2D

// Mixes two colors that are written as #rrggbb. An amount of 0 gives the first, and 1 gives the
// second.
pub fn mix(first: Str, second: Str, amount: F64) -> Text {
  share = amount.clamp(0.0, 1.0)
  var mixed = "#"
  for at in [1, 3, 5] {
    level = channel(first, at) * (1.0 - share) + channel(second, at) * share
    mixed.add(level.round().to_int_clamped(0, 255).hex(2))
  }

  mixed
}

fn channel(color: Str, at: Int) -> F64 {
  F64(color[at..at + 2].parse_digits(16) else panic("a color is written in hex"))
}

expect mix("#0010ff", "#1030ff", 0.5) == "#0820ff"
expect mix("#102030", "#ffffff", -1.0) == "#102030"

// A number from 0 to 1 that looks random, but is the same in every frame.
pub fn scatter(seed: Int, index: Int) -> F64 {
  wave = (F64(seed) * 127.1 + F64(index) * 311.7).sin() * 43758.5453
  wave - wave.floor()
}

pub fn fill_oval(pen: Pen, color: Str, x: F64, y: F64, radius_x: F64, radius_y: F64) {
  pen.fill_style = color
  pen.begin_path()
  pen.ellipse(x, y, radius_x, radius_y, 0, 0, tau)
  pen.fill()
}

pub fn fill_polygon(pen: Pen, color: Str, points: [Point]) {
  pen.fill_style = color
  pen.begin_path()
  for point in points { pen.line_to(point.x, point.y) }
  pen.fill()
}

// A shape is written as an SVG path.
pub fn fill_shape(pen: Pen, color: Str, shape: Str) {
  pen.fill_style = color
  pen.fill(Path2D(shape), :nonzero)
}

pub fn stroke_shape(pen: Pen, color: Str, width: F64, shape: Str) {
  pen.stroke_style = color
  pen.line_width = width
  pen.stroke(Path2D(shape))
}
