// What drifts through the air.
import browser
import math { tau }
import ./paint { Pen, fill_oval, scatter }
import ./projection { Point, picture_height, picture_width }

pub fn draw_snowfall(pen: Pen, strength: F64, clock: F64) {
  for flake in 0..(strength * 150.0).to_int_clamped(0, 150) {
    size = 1.0 + scatter(flake, 1) * 2.0
    point = drifting(flake, clock, size * 30.0)
    fill_oval(pen, "#ffffffd8", point.x, point.y, size, size)
  }
}

pub fn draw_leaves(pen: Pen, strength: F64, clock: F64) {
  for leaf in 0..(strength * 12.0).to_int_clamped(0, 12) {
    point = drifting(leaf + 200, clock, 26.0 + F64(leaf) * 2.0)
    tumble = (clock * 2.0 + F64(leaf)).sin().abs()
    fill_oval(
      pen,
      if leaf % 2 == 0 { "#e6a93c" } else { "#c85a2b" },
      point.x,
      point.y,
      4.5,
      0.6 + 2.2 * tumble,
    )
  }
}

fn drifting(seed: Int, clock: F64, speed: F64) -> Point {
  x = scatter(seed, 2) + (clock * speed * 0.35 + (clock + F64(seed)).sin() * 12.0) / picture_width
  y = scatter(seed, 3) + clock * speed / picture_height
  Point { x: (x - x.floor()) * picture_width, y: (y - y.floor()) * picture_height }
}

// Tufts fly out from a pounce as `spread` goes from 0 to 1.
pub fn draw_flying_fur(pen: Pen, center: Point, color: Str, spread: F64) {
  for tuft in 0..11 {
    angle = F64(tuft) / 11.0 * tau
    reach = (36.0 + scatter(tuft, 5) * 24.0) * spread.sqrt()
    (x, y) = (center.x + angle.cos() * reach, center.y + angle.sin() * reach * 0.55)
    fill_oval(pen, "#261a1690", x, y, 5.5, 3.6)
    fill_oval(pen, color, x, y, 4.5, 2.6)
  }
}
