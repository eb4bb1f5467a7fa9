// The sky, the mountains and the forest behind the hill.
import browser
import ./paint { Pen, fill_oval, fill_polygon, fill_shape, mix, scatter }
import ./projection { Point, picture_height, picture_width }

const spruce = "M0 -60 L9 -40 L5 -41 L14 -21 L8 -22 L19 0 L-19 0 L-8 -22 L-14 -21 L-5 -41 L-9 -40Z"

// `dusk` goes from 0 in the morning to 1, and `winter` from 0 with no snow to 1.
pub fn draw_backdrop(pen: Pen, dusk: F64, winter: F64) {
  draw_sky(pen, dusk)
  draw_ridge(pen, mix(mix("#a9b4cc", "#e4ebf5", winter), "#7d6694", dusk * 0.8), 1, 135.0)
  draw_ridge(pen, mix(mix("#8496b0", "#b9c8dc", winter), "#55507f", dusk * 0.8), 2, 190.0)
  haze = mix(mix("#66808f", "#9db2c4", winter), "#3f4569", dusk * 0.8)
  for row in 0..9 {
    draw_trees(pen, mix(haze, "#13202b", F64(row) / 8.0), row, 240.0 + F64(row) * 62.0)
  }
}

fn draw_sky(pen: Pen, dusk: F64) {
  sky = pen.create_linear_gradient(0, 0, 0, 150)
  sky.add_color_stop(0, mix("#9cc3e4", "#41447c", dusk))
  sky.add_color_stop(1, mix("#fbe8cd", "#f5a06c", dusk))
  pen.fill_style = sky
  pen.fill_rect(0, 0, picture_width, picture_height)
  sun_y = 52.0 + 42.0 * dusk
  for radius in [64.0, 42.0] { fill_oval(pen, "#fff3d022", 715.0, sun_y, radius, radius) }
  fill_oval(pen, mix("#fffbea", "#ffd79a", dusk), 715.0, sun_y, 25.0, 25.0)
}

fn draw_ridge(pen: Pen, color: Str, seed: Int, base: F64) {
  var outline = List.filled_by(15, peak => {
    rise = scatter(seed, peak) * 42.0 + F64(peak % 2) * 26.0
    Point { x: F64(peak) * picture_width / 14.0, y: base - rise }
  })

  outline.push(Point { x: picture_width, y: base + 70.0 })
  outline.push(Point { x: 0.0, y: base + 70.0 })
  fill_polygon(pen, color, outline)
}

fn draw_trees(pen: Pen, color: Str, row: Int, base: F64) {
  spacing = 22.0 + F64(row) * 3.0
  for tree in 0..=(picture_width / spacing).to_int_clamped(0, 99) {
    size = spacing / 34.0 + scatter(row, tree) * 0.4
    pen.save()
    pen.transform(size, 0, 0, size, (F64(tree) + scatter(tree, row) * 0.6) * spacing, base + 1.0)
    fill_shape(pen, color, spruce)
    pen.restore()
  }

  pen.fill_style = color
  pen.fill_rect(0, base, picture_width, 64)
}
