// Where the hill's squares fall in the picture. It's seen from the front and a little to the right.
import ../rules/hill { Hill }
import ../rules/square { Square, all_squares, column_of, columns, row_of }

pub const picture_width = 840.0
pub const picture_height = 720.0

pub data Point { x: F64, y: F64 }

// How far one column and one row move a point.
pub const across = Point { x: 94.0, y: 13.0 }
pub const downhill = Point { x: -22.0, y: 60.0 }

// How far one level of height lifts a square, unless the ground is drawn flatter.
pub const full_terrace = 16.0

// How far a square may rise over the one behind it, and the one to its left, which it partly hides.
const most_over_far = 8.0
const most_over_left = 32.0

const origin = Point { x: 157.0, y: 238.0 }

pub fn Point.plus(self, step: Point, times: F64 = 1.0) -> Point {
  Point { x: @x + step.x * times, y: @y + step.y * times }
}

// How far one level of height lifts a square of this hill, so that every square stays in sight.
pub fn terrace_height(slope: Hill) -> F64 {
  var lift = full_terrace
  for place in all_squares {
    over_far = if row_of(place) > 0 {
      slope.height(place) - slope.height(place - columns)
    } else {
      0
    }

    over_left = if column_of(place) > 0 { slope.height(place) - slope.height(place - 1) } else { 0 }
    if over_far > 0 { lift = min(lift, most_over_far / F64(over_far)) }
    if over_left > 0 { lift = min(lift, most_over_left / F64(over_left)) }
  }

  lift
}

// The corners go clockwise from the far left one.
pub fn corners_of(slope: Hill, place: Square) -> [Point; 4] {
  base = origin.plus(across, times: F64(column_of(place))).plus(downhill, times: F64(row_of(place)))
  first = Point { ..base, y: base.y - terrace_height(slope) * F64(slope.height(place)) }
  [first, first.plus(across), first.plus(across).plus(downhill), first.plus(downhill)]
}

pub fn center_of(slope: Hill, place: Square) -> Point {
  corners_of(slope, place)[0].plus(across, times: 0.5).plus(downhill, times: 0.5)
}
