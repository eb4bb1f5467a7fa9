// Where the hill's squares fall in the picture. It's seen from the front and a little to the right.
import ../rules/hill { Hill }
import ../rules/square { Square, column_of, row_of }

pub const picture_width = 840.0
pub const picture_height = 720.0

pub data Point { x: F64, y: F64 }

// How far one column, one row and one level of height move a point.
pub const across = Point { x: 94.0, y: 13.0 }
pub const downhill = Point { x: -22.0, y: 60.0 }
pub const terrace_height = 16.0

const origin = Point { x: 157.0, y: 238.0 }

pub fn Point.plus(self, step: Point, times: F64 = 1.0) -> Point {
  Point { x: @x + step.x * times, y: @y + step.y * times }
}

// The corners go clockwise from the far left one.
pub fn corners_of(slope: Hill, place: Square) -> [Point; 4] {
  base = origin.plus(across, times: F64(column_of(place))).plus(downhill, times: F64(row_of(place)))
  first = Point { ..base, y: base.y - terrace_height * F64(slope.height(place)) }
  [first, first.plus(across), first.plus(across).plus(downhill), first.plus(downhill)]
}

pub fn center_of(slope: Hill, place: Square) -> Point {
  corners_of(slope, place)[0].plus(across, times: 0.5).plus(downhill, times: 0.5)
}
