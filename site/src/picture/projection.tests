import ../levels { Level }
import ../rules/hill { Height, Plot }

test "the six hillsides aren't flattened" {
  for level in Level.all { expect terrace_height(level.hill()) == 16.0 }
}

// Where two squares overlap, the later one is painted in front.
pub fn square_seen_at(slope: Hill, point: Point) -> Square? {
  area = across.x * downhill.y - across.y * downhill.x
  all_squares.last_where(place => {
    Point { x, y } = point.plus(corners_of(slope, place)[0], times: -1.0)
    0.0 < x * downhill.y - y * downhill.x < area and 0.0 < y * across.x - x * across.y < area
  })
}

// Three quarters of each square's width and depth, which take in its middle and its number.
fn check_in_sight(height: fn(Int) -> Height) {
  slope = Hill { plots: List.filled_by(42, place => Plot { height: height(place) }), forecast: [0] }
  for place in all_squares {
    for (right, down) in [(0.05, 0.05), (0.8, 0.05), (0.5, 0.5), (0.05, 0.8), (0.8, 0.8)] {
      point = corners_of(slope, place)[0].plus(across, times: right).plus(downhill, times: down)
      expect square_seen_at(slope, point) == place
      expect 0.0 < point.x < picture_width and 0.0 < point.y < picture_height
    }
  }
}

test "most of every square is in sight, on any ground" (heights: [Height; 42]) {
  check_in_sight(place => heights[place])
}

test "most of every square is in sight, beside a cliff, a ramp or a pit" {
  check_in_sight(place => if place % 2 == 0 { 7 } else { 1 })
  check_in_sight(place => if place % 7 > 3 { 7 } else { 1 })
  check_in_sight(place => if place / 7 > 3 { 7 } else { 1 })
  check_in_sight(place => if place == 17 { 1 } else { 7 })
  check_in_sight(place => 1 + place / 7)
  check_in_sight(place => min(7, 1 + place / 7 + place % 7 * 4))
}
