// The moves as README.md gives them. Every other proof rests on `is_legal` and `Position.after`, so
// these hold them to the rules in other terms, and share no helper with them but the proved
// `ground`.
import ./hill { Hill, Shade }
import ./moves { Lynx, Position, is_legal }
import ./square { Square }

// Whether the hill has a square here, with no boulder on it.
spec fn is_clear(slope: Hill, column: Int, row: Int) -> Bool {
  0 <= column < 7 and 0 <= row < 6 and not slope.plots[7 * row + column].has_boulder
}

// A leap has three shapes: to a neighbor, straight over a clear one, or round a clear corner.
spec fn is_leap(slope: Hill, from: Square, to: Square) -> Bool {
  (column, row) = (from % 7, from / 7)
  (right, down) = (to % 7 - column, to / 7 - row)
  is_clear(slope, column + right, row + down) and match (right.abs(), down.abs()) {
    (0, 1) | (1, 0) => true
    (0, 2) | (2, 0) => is_clear(slope, column + right / 2, row + down / 2)
    (1, 1) => is_clear(slope, column + right, row) or is_clear(slope, column, row + down)
    else => false
  }
}

pub proof fn either_side_may_rest(slope: Hill, turn: Int, now: Position) {
  require 0 <= turn < 2 * slope.forecast.size
  claim is_legal(slope, turn, now, :rest)
  claim now.after(:rest) == now
}

pub proof fn hare_molts_one_shade(slope: Hill, turn: Int, now: Position, coat: Shade) {
  require 0 <= turn < 2 * slope.forecast.size
  claim is_legal(slope, turn, now, :molt(coat))
    == (turn % 2 == 0 and (now.coat == :patchy) != (coat == :patchy))
  claim now.after(:molt(coat)) == Position { ..now, coat }
}

pub proof fn hare_hops_one_square(slope: Hill, turn: Int, now: Position, to: Square) {
  require 0 <= turn < 2 * slope.forecast.size

  spec is_sideways = to / 7 == now.hare / 7 and (to == now.hare - 1 or to == now.hare + 1)
  spec is_up_or_down = to == now.hare - 7 or to == now.hare + 7
  spec is_free = not slope.plots[to].has_boulder and to != now.rust and to != now.ash
  claim is_legal(slope, turn, now, :hop(to))
    == (turn % 2 == 0 and (is_sideways or is_up_or_down) and is_free)
  claim now.after(:hop(to)) == Position { ..now, hare: to }
}

pub proof fn one_lynx_leaps(slope: Hill, turn: Int, now: Position, lynx: Lynx, to: Square) {
  require 0 <= turn < 2 * slope.forecast.size

  spec from = if lynx == :rust { now.rust } else { now.ash }
  spec is_free =
    to != now.rust and to != now.ash and (to != now.hare or slope.ground(turn / 2, to) != now.coat)
  claim is_legal(slope, turn, now, :leap(lynx, to))
    == (turn % 2 == 1 and is_leap(slope, from, to) and is_free)
  claim now.after(:leap(:rust, to)) == Position { ..now, rust: to }
  claim now.after(:leap(:ash, to)) == Position { ..now, ash: to }
}
