// Draws a hillside at random. The dice propose ground and weather, and the solver picks the start.
import math { tau }
import random { Rng }
import ./draft { Draft }
import ./rules/design { Design }
import ./rules/hill { Forecast, Height, Hill, Plot, SnowLine, summit }
import ./rules/moves { Position, Side }
import ./rules/refuges { is_refuge, refuges_on }
import ./rules/solver { Solution, favored_by, solve }
import ./rules/square { all_squares, column_of, columns, row_of, square_count }
import ./rules/survival { can_survive }

spec fn suits(slope: Hill, start: Position, side: Side) -> Bool {
  6 <= slope.days() <= 12
    and start.coat == :brown
    and can_survive(slope, 0, start) == (side == :hare)
    and 10 <= all_squares.count(place => is_refuge(slope, 0, start, place)) <= 25
    // A hare that plays well isn't caught before day 3.
    and can_survive(first_two_days(slope), 0, start)
}

fn first_two_days(slope: Hill) -> Hill {
  require slope.days() >= 2

  Hill { ..slope, forecast: slope.forecast[..2] }
}

pub fn draw(seed: Int, side: Side) -> Draft {
  claim suits(result.design.hill, result.design.start, side) and result.solution is not none

  var dice = random.new(seed)
  loop {
    solved = solve(Hill { plots: draw_ground(edit dice), forecast: draw_forecast(edit dice) })
    var found = Draft(find_start(solved, side, edit dice) else continue)
    found.learn(solved)
    return found
  }
}

// The ground falls about a level a row and never climbs on the way down. A wave across it makes a
// ridge or a gully, which may run aslant.
fn draw_ground(edit dice: Rng) -> List<Plot> {
  claim result.size == square_count

  (swell, bend, slant) = (0.5 + dice.float() * 0.7, 0.5 + dice.float() * 0.4, dice.float() - 0.5)
  phase = dice.float() * tau
  var plots = List<Plot>()
  for place in 0..square_count {
    (column, row) = (F64(column_of(place)), F64(row_of(place)))
    level = 6.3 - row + swell * (phase + bend * column + slant * row).sin()
    highest = if place < columns { summit } else { plots[place - columns].height }
    plots.push(Plot { height: Height(level.round().to_int_clamped(1, highest)) })
  }

  for place in dice.sample(all_squares, 2 + dice.below(4)) { plots[place].has_boulder = true }
  plots
}

// The snow comes down by fits and starts, and ends by covering everything, as it does on the six.
fn draw_forecast(edit dice: Rng) -> Forecast {
  claim 6 <= result.size <= 12

  days = 6 + dice.below(7)
  List.filled_by(days, day => {
    if day == 0 { return SnowLine(summit - dice.below(2)) }
    if day == days - 1 { return SnowLine(0) }
    SnowLine(5 - 3 * day / days + dice.below(5) - 2)
  })
}

fn find_start(solved: Solution, side: Side, edit dice: Rng) -> Design? {
  require 6 <= solved.hill.days() <= 12
  claim if result is some(found) {
    found.hill == solved.hill and suits(found.hill, found.start, side)
  }

  opening = solve(first_two_days(solved.hill))
  for _ in 0..2000 {
    [hare, rust, ash] = dice.sample(all_squares, 3) else panic("there are three squares")
    start = Position { hare, rust, ash }
    if favored_by(solved, start) != side or favored_by(opening, start) != :hare { continue }
    if not 10 <= refuges_on(solved, 0, start).size <= 25 { continue }
    return Design.checked(solved.hill, start) else continue
  }

  none
}
