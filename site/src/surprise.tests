import ./picture/projection { full_terrace, terrace_height }
import ./rules/computer { choose_move }
import ./rules/game { Game }
import ./rules/model { Model }

test "a surprise suits its side by the second solver, and plays out that way" {
  set_time_limit(120s)
  (seed, side) = (each(0..12), each(Side.hare, Side.lynxes))
  drawn = draw(seed, side)
  Design { hill: slope, start } = drawn.design
  refuges = Model(slope).refuges(0, start)
  expect 6 <= slope.days() <= 12 and 10 <= refuges.size <= 25
  expect start.coat == :brown and refuges.has(start.hare) == (side == :hare)
  solved = drawn.solution else panic("a surprise comes solved")
  var record = Game(slope, start)
  while not record.is_over() {
    expect record.play(choose_move(solved, record.turn(), record.now()))
  }

  expect record.winner() == side and record.day() >= 2
}

test "the ground runs downhill with no cliffs, has a few boulders, and isn't drawn flatter" (
  seed: u32,
) {
  var dice = random.new(seed)
  slope = Hill { plots: draw_ground(edit dice), forecast: draw_forecast(edit dice) }
  for place in all_squares {
    if row_of(place) > 0 {
      expect 0 <= slope.height(place - columns) - slope.height(place) <= 2
    }

    if column_of(place) > 0 {
      expect (slope.height(place - 1) - slope.height(place)).abs() <= 2
    }

    if row_of(place) == 5 {
      expect slope.height(column_of(place)) - slope.height(place) >= 3
    }
  }

  expect 2 <= slope.plots.count(plot => plot.has_boulder) <= 5
  expect terrace_height(slope) == full_terrace
}
