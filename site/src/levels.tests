import ./rules/computer { choose_move }
import ./rules/game { Game }
import ./rules/hill { Shade }
import ./rules/model { Model }
import ./rules/refuges { refuges_on }
import ./rules/solver { solve }
import ./rules/square { all_squares }

test "the favored side can force a win on every hillside, but not before the last dusk" {
  set_time_limit(120s)
  level = Level.all[each(0..Level.all.size)]
  solution = solve(level.hill())
  for favored in Side.all {
    var record = Game(level.hill(), start_of(level, favored))
    first = record.now()
    expect [first.hare, first.rust, first.ash].all(place => record.hill.is_open(place))
    expect (solution.shortfall(0, first) == 0) == (favored == :hare)
    while not record.is_over() {
      expect record.play(choose_move(solution, record.turn(), record.now()))
    }

    expect record.winner() == favored and record.day() == record.hill.days() - 1
  }
}

test "a second solver finds the same refuges, for every hillside, day, coat and pair of lynxes" {
  set_time_limit(120s)
  slope = Level.all[each(0..Level.all.size)].hill()
  (solution, expected) = (solve(slope), Model(slope))
  for day in 0..slope.days() {
    for coat in Shade.all {
      for rust in all_squares {
        for ash in all_squares {
          morning = Position { hare: 0, coat, rust, ash }
          expect refuges_on(solution, day, morning) == expected.refuges(day, morning)
        }
      }
    }
  }
}
