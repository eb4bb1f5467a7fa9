import ./rules/computer { choose_move }
import ./rules/game { Game }
import ./rules/solver { solve }

test "the favored side can force a win on every hillside, but not before the last dusk" {
  set_time_limit(120s)
  level = Level.all[each(0..Level.all.size)]
  solution = solve(level.hill())
  for favored in Side.all {
    var record = Game(level.hill(), start_of(level, favored))
    first = record.now()
    expect [first.hare, first.rust, first.ash].all(place => record.hill.is_open(place))
    expect (solution.shortfall(0, first) == 0) == (favored == :hare)
    while not record.is_over() {
      expect record.play(choose_move(solution, record.turn(), record.now()))
    }

    expect record.winner() == favored and record.day() == record.hill.days() - 1
  }
}
