// What's known about a game in hindsight.
import ./game { Game }
import ./moves { Position }
import ./solver { Solution }
import ./square { Square, all_squares }
import ./survival { can_survive }

// The squares on which the hare could have woken that day, with its coat and the lynxes as they are
// in `morning`, and then have lived to the end against any play.
pub fn refuges_on(solution: Solution, day: Int, morning: Position) -> List<Square> {
  require 0 <= day < solution.hill.days()
  claim every place: Square {
    result.has(place)
      == (solution.hill.is_open(place)
        and can_survive(solution.hill, 2 * day, Position { ..morning, hare: place }))
  }

  claim not result.has(morning.rust) and not result.has(morning.ash)

  all_squares.filter(place => {
    solution.hill.is_open(place)
      and solution.shortfall(2 * day, Position { ..morning, hare: place }) == 0
  })
}

// The turns on which a side could have made sure of winning, and let the chance go.
pub fn slips(solution: Solution, record: Game) -> List<Int> {
  require solution.hill == record.hill
  claim every turn in 0..record.turn() {
    result.has(turn)
      == (can_survive(solution.hill, turn, record.positions[turn])
        != can_survive(solution.hill, turn + 1, record.positions[turn + 1]))
  }

  List.filled_by(record.turn(), turn => Int(turn)).filter(turn => {
    was_safe = solution.shortfall(turn, record.positions[turn]) == 0
    is_safe = solution.shortfall(turn + 1, record.positions[turn + 1]) == 0
    was_safe != is_safe
  })
}
