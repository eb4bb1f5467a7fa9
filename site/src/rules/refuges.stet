// What's known about a game in hindsight.
import ./game { Game }
import ./hill { Hill, Shade }
import ./moves { Position }
import ./solver { Solution }
import ./square { Square, all_squares }
import ./survival { can_survive }

// Whether the hare could have woken here that day, with its coat and the lynxes as they are in
// `morning`, and then have lived to the end against any play.
pub spec fn is_refuge(slope: Hill, day: Int, morning: Position, place: Square) -> Bool {
  require 0 <= day < slope.days()

  slope.is_open(place) and can_survive(slope, 2 * day, Position { ..morning, hare: place })
}

pub fn refuges_on(solution: Solution, day: Int, morning: Position) -> List<Square> {
  require 0 <= day < solution.hill.days()
  claim every place: Square {
    result.has(place) == is_refuge(solution.hill, day, morning, place)
  }

  claim result.size == all_squares.count(place => is_refuge(solution.hill, day, morning, place))
  claim not result.has(morning.rust) and not result.has(morning.ash)

  all_squares.filter(place => {
    solution.hill.is_open(place)
      and solution.shortfall(2 * day, Position { ..morning, hare: place }) == 0
  })
}

// All that one map shows. Its refuges are for its own hill, day, coat and lynxes.
pub type Morning {
  pub readonly hill: Hill,
  pub readonly key day: Int,
  pub readonly position: Position,
  pub readonly refuges: List<Square>,
}
  claim 0 <= @day < @hill.days()
  claim every place: Square {
    @refuges.has(place) == is_refuge(@hill, @day, @position, place)
  }
  // They're in order, so none is counted twice.
  claim every later in 1..@refuges.size { @refuges[later - 1] < @refuges[later] }

pub fn Morning.count(self) -> Text { @refuges.size.with_noun("refuge", "refuges") }

// The position on that morning of a game, but in `coat` if there's one.
pub spec fn woke_in(record: Game, day: Int, coat: Shade?) -> Position {
  require 0 <= 2 * day <= record.turn()

  match coat {
    some(other) => Position { ..record.positions[2 * day], coat: other }
    none => record.positions[2 * day]
  }
}

pub fn morning_of(solution: Solution, record: Game, day: Int, coat: Shade?) -> Morning {
  proved require solution.hill == record.hill and 0 <= day <= record.day()
  claim result.hill == record.hill and result.day == day
  claim result.position == woke_in(record, day, coat)

  real = record.positions[2 * day]
  position = Position { ..real, coat: coat else real.coat }
  Morning { hill: record.hill, day, position, refuges: refuges_on(solution, day, position) }
}

// The turns on which a side could have made sure of winning, and let the chance go.
pub fn slips(solution: Solution, record: Game) -> List<Int> {
  require solution.hill == record.hill
  claim every turn in 0..record.turn() {
    result.has(turn)
      == (can_survive(solution.hill, turn, record.positions[turn])
        != can_survive(solution.hill, turn + 1, record.positions[turn + 1]))
  }

  // The latest comes last.
  claim every turn in result {
    0 <= turn < record.turn() and turn <= result[result.size - 1]
  }

  List.filled_by(record.turn(), turn => Int(turn)).filter(turn => {
    was_safe = solution.shortfall(turn, record.positions[turn]) == 0
    is_safe = solution.shortfall(turn + 1, record.positions[turn + 1]) == 0
    was_safe != is_safe
  })
}
