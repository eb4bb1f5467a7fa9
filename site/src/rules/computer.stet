// How the page plays either side.
import ./game { Game }
import ./hill { Hill }
import ./moves { Move, Position, is_legal, legal_moves, side_at, turn_count }
import ./solver { Solution }
import ./square { steps_between }
import ./survival { can_survive }

// Whether the side that makes this move is then sure to win, if it goes on playing well.
pub spec fn is_winning(hill: Hill, turn: Int, position: Position, move: Move) -> Bool {
  require 0 <= turn < turn_count(hill)

  is_legal(hill, turn, position, move)
    and can_survive(hill, turn + 1, position.after(move)) == (side_at(turn) == :hare)
}

pub fn winning_moves(solution: Solution, turn: Int, position: Position) -> List<Move> {
  require 0 <= turn < turn_count(solution.hill)
  claim every move: Move {
    result.has(move) == is_winning(solution.hill, turn, position, move)
  }

  legal_moves(solution.hill, turn, position).filter(move => {
    (solution.shortfall(turn + 1, position.after(move)) == 0) == (side_at(turn) == :hare)
  })
}

pub fn choose_move(solution: Solution, turn: Int, position: Position) -> Move {
  require 0 <= turn < turn_count(solution.hill) and not position.is_caught()
  claim is_legal(solution.hill, turn, position, result)

  // It never gives away a game that its side can win.
  claim can_survive(solution.hill, turn + 1, position.after(result))
    == can_survive(solution.hill, turn, position)

  winning = winning_moves(solution, turn, position)
  choices = if winning.is_empty() { legal_moves(solution.hill, turn, position) } else { winning }
  choices.min_by(move => rank(solution, turn, position.after(move))) else panic("resting is legal")
}

// A hare that starts in a refuge, and makes the page's moves, is never caught, whatever the lynxes
// do.
pub proof fn outlasts_any_play(solution: Solution, record: Game, turn: Int) {
  require solution.hill == record.hill and 0 <= turn <= record.turn()
  require can_survive(solution.hill, 0, record.positions[0])
  require every earlier in 0..record.turn() {
    if side_at(earlier) == :hare {
      record.played[earlier] == choose_move(solution, earlier, record.positions[earlier])
    }
  }

  claim can_survive(solution.hill, turn, record.positions[turn])
  claim not record.positions[turn].is_caught()

  if turn > 0 { outlasts_any_play(solution, record, turn - 1) }
}

// Lower is better. The hare puts off its capture and the lynxes hasten it. Among equals, each
// leaves its opponent the fewest right answers, since a person may then go wrong.
fn rank(solution: Solution, turn: Int, reached: Position) -> (Int, Int, Int) {
  shortfall = Int(solution.shortfall(turn + 1, reached))
  is_over = reached.is_caught() or turn + 1 == turn_count(solution.hill)
  answers = if is_over { 0 } else { winning_moves(solution, turn + 1, reached).size }
  distance = steps_between(reached.hare, reached.rust) + steps_between(reached.hare, reached.ash)
  match side_at(turn) {
    :hare => (shortfall, answers, -distance)
    :lynxes => (-shortfall, answers, distance)
  }
}
