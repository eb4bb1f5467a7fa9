// What it means for the hare to survive against any play. This is the definition that the solver,
// the computer's play and the maps of refuges are all proved against. It's never run.
import ./hill { Hill }
import ./moves { Move, Position, is_legal, side_at, turn_count }

pub spec fn can_survive(hill: Hill, turn: Int, position: Position) -> Bool {
  require 0 <= turn <= turn_count(hill)
  decreases turn_count(hill) - turn

  if position.is_caught() { return false }
  if turn == turn_count(hill) { return true }
  if side_at(turn) == :hare {
    any move: Move {
      is_legal(hill, turn, position, move) and can_survive(hill, turn + 1, position.after(move))
    }
  } else {
    every move: Move {
      if is_legal(hill, turn, position, move) { can_survive(hill, turn + 1, position.after(move)) }
    }
  }
}
