// The record of one game. The page keeps its game in this type, so no handler can break the rules.
import ./hill { Hill }
import ./moves { Lynx, Move, Position, Side, day_of, is_legal, legal_moves, side_at, turn_count }
import ./square { Square }

// `positions` has the position before each turn, and then the present one.
pub type Game {
  pub readonly hill: Hill,
  pub readonly positions: List<Position>,
  pub readonly played: List<Move>,
}
  claim @positions.size == @played.size + 1 and @played.size <= turn_count(@hill)
  claim not @positions[0].is_caught()
  claim every turn in 0..@played.size {
    not @positions[turn].is_caught()
      and is_legal(@hill, turn, @positions[turn], @played[turn])
      and @positions[turn + 1] == @positions[turn].after(@played[turn])
  }

pub proof fn is_caught_only_on_other_ground(game: Game, turn: Int) {
  require 0 <= turn < game.played.size and game.positions[turn + 1].is_caught()

  spec end = game.positions[turn + 1]
  claim game.hill.ground(turn / 2, end.hare) != end.coat
}

pub proof fn molts_slowly(game: Game, turn: Int) {
  require 0 <= turn < game.played.size

  spec before = game.positions[turn]
  spec after = game.positions[turn + 1]
  claim before.coat == after.coat or before.coat == :patchy or after.coat == :patchy

  // A molt takes the hare's whole turn.
  claim if before.coat != after.coat { turn % 2 == 0 and before.hare == after.hare }
}

// The hare hasn't won until it has come through every day of the forecast, and the lynxes can only
// win at dusk, on the snow of the day that's shown.
pub proof fn is_won_fairly(game: Game) {
  claim if game.winner() == Side.hare {
    game.day() == game.hill.forecast.size - 1
      and every position in game.positions { not position.is_caught() }
  }

  claim if game.winner() == Side.lynxes {
    game.played.size == 2 * game.day() + 2
      and game.hill.ground(game.day(), game.now().hare) != game.now().coat
  }
}

pub fn Game.new(hill: Hill, start: Position) -> Game {
  require not start.is_caught()
  claim result.hill == hill and result.positions == [start]

  Game { hill, positions: [start], played: [] }
}

// The game in which these moves were made, or none if the rules forbid one of them.
pub fn Game.from_moves(hill: Hill, start: Position, moves: [Move]) -> Game? {
  require not start.is_caught()
  claim if result is some(game) { is_game_of(game, hill, start, moves) }
  claim every game: Game {
    if is_game_of(game, hill, start, moves) { result == game }
  }

  var replayed = Game(hill, start)
  for turn, move in moves {
    invariant every game: Game {
      if is_game_of(game, hill, start, moves) { replayed.positions == game.positions[..turn + 1] }
    }

    if not replayed.play(move) { return none }
  }

  replayed
}

spec fn is_game_of(game: Game, hill: Hill, start: Position, moves: [Move]) -> Bool {
  game.hill == hill and game.positions[0] == start and game.played == moves
}

pub fn Game.turn(self) -> Int { @played.size }

pub fn Game.now(self) -> Position {
  claim @positions.last() == result

  @positions[@turn()]
}

pub fn Game.winner(self) -> Side? {
  claim (result == Side.lynxes) == any position in @positions { position.is_caught() }
  claim (result == Side.hare)
    == (@played.size == 2 * @hill.forecast.size and not @now().is_caught())

  if @now().is_caught() { return :lynxes }
  if @turn() == turn_count(@hill) { :hare } else { none }
}

pub fn Game.is_over(self) -> Bool {
  claim result == (@now().is_caught() or @played.size == 2 * @hill.forecast.size)

  @winner() is not none
}

pub fn Game.side_to_move(self) -> Side? {
  claim (result is none) == @is_over()
  claim if result is some(side) { (side == :hare) == (@played.size % 2 == 0) }

  if @is_over() { none } else { side_at(@turn()) }
}

// The day that's being played, or else the one on which the game ended.
pub fn Game.day(self) -> Int {
  spec moves_that_day = @played.size - 2 * result
  claim if @is_over() { moves_that_day == 2 } else { 0 <= moves_that_day <= 1 }
  claim 0 <= result < @hill.forecast.size

  day_of(if @is_over() { @turn() - 1 } else { @turn() })
}

pub fn Game.options(self) -> List<Move> {
  claim every move: Move {
    result.has(move) == (not @is_over() and is_legal(@hill, @turn(), @now(), move))
  }

  // Nobody is ever stuck.
  claim result.is_empty() == @is_over()

  if @is_over() { [] } else { legal_moves(@hill, @turn(), @now()) }
}

// The move that a press on this square asks for. A leap is made by the chosen lynx, unless it's a
// pounce that only the other can make.
pub fn Game.move_to(self, place: Square, chosen: Lynx) -> Move {
  claim match result {
    :hop(to) => to == place
    :leap(lynx, to) => to == place and (lynx == chosen or place == @now().hare)
    else => false
  }

  // No hop, leap or pounce is out of a press's reach.
  claim if @options().has(:hop(place)) { result == :hop(place) }
  claim if @options().has(:leap(chosen, place)) { result == :leap(chosen, place) }
  claim every lynx: Lynx {
    if place == @now().hare and @options().has(:leap(lynx, place)) {
      @options().has(result) and @now().after(result).is_caught()
    }
  }

  if @side_to_move() != Side.lynxes { return :hop(place) }
  if place != @now().hare { return :leap(chosen, place) }
  can_pounce = is_legal(@hill, @turn(), @now(), :leap(chosen, place))
  :leap(if can_pounce { chosen } else { chosen.other() }, place)
}

// Whether this move of the hare's would let a lynx catch it at once.
pub fn Game.is_fatal(self, move: Move) -> Bool {
  claim if @side_to_move() == Side.hare and is_legal(@hill, @turn(), @now(), move) {
    result == any reply: Move {
      is_legal(@hill, @turn() + 1, @now().after(move), reply)
        and @now().after(move).after(reply).is_caught()
    }
  }

  if @side_to_move() != Side.hare { return false }
  reached = @now().after(move)
  Lynx.all.any(lynx => is_legal(@hill, @turn() + 1, reached, :leap(lynx, reached.hare)))
}

// Returns false, and changes nothing, if the move isn't allowed.
pub fn Game.play(edit self, move: Move) -> Bool {
  claim result == old (not @is_over() and is_legal(@hill, @turn(), @now(), move))
  claim if result { @played == old @played + [move] } else { identical(self, old self) }
  claim if result { @positions == old @positions + [old @now().after(move)] }

  // Nothing that a player does changes the forecast.
  claim @hill == old @hill

  if @is_over() or not is_legal(@hill, @turn(), @now(), move) { return false }
  @positions.push(@now().after(move))
  @played.push(move)
  true
}

pub fn Game.rewind_to(edit self, turn: Int) {
  require 0 <= turn <= @turn()
  claim @positions == (old @positions)[..turn + 1] and @hill == old @hill

  @positions.truncate(turn + 1)
  @played.truncate(turn)
}
