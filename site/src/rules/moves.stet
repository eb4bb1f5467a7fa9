// Where the animals are, and what they may do next.
import ./hill { Hill, Shade }
import ./square { Square, square_count, steps_between }

pub type Side = hare | lynxes

pub table Lynx | title: Str {
  rust         | "Rust"
  ash          | "Ash"
}

pub fn Lynx.other(self) -> Lynx {
  if self == :rust { :ash } else { :rust }
}

pub data Position { hare: Square, coat: Shade = :brown, rust: Square, ash: Square }

pub type Move = rest | hop(to: Square) | molt(to: Shade) | leap(lynx: Lynx, to: Square)

// Turns count from 0, and a day has two: the hare's in the morning, and the lynxes' at dusk.
pub fn side_at(turn: Int) -> Side {
  if turn % 2 == 0 { :hare } else { :lynxes }
}

pub fn day_of(turn: Int) -> Int { turn / 2 }

pub fn turn_count(hill: Hill) -> Int { 2 * hill.days() }

pub fn Position.square_of(self, lynx: Lynx) -> Square {
  if lynx == :rust { @rust } else { @ash }
}

pub fn Position.lynx_on(self, square: Square) -> Lynx? {
  Lynx.all.first_where(lynx => @square_of(lynx) == square)
}

pub fn Position.has_lynx_on(self, square: Square) -> Bool { @rust == square or @ash == square }

pub fn Position.is_caught(self) -> Bool {
  claim result == (@hare == @rust or @hare == @ash)

  @has_lynx_on(@hare)
}

pub fn Position.after(self, move: Move) -> Position {
  match move {
    :rest => self
    :hop(to) => Position { ..self, hare: to }
    :molt(to) => Position { ..self, coat: to }
    :leap(:rust, to) => Position { ..self, rust: to }
    :leap(:ash, to) => Position { ..self, ash: to }
  }
}

pub fn is_hidden(hill: Hill, day: Int, position: Position) -> Bool {
  require 0 <= day < hill.days()

  hill.ground(day, position.hare) == position.coat
}

// A leap is one or two steps. It may turn a corner and pass over an animal, but not over a boulder.
pub fn is_in_reach(hill: Hill, from: Square, to: Square) -> Bool {
  if from == to or not hill.is_open(to) { return false }
  if steps_between(from, to) == 1 { return true }
  for via in 0..square_count {
    if hill.is_open(via) and steps_between(from, via) == 1 and steps_between(via, to) == 1 {
      return true
    }
  }

  false
}

pub fn is_legal(hill: Hill, turn: Int, position: Position, move: Move) -> Bool {
  require 0 <= turn < turn_count(hill)

  is_morning = side_at(turn) == :hare
  match move {
    :rest => true
    :molt(to) => is_morning and (Int(to) - Int(position.coat)).abs() == 1
    :hop(to) => is_morning
      and steps_between(position.hare, to) == 1
      and hill.is_open(to)
      and not position.has_lynx_on(to)
    :leap(lynx, to) => not is_morning
      and is_in_reach(hill, position.square_of(lynx), to)
      and not position.has_lynx_on(to)
      and not (to == position.hare and is_hidden(hill, day_of(turn), position))
  }
}

pub fn legal_moves(hill: Hill, turn: Int, position: Position) -> List<Move> {
  require 0 <= turn < turn_count(hill)
  claim every move: Move { result.has(move) == is_legal(hill, turn, position, move) }

  every_move().filter(move => is_legal(hill, turn, position, move))
}

fn every_move() -> List<Move> {
  claim every move: Move { result.has(move) }

  var moves: List<Move> = [:rest, :molt(:white), :molt(:patchy), :molt(:brown)]
  for to in 0..square_count {
    moves.push(:hop(to))
    moves.push(:leap(:rust, to))
    moves.push(:leap(:ash, to))
  }

  moves
}
