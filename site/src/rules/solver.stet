// Works backward from the last day to find the hare's fate in every position, on every turn.
import ./hill { Hill, Shade }
import ./moves {
  Lynx, Move, Position, Side, day_of, is_hidden, is_in_reach, is_legal, side_at, turn_count,
}
import ./square { Square, square_count, steps_between }
import ./survival { can_survive }

// How many dusks the hare fails to live through, if both sides play their best. At 0 it survives.
pub type Shortfall = u8

// One turn's shortfalls, each at its position's `index_of`.
type Layer = List<Shortfall>

pub type Solution { pub readonly hill: Hill, layers: List<Layer> }
  claim @layers.size == turn_count(@hill) + 1
  claim every turn in 0..@layers.size { is_solved(@hill, turn, @layers[turn]) }

spec fn is_solved(hill: Hill, turn: Int, layer: [Shortfall]) -> Bool {
  require 0 <= turn <= turn_count(hill)

  layer.size == position_count and every position: Position {
    (layer[index_of(position)] == 0) == can_survive(hill, turn, position)
  }
}

pub fn Solution.shortfall(self, turn: Int, position: Position) -> Shortfall {
  require 0 <= turn <= turn_count(@hill)
  claim (result == 0) == can_survive(@hill, turn, position)

  @layers[turn][index_of(position)]
}

// The side that can force a win from this start.
pub fn favored_by(solution: Solution, start: Position) -> Side {
  claim (result == :hare) == can_survive(solution.hill, 0, start)

  if solution.shortfall(0, start) == 0 { :hare } else { :lynxes }
}

pub fn solve(hill: Hill) -> Solution {
  claim result.hill == hill

  var layers: List<Layer> = [last_layer(hill)]
  for turn in reverse 0..turn_count(hill) {
    invariant every later in 0..layers.size { is_solved(hill, turn + later, layers[later]) }

    layer = match side_at(turn) {
      :hare => morning_layer(hill, turn, layers[0])
      :lynxes => dusk_layer(hill, turn, layers[0])
    }

    layers.insert(0, layer)
  }

  Solution { hill, layers }
}

fn last_layer(hill: Hill) -> Layer {
  claim is_solved(hill, turn_count(hill), result)

  List.filled_by(position_count, index => if position_at(index).is_caught() { 1 } else { 0 })
}

fn morning_layer(hill: Hill, turn: Int, next: [Shortfall]) -> Layer {
  proved require 0 <= turn < turn_count(hill) and side_at(turn) == :hare
  proved require is_solved(hill, turn + 1, next)
  claim is_solved(hill, turn, result)

  hops = List.filled_by(square_count, from => hops_from(hill, from))
  List.filled_by(position_count, index => {
    position = position_at(index)
    best_for_hare(hill, turn, position, hops[position.hare], next)
  })
}

fn dusk_layer(hill: Hill, turn: Int, next: [Shortfall]) -> Layer {
  proved require 0 <= turn < turn_count(hill) and side_at(turn) == :lynxes
  proved require is_solved(hill, turn + 1, next)
  claim is_solved(hill, turn, result)

  leaps = List.filled_by(square_count, from => leaps_from(hill, from))
  List.filled_by(position_count, index => {
    best_for_lynxes(hill, turn, position_at(index), leaps, next)
  })
}

fn best_for_hare(
  hill: Hill,
  turn: Int,
  position: Position,
  hops: [Square],
  next: [Shortfall],
) -> Shortfall {
  proved require 0 <= turn < turn_count(hill) and side_at(turn) == :hare
  proved require is_solved(hill, turn + 1, next) and are_hops(hill, position.hare, hops)
  claim (result == 0) == can_survive(hill, turn, position)

  if position.is_caught() { return caught_before(hill, turn) }

  // Keeping the coat that it has is the same as resting.
  var best = next[index_of(position.after(:molt(:patchy)))]
  if position.coat != :white {
    best = min(best, next[index_of(position.after(:molt(:brown)))])
  }

  if position.coat != :brown {
    best = min(best, next[index_of(position.after(:molt(:white)))])
  }

  spec best_in_place = best
  prove (next[index_of(position)] == 0) == can_survive(hill, turn + 1, position.after(:rest))
  for tried, to in hops {
    invariant if best == 0 { can_survive(hill, turn, position) }
    invariant best <= best_in_place
    invariant every other in hops[..tried] {
      position.has_lynx_on(other) or best <= next[index_of(position.after(:hop(other)))]
    }

    if position.has_lynx_on(to) { continue }
    best = min(best, next[index_of(position.after(:hop(to)))])
  }

  best
}

fn best_for_lynxes(
  hill: Hill,
  turn: Int,
  position: Position,
  leaps: [List<Square>],
  next: [Shortfall],
) -> Shortfall {
  proved require 0 <= turn < turn_count(hill) and side_at(turn) == :lynxes
  proved require is_solved(hill, turn + 1, next) and leaps.size == square_count
  proved require every from: Square { are_leaps(hill, from, leaps[from]) }
  claim (result == 0) == can_survive(hill, turn, position)

  if position.is_caught() { return caught_before(hill, turn) }
  by_rust = best_leap(hill, turn, position, :rust, leaps[position.rust], next)
  by_ash = best_leap(hill, turn, position, :ash, leaps[position.ash], next)
  max(next[index_of(position.after(:rest))], max(by_rust, by_ash))
}

fn best_leap(
  hill: Hill,
  turn: Int,
  position: Position,
  lynx: Lynx,
  leaps: [Square],
  next: [Shortfall],
) -> Shortfall {
  proved require 0 <= turn < turn_count(hill) and side_at(turn) == :lynxes
  proved require is_solved(hill, turn + 1, next)
    and are_leaps(hill, position.square_of(lynx), leaps)
  claim (result == 0) == every to: Square { is_harmless(hill, turn, position, :leap(lynx, to)) }

  var best: Shortfall = 0
  for tried, to in leaps {
    invariant (best == 0)
      == every other in leaps[..tried] { is_harmless(hill, turn, position, :leap(lynx, other)) }

    if position.has_lynx_on(to) { continue }
    if to == position.hare and is_hidden(hill, day_of(turn), position) { continue }
    best = max(best, next[index_of(position.after(:leap(lynx, to)))])
  }

  best
}

spec fn is_harmless(hill: Hill, turn: Int, position: Position, move: Move) -> Bool {
  require 0 <= turn < turn_count(hill)

  if is_legal(hill, turn, position, move) { can_survive(hill, turn + 1, position.after(move)) }
}

// The shortfall of a hare that was caught at the dusk before this turn's day.
fn caught_before(hill: Hill, turn: Int) -> Shortfall { u8(hill.days() - day_of(turn) + 1) }

// There are millions of positions, so the squares that each one leads to are listed beforehand.

spec fn are_hops(hill: Hill, from: Square, hops: [Square]) -> Bool {
  every to: Square {
    hops.has(to) == (steps_between(from, to) == 1 and hill.is_open(to))
  }
}

spec fn are_leaps(hill: Hill, from: Square, leaps: [Square]) -> Bool {
  every to: Square { leaps.has(to) == is_in_reach(hill, from, to) }
}

fn hops_from(hill: Hill, from: Square) -> List<Square> {
  claim are_hops(hill, from, result)

  square.all_squares.filter(to => steps_between(from, to) == 1 and hill.is_open(to))
}

fn leaps_from(hill: Hill, from: Square) -> List<Square> {
  claim are_leaps(hill, from, result)

  square.all_squares.filter(to => is_in_reach(hill, from, to))
}

const position_count = 3 * square_count * square_count * square_count

fn index_of(position: Position) -> Int {
  ((Int(position.coat) * square_count + position.hare) * square_count + position.rust)
      * square_count
    + position.ash
}

fn position_at(index: Int) -> Position {
  require 0 <= index < position_count
  claim index_of(result) == index

  without_ash = index / square_count
  without_lynxes = without_ash / square_count
  Position {
    coat: Shade.all[without_lynxes / square_count],
    hare: without_lynxes % square_count,
    rust: without_ash % square_count,
    ash: index % square_count,
  }
}
