// A game, with its players and all that has been worked out about it. The page keeps these in one
// type, so no handler can pair a game with another hillside's solution, or another turn's hint.
import ./hillside { Hillside }
import ./players { Players }
import ./rules/computer { choose_move, is_winning, winning_moves }
import ./rules/game { Game }
import ./rules/hill { Shade }
import ./rules/moves { Lynx, Move, Side, side_at }
import ./rules/refuges { Morning, morning_of, slips, woke_in }
import ./rules/solver { Solution, favored_by }
import ./rules/square { Square }
import ./rules/survival { can_survive }

pub type Contest {
  pub readonly hillside: Hillside,
  // On an own hillside, a person's side against the page is settled when the solution comes.
  pub readonly players: Players,
  pub readonly record: Game,
  // This is none for a moment after a hillside is chosen.
  pub readonly solution: Solution? = none,
  // This is none until a hint is asked for on this turn.
  pub readonly hint: List<Move>? = none,
}
  claim @record.hill == @hillside.hill() and @record.positions[0] == @hillside.start(@players)
  claim if @solution is not none { has_own_side(@hillside, @record, @players) }
  claim if @solution is some(solved) { solved.hill == @record.hill }
  claim if @hint is some(hinted) {
    @solution is not none
      and @players.plays(side_at(@record.turn()))
      and is_true_hint(@record, hinted)
  }
  // It takes the solution to tell this of a game that came from storage.
  claim if @solution is not none { page_never_slipped(@record, @players) }

// Only a person's move ever changes who would win.
spec fn page_never_slipped(record: Game, players: Players) -> Bool {
  every turn in 0..record.turn() { players.plays(side_at(turn)) or not is_slip(record, turn) }
}

spec fn favored_in(record: Game) -> Side {
  if is_safe_on(record, 0) { :hare } else { :lynxes }
}

spec fn has_own_side(played_on: Hillside, record: Game, players: Players) -> Bool {
  played_on is :level(_) or players.plays(favored_in(record))
}

spec fn is_true_hint(record: Game, hinted: [Move]) -> Bool {
  not record.is_over() and every move: Move {
    hinted.has(move) == is_winning(record.hill, record.turn(), record.now(), move)
  }
}

spec fn has_same_setup(state: Contest, earlier: Contest) -> Bool {
  state.hillside == earlier.hillside
    and state.players == earlier.players
    and identical(state.solution, earlier.solution)
}

spec fn is_safe_on(record: Game, turn: Int) -> Bool {
  require 0 <= turn <= record.turn()

  can_survive(record.hill, turn, record.positions[turn])
}

spec fn is_slip(record: Game, turn: Int) -> Bool {
  require 0 <= turn < record.turn()

  is_safe_on(record, turn) != is_safe_on(record, turn + 1)
}

// Once the page's side can force a win, the person doesn't win that game, whatever was in storage.
pub proof fn page_keeps_its_win(state: Contest, turn: Int) {
  require 0 <= turn <= state.record.turn()
  require state.players
    == :against_page(if is_safe_on(state.record, turn) { :lynxes } else { :hare })
  decreases state.record.turn() - turn
  claim state.won_as() is none

  if state.is_checked() and turn < state.record.turn() { page_keeps_its_win(state, turn + 1) }
}

pub fn Contest.new(take played_on: Hillside, players: Players) -> Contest {
  claim result.hillside == played_on
    and result.players == players
    and result.record.turn() == 0
    and result.hint is none

  record = Game(played_on.hill(), played_on.start(players))
  Contest { hillside: played_on, players, record }
}

// The game that the page opens on, unless it has one to bring back.
pub fn Contest.opening() -> Contest { Contest(:level(:first_snow), :against_page(:hare)) }

// This is none if the rules forbid a move.
pub fn Contest.from_moves(played_on: Hillside, players: Players, played: [Move]) -> Contest? {
  record = try Game.from_moves(played_on.hill(), played_on.start(players), played)
  Contest { hillside: played_on, players, record }
}

// A solution that's for another hillside is ignored. A person who has the wrong side of an own
// hillside is given the right one, if nobody has moved. Otherwise the page never played this game,
// as it never played one in which it gave up a forced win, and the game is dropped.
pub fn Contest.learn(edit self, take solved: Solution) {
  claim if solved.hill == @record.hill { @solution is not none }

  spec is_genuine =
    old (has_own_side(@hillside, @record, @players) and page_never_slipped(@record, @players))
  claim if old (solved.hill != @record.hill) or is_genuine {
    identical(self, Contest { ..old self, solution: @solution })
  } else if old @record.turn() == 0 {
    @hillside == old @hillside and @record == old @record and @players is :against_page(_)
  } else {
    @hillside == :level(:first_snow) and @players == :against_page(:hare) and @record.turn() == 0
  }

  if solved.hill != @record.hill { return }
  side = favored_by(solved, @record.positions[0])
  has_wrong_side = @hillside is :own(_) and not @players.plays(side)
  if has_wrong_side and @record.turn() == 0 {
    self = Contest(@hillside, :against_page(side))
  } else if has_wrong_side or has_page_slipped(solved, @record, @players) {
    self = Contest.opening()
  }

  if solved.hill == @record.hill { @solution = solved }
}

fn has_page_slipped(solved: Solution, record: Game, players: Players) -> Bool {
  require solved.hill == record.hill
  claim result == not page_never_slipped(record, players)

  slips(solved, record).any(turn => not players.plays(side_at(turn)))
}

// A new game on the same ground and forecast doesn't have to be solved again.
pub fn Contest.start(edit self, played_on: Hillside, players: Players) {
  claim @hillside == played_on and @record.turn() == 0 and @hint is none
  claim (@players is :two(_)) == (players is :two(_))
  claim if has_own_side(played_on, @record, players) { @players == players }

  kept = @solution.take()
  self = Contest(played_on, players)
  if take kept is some(solved) { @learn(solved) }
}

// The side that can force a win from the start. On an own hillside, only the solution can tell.
pub fn Contest.favored(self) -> Side? {
  claim match @hillside {
    :level(_) => result == @players.start_for()
    :own(_) => if @solution is none { result is none } else { result == favored_in(@record) }
  }

  if @hillside is :level(_) { return @players.start_for() }
  favored_by(try @solution, @record.positions[0])
}

// Whether the page's side and moves are known to be its own. Until then, the game is only shown.
pub fn Contest.is_checked(self) -> Bool {
  claim if result {
    has_own_side(@hillside, @record, @players) and page_never_slipped(@record, @players)
  }

  claim if @solution is not none or @players is :two(_) { result }
  claim if @hillside is :level(_) and @record.turn() == 0 { result }

  has_page_moved = @record.turn() > if @players == :against_page(:hare) { 1 } else { 0 }
  @solution is not none or @players is :two(_) or (@hillside is :level(_) and not has_page_moved)
}

pub fn Contest.has_person_moved(self) -> Bool {
  @record.turn() > if @players == :against_page(:lynxes) { 1 } else { 0 }
}

// Whether something would be lost by leaving.
pub fn Contest.is_under_way(self) -> Bool { @has_person_moved() and not @record.is_over() }

// The result that may be shown.
pub fn Contest.winner(self) -> Side? {
  claim if result is not none { @is_checked() and page_never_slipped(@record, @players) }
  claim if @is_checked() { result == @record.winner() }

  if @is_checked() { @record.winner() } else { none }
}

// The side with which the person has beaten the page, if they have.
pub fn Contest.won_as(self) -> Side? {
  claim every side: Side {
    (result == side) == (@players is not :two(_) and @winner() == side and @players.plays(side))
  }

  side = try @winner()
  if @players == :against_page(side) { side } else { none }
}

// This is none until the game is checked, while the page is thinking, and once the game is over.
pub fn Contest.persons_side(self) -> Side? {
  claim every side: Side {
    (result == side) == (@is_checked() and @record.side_to_move() == side and @players.plays(side))
  }

  side = try @record.side_to_move()
  if @is_checked() and @players.plays(side) { side } else { none }
}

pub fn Contest.is_pages_turn(self) -> Bool {
  claim result == (@record.side_to_move() is some(side) and not @players.plays(side))

  not @record.is_over() and not @players.plays(side_at(@record.turn()))
}

// Makes a person's move. Returns false, and changes nothing, if it isn't theirs to make.
pub fn Contest.play(edit self, move: Move) -> Bool {
  claim result == old (@is_checked() and not @is_pages_turn() and @record.options().has(move))
  claim has_same_setup(self, old self)
  claim if result {
    @record.played == old @record.played + [move]
  } else {
    identical(self, old self)
  }

  if @persons_side() is none or not @record.play(move) { return false }
  @hint = none
  true
}

pub fn Contest.play_for_page(edit self) -> Bool {
  claim result == old (@is_pages_turn() and @solution is not none)
  claim if result { @record.turn() == old @record.turn() + 1 } else { identical(self, old self) }
  claim has_same_setup(self, old self)
  claim @record.played[..old @record.turn()] == old @record.played

  if not @is_pages_turn() { return false }
  solved = @solution else return false
  move = choose_move(solved, @record.turn(), @record.now())
  @hint = none
  @record.play(move)
}

pub fn Contest.rewind_to(edit self, turn: Int) {
  require 0 <= turn <= @record.turn()
  claim @record.positions == (old @record.positions)[..turn + 1]
  claim has_same_setup(self, old self)

  @hint = none
  @record.rewind_to(turn)
}

pub fn Contest.is_hinted(self, move: Move) -> Bool {
  claim result
    == (@hint is not none and is_winning(@record.hill, @record.turn(), @record.now(), move))

  @hint is some(hinted) and hinted.has(move)
}

pub fn Contest.has_hinted_leap(self, lynx: Lynx) -> Bool {
  claim result == any to: Square { @is_hinted(:leap(lynx, to)) }

  @hint is some(hinted) and hinted.any(move => move is :leap(leaper, _) and leaper == lynx)
}

// The hill marks the leaps of one lynx at a time, and this is the one to choose after a hint.
pub fn Contest.lynx_for_hint(self, chosen: Lynx) -> Lynx {
  claim every lynx: Lynx {
    if @has_hinted_leap(lynx) { @has_hinted_leap(result) }
  }

  // The person's choice stands, unless it would hide every winning leap.
  claim result == chosen or (@has_hinted_leap(result) and not @has_hinted_leap(chosen))

  other = chosen.other()
  if @has_hinted_leap(other) and not @has_hinted_leap(chosen) { other } else { chosen }
}

pub fn Contest.ask_for_hint(edit self) {
  claim if @persons_side() is not none and @solution is not none { @hint is not none }
  claim identical(self, Contest { ..old self, hint: @hint })

  if @persons_side() is none { return }
  solved = @solution else return
  @hint = winning_moves(solved, @record.turn(), @record.now())
}

pub type Advice = play_green | undo | await_slip

// What a hint tells the person to do.
pub fn Contest.advice(self) -> Advice? {
  claim (result is none) == (@hint is none)
  claim (result == Advice.play_green) == any move: Move { @is_hinted(move) }

  // Nobody is sent back through a game unless their side had a forced win to go back to.
  claim if result is some(:undo | :await_slip) {
    (result == Advice.undo) == any earlier in 0..@record.turn() {
      side_at(earlier) == side_at(@record.turn())
        and is_safe_on(@record, earlier) == (side_at(earlier) == :hare)
    }
  }

  hinted = try @hint
  if not hinted.is_empty() { return :play_green }
  solved = @solution else panic("a hint comes from a solution")
  side = side_at(@record.turn())
  for earlier in 0..@record.turn() {
    was_safe = solved.shortfall(earlier, @record.positions[earlier]) == 0
    if side_at(earlier) == side and was_safe == (side == :hare) { return :undo }
  }

  :await_slip
}

// There are no maps until the game is over, so that they give nothing away. Then there's one for
// each day that was played.
pub spec fn mapped_days(state: Contest) -> Int {
  if state.record.is_over() and state.solution is not none { state.record.turn() / 2 } else { 0 }
}

pub fn Contest.mornings(self, coat: Shade?) -> List<Morning> {
  claim result.size == mapped_days(self)
  claim every day, morning in result {
    morning.hill == @record.hill
      and morning.day == day
      and morning.position == woke_in(@record, day, coat)
  }

  if not @record.is_over() { return [] }
  solved = @solution else return []
  List.filled_by(@record.day() + 1, day => morning_of(solved, @record, day, coat))
}

// The last turn that changed who would win.
pub fn Contest.deciding_turn(self) -> Int? {
  claim if result is some(turn) { 0 <= turn < @record.turn() and is_slip(@record, turn) }
  claim if @solution is not none {
    every later in (result else -1) + 1..@record.turn() { not is_slip(@record, later) }
  }

  solved = try @solution
  slips(solved, @record).last()
}
