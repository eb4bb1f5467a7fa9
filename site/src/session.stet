// The game that's being played, and who is playing it.
import worker
import widgets/dialog
import ./levels { Level, start_of }
import ./progress { Challenge }
import ./rules/computer { choose_move, winning_moves }
import ./rules/game { Game }
import ./rules/moves { Lynx, Move, Side, side_at }
import ./rules/solver { Solution, solve }
import ./rules/square { Square }
import ./words

// The page knows its move at once, but waits so that a person can follow the play.
const thinking_time = 1s

// The part that the person plays.
pub table Role | title: Str    | favored: Side {
  hare         | "Hare"        | :hare
  lynxes       | "Lynxes"      | :lynxes
  both         | "Two players" | :hare
}

pub fn Role.plays(self, side: Side) -> Bool { self == :both or @favored == side }

pub var role = Role.hare
pub var level = Level.first_snow
pub var record = Game(Level.first_snow.hill(), start_of(:first_snow, :hare))
pub var chosen_lynx = Lynx.rust

// This is none for a moment after a hillside is chosen.
pub var solution: Solution? = none

// The answer to a request for a hint, or to a press that did nothing.
pub var notice = ""

// The moves that are sure to win, if a hint has been asked for on this turn.
pub var hinted: List<Move> = []

// This is none while the page is thinking, and once the game is over.
pub live persons_side: Side? = if @record.side_to_move() is some(side) and @role.plays(side) {
  side
} else {
  none
}

pub live has_person_moved = @record.turn() > if @role == :lynxes { 1 } else { 0 }

pub live has_beaten_page = @role != :both and @record.winner() == @role.favored

// Solving takes about a second, so it's done on another thread while the person looks at the hill.
task solve_hillside {
  run while @solution is none
  restart on @level

  slope = @level.hill()
  @solution = await worker.run(() => solve(slope)) else solve(slope)
}

task computer_plays {
  run while not @record.is_over() and @persons_side is none
  restart on @record

  await sleep(thinking_time)
  await until @solution is not none
  if @solution is some(solved) { advance(choose_move(solved, @record.turn(), @record.now())) }
}

pub fn start(new_level: Level, new_role: Role) {
  if new_level != @level { @solution = none }
  @level = new_level
  @role = new_role
  @record = Game(new_level.hill(), start_of(new_level, new_role.favored))
  clear_advice()
}

// Starts another game, but asks first if that would lose one that's under way.
pub action leave_for(new_level: Level, new_role: Role) {
  skip if running

  if @has_person_moved and not @record.is_over() {
    is_sure = await dialog.confirm("Leave this game?", accept: "Leave", decline: "Keep playing")
    if not is_sure { return }
  }

  start(new_level, new_role)
}

pub fn play(move: Move) {
  if @persons_side is not none { advance(move) }
}

fn advance(move: Move) {
  if not @record.play(move) { return }
  clear_advice()
  if @has_beaten_page {
    progress.add_win(Challenge { level: @level, side: @role.favored })
  }
}

fn clear_advice() {
  @notice = ""
  @hinted = []
}

// Goes back to the last turn that was a person's.
pub fn undo() {
  if not @has_person_moved { return }
  last = @record.turn() - 1
  rewind_to(if @role.plays(side_at(last)) { last } else { last - 1 })
}

pub fn rewind_to(turn: Int) {
  @record.rewind_to(turn)
  clear_advice()
}

pub fn ask_for_hint() {
  if @persons_side is none { return }
  solved = @solution else return
  @hinted = winning_moves(solved, @record.turn(), @record.now())
  @notice = if @hinted.is_empty() {
    "No move is sure to win from here. Undo to look for the turning point."
  } else {
    "A green move is sure to win, if you go on playing well."
  }

  // Only the chosen lynx's leaps are marked, so it has to be one that has a winning leap.
  if @hinted.last() is some(:leap(lynx, _)) { @chosen_lynx = lynx }
}

pub fn has_hinted_leap(lynx: Lynx) -> Bool {
  @hinted.any(move => move is :leap(leaper, _) and leaper == lynx)
}

pub fn press(place: Square) {
  side = @persons_side else return
  if side == :lynxes and @record.now().lynx_on(place) is some(lynx) {
    choose_lynx(lynx)
    return
  }

  move = if side == :hare { Move.hop(place) } else { leap_to(place) }
  if @record.options().has(move) { play(move) } else { @notice = words.refusal(@record, place) }
}

// A pounce is made by whichever lynx can make it, and any other leap by the chosen one.
pub fn leap_to(place: Square) -> Move {
  if place == @record.now().hare {
    for lynx in Lynx.all {
      if @record.options().has(:leap(lynx, place)) { return :leap(lynx, place) }
    }
  }

  :leap(@chosen_lynx, place)
}

pub fn choose_lynx(lynx: Lynx) {
  @chosen_lynx = lynx
  @notice = ""
}
