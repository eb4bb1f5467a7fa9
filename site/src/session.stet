// The game that's being played, and who is playing it.
import worker
import ./contest { Contest }
import ./editor
import ./hillside { Hillside, Own }
import ./leaving
import ./players { Players }
import ./progress { Challenge }
import ./rules/moves { Lynx, Move, Side, side_at }
import ./rules/solver { Solution, solve }
import ./rules/square { Square }
import ./saved_game
import ./shelf
import ./words

// The page knows its move at once, but waits so that a person can follow the play.
const thinking_time = 1s

const storage_key = "hare-turns-white-game"

// A game is taken from storage only as the page opens, so no other tab can change this one's game.
var first_game = recall() else (Contest.opening(), Lynx.rust)

pub var state = @first_game.0
pub var chosen_lynx = @first_game.1

// The answer to a request for a hint, or to a press that did nothing.
pub var notice = ""

pub live played_on = @state.hillside
pub live players = @state.players
pub live favored = @state.favored()
pub live record = @state.record
pub live is_solved = @state.solution is not none
pub live is_checked = @state.is_checked()
pub live has_result = @state.winner() is not none
pub live persons_side = @state.persons_side()
pub live can_hint = @persons_side is not none and @is_solved

pub live has_person_moved = @state.has_person_moved()

pub live has_beaten_page = @state.won_as() is not none

// Solving takes about a second, so it's done on another thread while the person looks at the hill.
task solve_hillside {
  run while not @is_solved
  restart on @record.hill

  slope = @record.hill
  solved = await worker.run(() => solve(slope)) else solve(slope)
  @state.learn(solved)
}

task computer_plays {
  run while @state.is_pages_turn() and not editor.is_open
  restart on @record

  await sleep(thinking_time)
  await until @is_solved
  if @state.play_for_page() { finish_move() }
}

pub fn start(next: Hillside, new_players: Players) {
  @state.start(next, new_players)
  finish_change()
}

// The person is the hare until the solution tells which side the start favors.
pub fn start_as_favored_side(own: Own) { start(:own(own), :against_page(:hare)) }

// Starts another game, but asks first if that would lose one that's under way.
pub action leave_for(next: Hillside, new_players: Players) {
  skip if running

  if await leaving.may_start_game() { start(next, new_players) }
}

// Another tab may have played since this one opened, and a new game here would replace its game
// too.
pub fn has_game_to_lose() -> Bool {
  @state.is_under_way() or (recall() is some((remembered, _)) and remembered.is_under_way())
}

pub fn learn(take solved: Solution) { @state.learn(solved) }

pub fn play(move: Move) {
  if @state.play(move) { finish_move() }
}

fn finish_move() {
  finish_change()
  side = @state.won_as() else return
  match @played_on {
    :level(level) => progress.add_win(Challenge { level, side })
    :own(own) => shelf.add_win(own.design, side)
  }
}

// Goes back to the last turn that was a person's.
pub fn undo() {
  if not @has_person_moved { return }
  last = @record.turn() - 1
  rewind_to(if @players.plays(side_at(last)) { last } else { last - 1 })
}

pub fn rewind_to(turn: Int) {
  @state.rewind_to(turn)
  finish_change()
}

fn finish_change() {
  @notice = ""

  // If this game can't be stored, an older one mustn't come back in its place.
  if not Storage.set(:local, storage_key, saved_game.encode(@state, @chosen_lynx)) {
    _ = Storage.set(:local, storage_key, none)
  }
}

fn recall() -> (Contest, Lynx)? { saved_game.decode(try Storage.get(:local, storage_key)) }

pub fn ask_for_hint() {
  @state.ask_for_hint()
  advice = @state.advice() else return
  @notice = words.hint(advice)
  @chosen_lynx = @state.lynx_for_hint(@chosen_lynx)
}

pub fn press(place: Square) {
  side = @persons_side else return
  if side == :lynxes and @record.now().lynx_on(place) is some(lynx) {
    choose_lynx(lynx)
    return
  }

  move = @record.move_to(place, @chosen_lynx)
  if @record.options().has(move) { play(move) } else { @notice = words.refusal(@record, place) }
}

pub fn choose_lynx(lynx: Lynx) {
  if @persons_side != Side.lynxes { return }
  @chosen_lynx = lynx
  @notice = ""
}
