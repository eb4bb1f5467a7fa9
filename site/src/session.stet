// The game that's being played, and who is playing it.
import ./levels { Level, start_of }
import ./rules/computer { choose_move }
import ./rules/game { Game }
import ./rules/moves { Move, Side }
import ./rules/solver { solve }
import ./rules/square { Square }
import ./words

// The page knows its move at once, but waits so that a person can follow the play.
const thinking_time = 1s

pub var level = Level.first_snow
pub var record = Game(Level.first_snow.hill(), start_of(:first_snow, :hare))
pub var solution = solve(Level.first_snow.hill())

// Why the last square that was pressed did nothing.
pub var notice = ""

// This is none while the page is thinking, and once the game is over.
pub live persons_side: Side? = if @record.side_to_move() == Side.hare { :hare } else { none }

task computer_plays {
  run while not @record.is_over() and @persons_side is none
  restart on @record

  await sleep(thinking_time)
  advance(choose_move(@solution, @record.turn(), @record.now()))
}

pub fn play(move: Move) {
  if @persons_side is not none { advance(move) }
}

fn advance(move: Move) {
  if not @record.play(move) { return }
  @notice = ""
}

pub fn press(place: Square) {
  if @persons_side is none { return }
  move = Move.hop(place)
  if @record.options().has(move) { play(move) } else { @notice = words.refusal(@record, place) }
}
