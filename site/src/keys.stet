// Playing from the keyboard.
import browser
import widgets/shortcuts { Command, Keys, Listener }
import ./rules/moves { Side }
import ./rules/square { Square, column_of, columns, row_of, rows }
import ./session
import ./staging

pub table Shortcut | keys: Str | label: Str {
  up               | "up"      | "Point uphill"
  down             | "down"    | "Point downhill"
  left             | "left"    | "Point left"
  right            | "right"   | "Point right"
  rest             | "s"       | "Sit still, or lie in wait"
  brown            | "b"       | "Molt brown"
  patchy           | "p"       | "Molt patchy"
  white            | "w"       | "Molt white"
  other_lynx       | "l"       | "Choose the other lynx"
  hint             | "h"       | "Ask for a hint"
  undo             | "u"       | "Take back a move"
}

pub const commands: List<Command<Shortcut>> =
  Shortcut.all.map(id => Command { id, label: id.label, keys: Keys(id.keys) })

var listener = Listener()
var pointed: Square? = none

// The square that the arrow keys go on from. Each turn, it starts at the animal that's to move.
pub live cursor: Square = @pointed else moving_animal()

task return_cursor {
  restart on session.record, session.chosen_lynx

  @pointed = none

  // Enter presses the square that has the focus, so that has to come along.
  if document.query_selector(".board :focus") is not none {
    document.element("#square-{@cursor}").focus(prevent_scroll: true)
  }
}

pub fn point_at(place: Square) { @pointed = place }

pub fn press(event: KeyEvent) {
  shortcut = @listener.press(event, commands) else return
  match shortcut {
    :up => step(0, -1)
    :down => step(0, 1)
    :left => step(-1, 0)
    :right => step(1, 0)
    // Only the arrows repeat, or a key that's held would go on to spend the next turn.
    _ if event.repeat => {}
    :rest => session.play(:rest)
    :brown => session.play(:molt(:brown))
    :patchy => session.play(:molt(:patchy))
    :white => session.play(:molt(:white))
    :other_lynx => session.choose_lynx(session.chosen_lynx.other())
    :hint => staging.ask_for_hint()
    :undo => session.undo()
  }
}

fn moving_animal() -> Square {
  now = session.record.now()
  if session.persons_side == Side.lynxes { now.square_of(session.chosen_lynx) } else { now.hare }
}

fn step(right: Int, down: Int) {
  column = (column_of(@cursor) + right).clamp(0, columns - 1)
  row = (row_of(@cursor) + down).clamp(0, rows - 1)
  point_at(row * columns + column)
  Window.focus("square-{@cursor}")
}
