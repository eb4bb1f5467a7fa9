// Playing and editing from the keyboard.
import browser
import widgets/shortcuts { Command, Keys, Listener }
import ./editor
import ./rules/design { Brush }
import ./rules/hill { summit }
import ./rules/moves { Side }
import ./rules/square { Square, column_of, columns, row_of, rows }
import ./session
import ./staging

pub table Shortcut | keys: Str | label: Str {
  up               | "up"      | "Point uphill"
  down             | "down"    | "Point downhill"
  left             | "left"    | "Point left"
  right            | "right"   | "Point right"
  rest             | "s"       | "Sit still, or lie in wait"
  brown            | "b"       | "Molt brown"
  patchy           | "p"       | "Molt patchy"
  white            | "w"       | "Molt white"
  other_lynx       | "l"       | "Choose the other lynx"
  hint             | "h"       | "Ask for a hint"
  undo             | "u"       | "Take back a move"
}

pub const commands: List<Command<Shortcut>> =
  Shortcut.all.map(id => Command { id, label: id.label, keys: Keys(id.keys) })

// These take the place of the game's letters in the editor.
pub const editor_commands: List<Command<Brush>> = List.filled_by(summit, level => {
  Command { id: Brush.height(level + 1), label: "Height {level + 1}", keys: Keys("{level + 1}") }
})
  + [
    Command { id: Brush.boulder, label: "Boulder", keys: "b" },
    Command { id: Brush.animal(:hare), label: "Move the hare", keys: "h" },
    Command { id: Brush.animal(:rust), label: "Move Rust", keys: "r" },
    Command { id: Brush.animal(:ash), label: "Move Ash", keys: "a" },
  ]

var listener = Listener()
var pointed: Square? = none

// The square that the arrow keys go on from. Each turn, it starts at the animal that's to move.
pub live cursor: Square = @pointed else moving_animal()

task return_cursor {
  restart on session.record, session.chosen_lynx, editor.is_open

  @pointed = none

  // Enter presses the square that has the focus, so that has to come along.
  if document.query_selector(".board :focus") is not none {
    document.element("#square-{@cursor}").focus(prevent_scroll: true)
  }
}

pub fn point_at(place: Square) { @pointed = place }

pub fn press(event: KeyEvent) {
  if editor.is_open and @listener.press(event, editor_commands) is some(brush) {
    return editor.choose_brush(brush)
  }

  shortcut = @listener.press(event, commands) else return
  match shortcut {
    :up => step(0, -1)
    :down => step(0, 1)
    :left => step(-1, 0)
    :right => step(1, 0)
    _ if editor.is_open => {}
    // Only the arrows repeat, or a key that's held would go on to spend the next turn.
    _ if event.repeat => {}
    :rest => session.play(:rest)
    :brown => session.play(:molt(:brown))
    :patchy => session.play(:molt(:patchy))
    :white => session.play(:molt(:white))
    :other_lynx => session.choose_lynx(session.chosen_lynx.other())
    :hint => staging.ask_for_hint()
    :undo => session.undo()
  }
}

fn moving_animal() -> Square {
  if editor.design is some(design) { return design.start.hare }
  now = session.record.now()
  if session.persons_side == Side.lynxes { now.square_of(session.chosen_lynx) } else { now.hare }
}

fn step(right: Int, down: Int) {
  column = (column_of(@cursor) + right).clamp(0, columns - 1)
  row = (row_of(@cursor) + down).clamp(0, rows - 1)
  point_at(row * columns + column)
  Window.focus("square-{@cursor}")
}
