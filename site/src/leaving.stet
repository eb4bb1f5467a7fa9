// What's asked before a game that's under way, or the editor, is left. However much would end,
// there's one question.
import widgets/dialog
import ./editor
import ./hillside { Own }
import ./session

// This is for the page's own buttons. The editor's Play is one, and it loses none of the work.
pub fn may_start_game() -> Bool {
  not session.state.is_under_way() or await ask("Leave this game?")
}

pub fn may_open_link(own: Own) -> Bool {
  has_game = session.has_game_to_lose()
  if not has_game and not editor.is_open { return true }

  // A new address declines any question that's showing, and would take this one with it.
  await sleep(1ms)
  opens = "This link opens “{own.name}”."
  if not editor.is_open { return await ask("Leave this game?", detail: opens) }
  (title, at_stake) = if has_game {
    ("Leave this game and the editor?", "The game and your work in the editor")
  } else {
    ("Leave the editor?", "Your work in the editor")
  }

  await ask(title, detail: "{opens} {at_stake} would be lost.")
}

fn ask(title: Str, detail: Str = "") -> Bool {
  decline = if editor.is_open { "Keep editing" } else { "Keep playing" }
  await dialog.confirm(title, detail: detail, accept: "Leave", decline: decline)
}
