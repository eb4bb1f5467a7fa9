// What's asked before work in the editor is dropped.
import test_tabs { BrowserTab, css, wait }
import ./own_samples { aaa_address }
import ./player {
  chosen_coat, heading, make_moves, open_editor, open_game, read, reload, set_snow_line, setup,
  squares_with, verdict, visit,
}

with test_tabs

const asks_to_replace = "Replace your edits?"
const asks_to_leave_both = "Leave this game and the editor?"

fn question(tab: BrowserTab) -> Text { read(tab, "dialog.confirm h2") }

// A test's tab agrees to go, so test/own_hillsides.py tries staying.
fn asks_at_reload(tab: BrowserTab) -> Bool {
  earlier = tab.browser_messages().size
  reload(tab)
  tab.browser_messages().size > earlier
}

test "Surprise me asks before it replaces edits, but not before it replaces a surprise" {
  set_time_limit(5m)
  tab = open_game()
  open_editor(tab)
  tab.click("White")
  set_snow_line(tab, 3, 0)
  expect verdict(tab) == "The start favors the hare | 14 refuges on the first morning"
  edited = tab.screen()
  tab.click("Surprise me for the hare")
  expect question(tab) == asks_to_replace
  tab.click("Keep editing")
  wait(1s)
  expect tab.screen() == edited and chosen_coat(tab) == "White"
  expect squares_with(tab, "refuge") == "a1 a2 a3 a4 a5 a6 b2 b4 b5 b6 c5 c6 d6 e6"
  tab.click("Surprise me for the hare")
  tab.click("Replace")
  expect verdict(tab).starts_with("The start favors the hare") and chosen_coat(tab) == "Brown"
  tab.click("Surprise me for the lynxes")
  expect question(tab) == "" and verdict(tab).starts_with("The start favors the lynxes")
  tab.click("Patchy")
  tab.click("Surprise me for the lynxes")
  expect question(tab) == asks_to_replace
}

test "the browser asks before a reload only while the editor holds a change" {
  set_time_limit(120s)
  tab = open_game()
  open_editor(tab)
  expect not asks_at_reload(tab)
  open_editor(tab)
  for coat in ["White", "Brown"] { tab.click(coat) }
  expect not asks_at_reload(tab)
  open_editor(tab)
  tab.click("White")
  expect asks_at_reload(tab)
  open_editor(tab)
  for button in ["White", "Cancel"] { tab.click(button) }
  expect heading(tab) == "Morning of day 1" and not asks_at_reload(tab)
  open_editor(tab)
  for button in ["White", "Play"] { tab.click(button) }
  expect not asks_at_reload(tab) and setup(tab) == "My hillside | Hare"
}

test "a link that would end a game and the editor asks once, about both" {
  set_time_limit(120s)
  tab = open_game()
  make_moves(tab, ["Sit still"])
  open_editor(tab)
  tab.click("White")
  visit(tab, aaa_address)
  expect question(tab) == asks_to_leave_both
  expect read(tab, "dialog.confirm p")
    == "This link opens “AAA”. The game and your work in the editor would be lost."
  tab.click("Keep editing")
  expect chosen_coat(tab) == "White" and verdict(tab).ends_with("| 11 refuges on the first morning")
  tab.click("Cancel")
  expect heading(tab) == "Morning of day 2"
  open_editor(tab)
  tab.click("White")
  visit(tab, aaa_address)
  tab.click("Leave")
  wait(100ms)
  expect tab.count(css("dialog")) == 0 and tab.browser_messages().is_empty()
  expect setup(tab) == "AAA | Hare" and heading(tab) == "Morning of day 1"
}
