// What's asked before work in the editor is dropped.
import random { Rng }
import test_tabs { BrowserTab, css, wait }
import ./own_samples { aaa_address }
import ./player {
  animals, chosen_coat, heading, make_moves, open_editor, open_game, own_cards, paint, question,
  question_detail, read, reload, set_snow_line, setup, squares_with, verdict, visit,
}

with test_tabs

const asks_to_replace = "Replace your edits?"
const asks_to_leave_both = "Leave this game and the editor?"

// A test's tab agrees to go, so test/own_hillsides.py tries staying.
fn asks_at_reload(tab: BrowserTab) -> Bool {
  earlier = tab.browser_messages().size
  reload(tab)
  tab.browser_messages().size > earlier
}

test "Surprise me asks before it replaces edits, but not before it replaces a surprise" {
  set_time_limit(5m)
  tab = open_game()
  open_editor(tab)
  tab.click("White")
  set_snow_line(tab, 3, 0)
  expect verdict(tab) == "The start favors the hare | 14 refuges on the first morning"
  edited = tab.screen()
  tab.click("Surprise me for the hare")
  expect question(tab) == asks_to_replace
  tab.click("Keep editing")
  wait(1s)
  expect tab.screen() == edited and chosen_coat(tab) == "White"
  expect squares_with(tab, "refuge") == "a1 a2 a3 a4 a5 a6 b2 b4 b5 b6 c5 c6 d6 e6"
  tab.click("Surprise me for the hare")
  tab.click("Replace")
  expect verdict(tab).starts_with("The start favors the hare") and chosen_coat(tab) == "Brown"
  tab.click("Surprise me for the lynxes")
  expect question(tab) == "" and verdict(tab).starts_with("The start favors the lynxes")
  tab.click("Patchy")
  tab.click("Surprise me for the lynxes")
  expect question(tab) == asks_to_replace
}

test "the browser asks before a reload only while the editor holds a change" {
  set_time_limit(120s)
  tab = open_game()
  open_editor(tab)
  expect not asks_at_reload(tab)
  open_editor(tab)
  for coat in ["White", "Brown"] { tab.click(coat) }
  expect not asks_at_reload(tab)
  open_editor(tab)
  tab.click("White")
  expect asks_at_reload(tab)
  open_editor(tab)
  for button in ["White", "Cancel"] { tab.click(button) }
  expect heading(tab) == "Morning of day 1" and not asks_at_reload(tab)
  open_editor(tab)
  for button in ["White", "Play"] { tab.click(button) }
  expect not asks_at_reload(tab) and setup(tab) == "My hillside | Hare"
}

test "a name alone, or a surprise alone, is asked about at a reload but not by Surprise me" {
  set_time_limit(5m)
  tab = open_game()
  open_editor(tab)
  tab.type("Name", "Mine")
  expect asks_at_reload(tab)
  open_editor(tab)
  tab.type("Name", "Mine")
  tab.click("Surprise me for the hare")
  expect question(tab) == "" and verdict(tab).starts_with("The start favors the hare")
  tab.type("Name", "My hillside")
  expect asks_at_reload(tab)
}

test "a link that would end a game and the editor asks once, about both" {
  set_time_limit(120s)
  tab = open_game()
  make_moves(tab, ["Sit still"])
  open_editor(tab)
  tab.click("White")
  visit(tab, aaa_address)
  expect question(tab) == asks_to_leave_both
  expect question_detail(tab)
    == "This link opens “AAA”. The game and your work in the editor would be lost."
  tab.click("Keep editing")
  expect chosen_coat(tab) == "White" and verdict(tab).ends_with("| 11 refuges on the first morning")
  tab.click("Cancel")
  expect heading(tab) == "Morning of day 2"
  open_editor(tab)
  tab.click("White")
  visit(tab, aaa_address)
  tab.click("Leave")
  wait(100ms)
  expect tab.count(css("dialog")) == 0 and tab.browser_messages().is_empty()
  expect setup(tab) == "AAA | Hare" and heading(tab) == "Morning of day 1"
}

test "a link that's cut short asks nothing, and leaves the work to be asked about" {
  set_time_limit(120s)
  tab = open_game()
  open_editor(tab)
  tab.click("White")
  visit(tab, aaa_address[..aaa_address.size - 1])
  expect read(tab, "dialog p").starts_with("This link is cut short") and question(tab) == ""
  tab.click("OK")
  expect squares_with(tab, "white hare") == "b6" and question(tab) == ""
  expect verdict(tab).ends_with("| 11 refuges on the first morning")
  tab.click("Surprise me for the hare")
  expect question(tab) == asks_to_replace
  tab.click("Keep editing")
  expect asks_at_reload(tab)
}

test "a day, a brush, a refused edit and a canceled one aren't work, nor is a played surprise" {
  set_time_limit(5m)
  tab = open_game()
  visit(tab, aaa_address)
  open_editor(tab)
  for button in ["Day 4: snow line at height 2", "Height 7"] { tab.click(button) }
  paint(tab, "Move Rust", "f5")
  expect read(tab, ".prompt") == "Two animals can't share a square, and Ash is on f5."
  expect not asks_at_reload(tab)
  open_editor(tab)
  for button in ["Brown", "Cancel"] { tab.click(button) }
  open_editor(tab)
  expect chosen_coat(tab) == "White" and squares_with(tab, "white hare") == "b6"
  tab.click("Surprise me for the hare")
  expect question(tab) == "" and verdict(tab).starts_with("The start favors the hare")
  expect tab.value("Name") == "AAA"
  tab.click("Play")
  expect not asks_at_reload(tab) and own_cards(tab) == "AAA | AAA"
}

// The ground, animals, coat and forecast that the editor shows.
fn design_in(tab: BrowserTab) -> List<Text> {
  days = List.filled_by(tab.count(css(".day")), day => {
    tab.name_of(css(".day:nth-of-type({day + 1})"))
  })

  [read(tab, ".height"), squares_with(tab, "boulder"), animals(tab), chosen_coat(tab)] + days
}

// There are few values to choose from, so that one edit often undoes another or changes nothing.
fn edit_at_random(tab: BrowserTab, edit dice: Rng) {
  is_heads = dice.below(2) == 0
  match dice.below(8) {
    0 => paint(tab, if is_heads { "Height 6" } else { "Height 1" }, "a6")
    1 => paint(tab, "Boulder", "g1")
    2 => paint(tab, "Move Rust", if is_heads { "d3" } else { "e3" })
    3 => tab.click(if is_heads { "Brown" } else { "White" })
    4 => set_snow_line(tab, 1, if is_heads { 7 } else { 0 })
    5 => tab.click(css(if is_heads { ".pair :first-child" } else { ".pair :last-child" }))
    6 => tab.type("Name", if is_heads { "My hillside" } else { "" })
    else => tab.click(css(".day:last-child"))
  }
}

type Threat = surprise | link | reload | cancel

test "after any edits, work is dropped only by Cancel or after a warning, and nothing else asks" {
  set_time_limit(10m)
  var dice = random.new(each(1, 2)), has_game = false
  tab = open_game()
  for _ in 0..8 {
    if not has_game and dice.below(2) == 0 {
      make_moves(tab, ["Sit still"])
      has_game = true
    }

    open_editor(tab)
    opened_on = (design_in(tab), tab.value("Name"))
    var unedited = opened_on.0
    while tab.is_visible("Make a hillside") {
      for _ in 0..dice.below(3) { edit_at_random(tab, edit dice) }
      held = (design_in(tab), tab.value("Name"))
      threat = Threat.all[dice.below(Threat.all.size)]
      var expected = ""
      match threat {
        :surprise => {
          tab.click("Surprise me for the hare")
          if held.0 != unedited { expected = asks_to_replace }
        }
        :link => {
          visit(tab, aaa_address)
          expected = if has_game { asks_to_leave_both } else { "Leave the editor?" }
          expect question_detail(tab).ends_with("work in the editor would be lost.")
        }
        :reload => expect asks_at_reload(tab) == (held != opened_on)
        :cancel => tab.click("Cancel")
      }

      expect question(tab) == expected
      is_declined = expected != "" and dice.below(3) > 0
      if is_declined {
        tab.click("Keep editing")
      } else if expected != "" {
        tab.click(css("dialog.confirm .primary"))
      }

      wait(100ms)
      expect question(tab) == ""
      if is_declined {
        expect (design_in(tab), tab.value("Name")) == held
      } else if threat == :surprise {
        unedited = design_in(tab)
        expect unedited != held.0 and tab.value("Name") == held.1
      } else {
        expect not tab.is_visible("Make a hillside")
        if threat == :link { has_game = false }
      }
    }
  }
}

test "a yes holds while its surprise is being drawn, and no longer once an edit calls that off" {
  set_time_limit(5m)
  tab = open_game()
  open_editor(tab)
  tab.click("White")
  for button in ["Surprise me for the hare", "Replace", "Surprise me for the lynxes"] {
    tab.click(button)
  }

  expect question(tab) == "" and heading(tab) == "Drawing a hillside…"
  tab.click("White")
  tab.click("Surprise me for the hare")
  expect question(tab) == asks_to_replace
}
