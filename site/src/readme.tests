// The example game of README.md. If this has to change, so does that.
import test_tabs { BrowserTab, wait }
import ./player {
  animals, heading, is_mapped, label_of, make_moves, open_game, read, setup, squares_with,
}
import ./rules/square { Square, all_squares }

with test_tabs

const maps = """
  o H o o o . o    o H o o A o o    . H A . . o o
  o o o # . A o    o o o # o o o    o o . # o o o
  o o o o o . o    o o o o o o o    o o o o . o o
  o # o R . . .    o # o R . . .    o # . R . . o
  . . . . . # .    o . . . . # .    o o . . . # .
  . . . . . . .    . . . . . . .    o . . . . . o
  """

// The squares that have one of these signs on that day's map.
fn signed(day: Int, signs: Str) -> List<Square> {
  rows = maps.lines()
  all_squares.filter(place => signs.bytes.has(rows[place / 7][(day - 1) * 17 + place % 7 * 2]))
}

fn check_maps(tab: BrowserTab) {
  expect read(tab, ".morning b") == "Day 1 ✓ | Day 2 ✓ | Day 3 ✗"
  expect read(tab, ".morning small") == "18 refuges | 22 refuges | 19 refuges"
  for day in 1..=3 {
    expect is_mapped(tab, day, ".refuge", signed(day, if day < 3 { "oH" } else { "o" }))
    for (kind, sign) in [
      (".hare", "H"), (".lynx:not(.gray)", "R"), (".gray", "A"), (".boulder", "#"),
    ] {
      expect is_mapped(tab, day, kind, signed(day, sign))
    }
  }
}

test "the example game plays just as it's shown" {
  set_time_limit(120s)
  tab = open_game()
  expect setup(tab) == "First Snow | Hare" and animals(tab) == "b6 d3 f5"
  expect label_of(tab, "b6") == "b6, height 6, brown, brown hare"
  for day, line in [7, 7, 5] {
    expect tab.is_visible("Day {day + 1}: snow line at height {line}")
  }

  make_moves(tab, ["Sit still"])
  expect animals(tab) == "b6 d3 e6" and read(tab, ".cover") == "Hidden: brown coat on brown ground"
  make_moves(tab, ["Sit still"])
  expect animals(tab) == "b6 d3 c6" and read(tab, ".cover") == "Exposed: brown coat on white ground"
  make_moves(tab, ["Sit still"])
  expect heading(tab) == "Caught on day 3" and squares_with(tab, "Ash") == "b6"
  check_maps(tab)
  expect read(tab, ".verdict")
    == "The hare woke in a refuge on day 2, but that morning's move gave it up for good."
  wait(3s)
  expect read(tab, ".banner").starts_with("Morning of day 2:")
  for button in ["Replay from day 2", "Hint"] { tab.click(button) }
  expect squares_with(tab, "sure to win") == "b5"
  expect read(tab, ".moves .winning span") == "Molt patchy"
}
