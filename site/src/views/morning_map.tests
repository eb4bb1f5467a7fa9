import test_tabs { BrowserTab, css }
import ../levels { Level, start_of }
import ../player { Probe, choose_hillside, is_labeled, is_mapped, open_game, read }
import ../rules/computer { choose_move }
import ../rules/game { Game }
import ../rules/hill { Hill, Shade }
import ../rules/model { Model, ground_of }
import ../rules/moves { Position }
import ../rules/solver { solve }

with test_tabs

test "on every hillside, each morning of a whole game shows its own refuges, in every coat" {
  set_time_limit(5m)
  level = Level.all[each(0..Level.all.size)]
  (slope, tab) = (level.hill(), open_game())
  record = play_to_the_end(tab, level)
  expected = Model(slope)
  expect tab.count(css(".morning")) == slope.days()
  coats: List<Shade?> = [:brown, :patchy, :white, none]
  for coat in coats {
    tab.click(if coat is some(other) { "If {other.name}" } else { "Its own coat" })
    for day in 0..slope.days() {
      real = record.positions[2 * day]
      position = Position { ..real, coat: coat else real.coat }
      answer = Answer { slope, day, position, refuges: expected.refuges(day, position) }
      tab.click(css(".morning:nth-child({day + 1})"))
      check_map(tab, answer)
      check_labels(tab, answer)

      // Pixels are slow to read, so the coats take turns.
      if coat == coats[day % coats.size] { check_paint(tab, answer) }
    }
  }
}

// Two people make the moves that the page would, so the hare lives to the end.
fn play_to_the_end(tab: BrowserTab, level: Level) -> Game {
  tab.click("Two players")
  choose_hillside(tab, level)
  solution = solve(level.hill())
  var record = Game(level.hill(), start_of(level, :hare))
  while not record.is_over() {
    move = choose_move(solution, record.turn(), record.now())
    match move {
      :rest => tab.press("s")
      :molt(coat) => tab.click(css(".moves span", text: "Molt {coat.name}"))
      :hop(to) => tab.click(css("#square-{to}"))
      :leap(lynx, to) => {
        tab.click(css(".moves span", text: lynx.title))
        tab.click(css("#square-{to}"))
      }
    }

    expect record.play(move)
  }

  record
}

// What should be on the screen.
data Answer { slope: Hill, day: Int, position: Position, refuges: List<Square> }

fn Answer.ground(self, shade: Shade) -> List<Square> {
  all_squares.filter(place => ground_of(@slope, @day, place) == shade)
}

fn check_map(tab: BrowserTab, answer: Answer) {
  Answer { day, position, refuges, .. } = answer
  map = ".morning:nth-child({day + 1})"
  expect read(tab, "{map} b")
    == "Day {day + 1} {if refuges.has(position.hare) { "✓" } else { "✗" }}"
  expect read(tab, "{map} small") == refuges.size.with_noun("refuge", "refuges")
  expect is_mapped(tab, day + 1, ".refuge", refuges)
  expect is_mapped(tab, day + 1, ".hare", [position.hare])
  expect is_mapped(tab, day + 1, ".lynx:not(.gray)", [position.rust])
  expect is_mapped(tab, day + 1, ".lynx.gray", [position.ash])
  expect is_mapped(
    tab,
    day + 1,
    ".boulder",
    all_squares.filter(place => not answer.slope.is_open(place)),
  )
  for shade in Shade.all {
    expect is_mapped(tab, day + 1, ".on-{shade.name}", answer.ground(shade))
  }
}

fn check_labels(tab: BrowserTab, answer: Answer) {
  Answer { day, position, refuges, .. } = answer
  (count, hare) = (refuges.size.with_noun("refuge", "refuges"), "{position.coat.name} hare")
  expect read(tab, ".banner") == "Morning of day {day + 1}: {count} for a {hare}"
  expect is_labeled(tab, "refuge", refuges)
  expect is_labeled(tab, hare, [position.hare])
  expect is_labeled(tab, "Rust", [position.rust]) and is_labeled(tab, "Ash", [position.ash])
}

fn check_paint(tab: BrowserTab, answer: Answer) {
  land = Probe(tab, "#land", answer.slope)
  painted_green = all_squares.filter(place => {
    color = land.color(place, 0.5, 0.38)
    color.g > 180 and color.r < 120
  })

  expect painted_green == answer.refuges
  life = Probe(tab, "#life", answer.slope)
  rust = life.color(answer.position.rust, 0.5, 0.38)
  ash = life.color(answer.position.ash, 0.5, 0.38)
  expect rust.a == 255 and rust.r > rust.b
  expect ash.a == 255 and ash.r < ash.b

  // The hare's back whitens before its flank.
  fur = [
    life.color(answer.position.hare, 0.525, 0.335),
    life.color(answer.position.hare, 0.55, 0.45),
  ]
  expect Shade.all[fur.count(color => color.b > 150)] == answer.position.coat
}
