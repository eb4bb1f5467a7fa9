import test_tabs { BrowserTab, css, wait }
import ../own_samples { one_day }
import ../player {
  Probe, address_of, animals, edit_one_day, heading, open_editor, open_game, open_hillsides, paint,
  painted_shade, play_draft, read, set_snow_line, setup, square_named, verdict, visit,
  wait_for_reply,
}
import ../rules/hill { Shade }
import ../rules/model { ground_of }
import ../rules/square { all_squares, at }

with test_tabs

test "each card is painted once it's in sight, even if it has a single day" {
  set_time_limit(120s)
  tab = open_game()
  visit(tab, address_of(one_day("b6")))
  tab.resize(640, 360)
  expect setup(tab) == "One day | Hare"
  open_hillsides(tab)
  wait(100ms)
  expect tab.color_at(css(".cards > :first-child canvas"), 50.0, 50.0).a == 255
  tab.hover(css(".own canvas"))
  wait(100ms)
  expect tab.color_at(css(".own canvas"), 100.0, 100.0).b > 200
}

fn picture_on(tab: BrowserTab, card: Str, ground: Level = :first_snow) -> Probe {
  tab.hover(css("{card} canvas"))
  wait(100ms)
  Probe(tab, "{card} canvas", ground.hill())
}

test "a coat can give the person the lynxes, and its card names it and pictures the start" {
  set_time_limit(120s)
  tab = open_game()
  edit_one_day(tab)
  set_snow_line(tab, 1, 7)
  paint(tab, "Move the hare", "d4")
  tab.click("White")
  expect verdict(tab) == "The start favors the lynxes | 27 refuges on the first morning"
  tab.click("Play")
  wait_for_reply()
  expect setup(tab) == "My hillside | Lynxes"
  tab.click(square_named(animals(tab).first_bytes(2)))
  expect heading(tab) == "Caught on day 1"
  open_hillsides(tab)
  expect read(tab, ".own .caption")
    == "1 day. The hare starts white on d4, Rust on d3 and Ash on f5."
  card = picture_on(tab, ".own")
  expect painted_shade(card, at("c4")) == :brown and card.color(at("d4"), 0.5, 0.4).b > 220
  (rust, ash) = (card.color(at("d3"), 0.5, 0.38), card.color(at("f5"), 0.5, 0.38))
  expect rust.r > 200 and rust.b < 90 and ash.r < ash.b
}

test "an own card has day 1's snow, and one of the six keeps day 5's, with no animals" {
  set_time_limit(120s)
  tab = open_game()
  open_editor(tab)
  play_draft(tab)
  open_hillsides(tab)
  expect read(tab, ".own .caption")
    == "6 days. The hare starts brown on b6, Rust on d3 and Ash on f5."
  slope = Level.first_snow.hill()
  for (card, day, has_animals) in [(".own", 0, true), (".cards > :first-child", 4, false)] {
    picture = picture_on(tab, card)
    for name in ["a6", "g6", "a5", "a4", "g4", "a2"] {
      expect painted_shade(picture, at(name)) == ground_of(slope, day, at(name))
    }

    on_d3 = picture.color(at("d3"), 0.5, 0.38)
    expect (on_d3.r > 200 and on_d3.b < 90) == has_animals
    frame = picture.color(at("b6"), 0.04, 0.6)
    expect (frame.b > frame.r + 100) == has_animals
  }
}

test "each of the six has all three grounds of its day 5, and every other one is at dusk" {
  set_time_limit(120s)
  tab = open_game()
  open_hillsides(tab)
  for index, sky in ["morning", "dusk", "morning", "dusk", "morning", "dusk"] {
    (level, card) = (Level.all[index], ".cards > :nth-child({index + 1})")
    (slope, picture) = (level.hill(), picture_on(tab, card, ground: level))
    for shade in Shade.all {
      place = all_squares.last_where(it => slope.is_open(it) and ground_of(slope, 4, it) == shade)
      expect place is some(found) and painted_shade(picture, found) == shade
    }

    blue = tab.color_at(css("{card} canvas"), 20.0, 2.0).b
    expect (if blue > 180 { "morning" } else { "dusk" }) == sky
  }
}
