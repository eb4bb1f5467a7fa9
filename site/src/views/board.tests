import test_tabs { BoundingBox, BrowserTab, css }
import ../levels { Level }
import ../picture/projection { Point, square_seen_at }
import ../own_samples { checkerboard }
import ../player {
  Probe, address_of, choose_hillside, label_of, open_editor, open_game, painted_shade, read,
  square_named, visit,
}
import ../rules/hill { Hill }
import ../rules/model { ground_of }
import ../rules/square { at }

with test_tabs

// A number's box is as tall as its type, and this many pixels can be read on a phone.
const legible_size = 12.0

// The numbers on each square that are large enough to read, going by where they are on the screen.
fn legible_heights(tab: BrowserTab, slope: Hill) -> List<Text> {
  numbers = tab.texts(css(".board .height"))
  var found: List<Text> = List.filled(all_squares.size, "")
  if numbers.is_empty() { return found }
  board = tab.bounding_box(css(".board"))
  for index, box in tab.bounding_boxes(css(".board .height")) {
    place =
      square_seen_at(slope, middle_in_picture(box, board)) else panic("a number is off the hill")
    if box.height >= legible_size { found[place].add(numbers[index]) }
  }

  found
}

fn middle_in_picture(box: BoundingBox, board: BoundingBox) -> Point {
  scale = board.width / picture_width
  Point {
    x: (box.x + box.width / 2.0 - board.x) / scale,
    y: (box.y + box.height / 2.0 - board.y) / scale,
  }
}

test "the heights of the animals' squares can be read, on a phone too" {
  set_time_limit(120s)
  tab = open_game()
  for (width, height) in [(390, 844), (1280, 800)] {
    tab.resize(width, height)
    heights = legible_heights(tab, Level.first_snow.hill())
    expect ["d3", "f5", "b6"].map(name => heights[at(name)]) == ["3", "5", "6"]
  }
}

test "every square without a boulder has its own height on it, legible in any window" {
  set_time_limit(5m)
  tab = open_game()
  for level in Level.all {
    slope = level.hill()
    expected = slope.plots.map(plot => if plot.has_boulder { "" } else { "{plot.height}" })
    choose_hillside(tab, level)
    for (width, height) in [(320, 568), (640, 360), (1920, 1080)] {
      tab.resize(width, height)
      expect legible_heights(tab, slope) == expected
    }
  }
}

test "a checkerboard of 7s and 1s shows each height, and each of 14 days' snow, in game and editor" {
  set_time_limit(10m)
  (slope, tab) = (checkerboard().design.hill, open_game(has_touch: true))
  visit(tab, address_of(checkerboard()))
  if each(false, true) { open_editor(tab) }
  for (width, height) in [(1280, 800), (390, 844), (640, 360)] {
    tab.resize(width, height)
    expect legible_heights(tab, slope) == slope.plots.map(plot => "{plot.height}")
    land = Probe(tab, "#land", slope)
    for day in reverse 0..14 {
      tab.tap(css(".day:nth-of-type({day + 1})"))
      expect day == 0 or read(tab, ".banner") == "Forecast for day {day + 1}"
      if day is 1 | 2 {
        for place in all_squares {
          expect painted_shade(land, place) == ground_of(slope, day, place)
        }
      }
    }
  }
}

test "a finger on the middle of any square of a checkerboard reaches it, in game and editor" {
  set_time_limit(10m)
  (slope, tab) = (checkerboard().design.hill, open_game(has_touch: true))
  visit(tab, address_of(checkerboard()))
  tab.click("Two players")
  is_editing = each(false, true)
  if is_editing { open_editor(tab) }
  for (width, height) in [(1280, 800), (390, 844), (640, 360)] {
    tab.resize(width, height)
    scale = tab.bounding_box(css(".board")).width / picture_width
    for place in all_squares {
      center = center_of(slope, place)
      tab.finger_down(css(".board"), center.x * scale, center.y * scale)
      tab.finger_up()

      // The hare goes there if it can. Otherwise the square is left with the focus.
      name = name_of(place)
      can_go = if is_editing { not ["d3", "f5"].has(name) } else { ["a6", "c6", "b5"].has(name) }
      expect if can_go {
        label_of(tab, name).contains("hare")
      } else {
        tab.is_focused(square_named(name))
      }

      if can_go and not is_editing { tab.press("u") }
    }
  }
}
