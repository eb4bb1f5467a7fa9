import ./samples { even_slope, placed }
import ./square { at, name_of }

fn options(turn: Int, position: Position) -> Text {
  words = legal_moves(even_slope([4, 2]), turn, position).map(move => match move {
    :rest => "rest"
    :molt(to) => "{to.name}"
    :hop(to) => name_of(to)
    :leap(lynx, to) => "{lynx.title}-{name_of(to)}"
  })

  words.sorted().join(" ")
}

test "the ground is white above the day's snow line, patchy on it and brown below it" {
  slope = even_slope([4, 2])
  column = ["a1", "a2", "a3", "a4", "a5"].map(name => at(name))
  expect column.map(place => slope.ground(0, place)) == [:brown, :brown, :brown, :patchy, :white]
  expect column.map(place => slope.ground(1, place)) == [:brown, :patchy, :white, :white, :white]
}

test "the hare hops one step, but not onto a boulder or a lynx, or round the edge" {
  expect options(0, placed("c3", :brown, "c4", "g6")) == "b3 c2 patchy rest"
  expect options(0, placed("g3", :white, "a1", "a6")) == "f3 g2 g4 patchy rest"
}

test "a patchy hare can molt either way" {
  expect options(0, placed("a1", :patchy, "a2", "b1")) == "brown rest white"
}

test "a lynx leaps up to two steps, round a boulder but not over it" {
  expect options(1, placed("a6", :brown, "d2", "g6"))
    == "Ash-e6 Ash-f5 Ash-f6 Ash-g4 Ash-g5 Rust-b2 Rust-c1 Rust-c2 Rust-c3 Rust-d1 Rust-e1 "
      + "Rust-e2 Rust-e3 Rust-f2 rest"
}

test "a lynx passes over the other lynx and a hidden hare, and lands on neither" {
  expect options(1, placed("a2", :brown, "a1", "b1"))
    == "Ash-b2 Ash-b3 Ash-c1 Ash-c2 Ash-d1 Rust-a3 Rust-b2 Rust-c1 rest"
}

test "the same hare can be caught once the snow has reached it" {
  expect options(3, placed("a2", :brown, "a1", "b1")).contains("Rust-a2")
}
