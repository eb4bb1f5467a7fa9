import ./samples { even_slope, placed }
import ./square { at }

fn sample() -> Design {
  Design { hill: even_slope([7, 5, 2]), start: placed("b6", :brown, "c3", "f5") }
}

test "an animal is kept off a boulder and another animal, and a boulder off an animal" {
  expect sample().painted(at("d3"), :animal(:ash)) fails :boulder
  expect sample().painted(at("f5"), :animal(:rust)) fails :animal(:ash)
  expect sample().painted(at("c3"), :animal(:hare)) fails :animal(:rust)
  expect sample().painted(at("b6"), :boulder) fails :animal(:hare)
  expect sample().painted(at("b6"), :animal(:hare)) == sample()
}

test "a boulder comes and goes, and the ground under it keeps its own height" {
  raised = sample().painted(at("d3"), :height(7))
  expect not raised.hill.is_open(at("d3"))
  cleared = raised.painted(at("d3"), :boulder).painted(at("d3"), :animal(:hare))
  expect cleared.hill.height(at("d3")) == 7 and cleared.start == placed("d3", :brown, "c3", "f5")
}

test "a coat changes nothing else, and lasts through every other edit" {
  white = sample().with_coat(:white)
  expect white.hill == sample().hill and white.start == placed("b6", :white, "c3", "f5")
  moved = white.painted(at("a1"), :animal(:hare)).painted(at("a2"), :boulder)
  expect moved.with_snow_line(1, 0).with_day_added().without_day(0).start
    == placed("a1", :white, "c3", "f5")
}

test "a day is set, added at the end, or taken out" {
  expect sample().with_snow_line(1, 0).hill.forecast == [7, 0, 2]
  expect sample().with_day_added().hill.forecast == [7, 5, 2, 2]
  expect sample().without_day(1).hill.forecast == [7, 2]
}
