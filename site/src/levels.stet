// The six hillsides that can be played.
import ./rules/hill { Hill }
import ./rules/moves { Position, Side }
import ./rules/square { at }

pub table Level | title: Str        | blurb: Str {
  first_snow    | "First Snow"      | "Two quiet days, and then winter comes down the hill."
  gully         | "The Gully"       | "The low ground stays bare the longest, and it narrows."
  false_spring  | "False Spring"    | "A thaw is coming for any hare that whitens too soon."
  hogback       | "The Hogback"     | "Snow comes and goes along a steep ridge."
  boulder_field | "Boulder Field"   | "A lynx has to go round a boulder. So does a hare."
  long_autumn   | "The Long Autumn" | "Winter arrives, leaves, and then returns all at once."
}

pub fn Level.hill(self) -> Hill {
  match self {
    :first_snow => Hill.from_map(first_snow_map, [7, 7, 5, 2, 3, 0])
    :gully => Hill.from_map(gully_map, [6, 3, 2, 2, 4, 3, 0])
    :false_spring => Hill.from_map(false_spring_map, [6, 3, 3, 2, 5, 6, 3, 0])
    :hogback => Hill.from_map(hogback_map, [6, 4, 6, 4, 3, 5, 2, 3, 0])
    :boulder_field => Hill.from_map(boulder_field_map, [7, 5, 6, 4, 2, 2, 5, 6, 3, 0])
    :long_autumn => Hill.from_map(long_autumn_map, [7, 5, 3, 2, 2, 5, 4, 3, 4, 6, 3, 0])
  }
}

// The page never errs, so each hillside has a start from which either side can force a win.
pub table start_of(level: Level, start_for: Side) -> Position {
  :first_snow    | :hare   => start("b6", "d3", "f5")
  :first_snow    | :lynxes => start("f3", "c2", "g5")
  :gully         | :hare   => start("d5", "c3", "f4")
  :gully         | :lynxes => start("d2", "c4", "f5")
  :false_spring  | :hare   => start("d5", "g1", "e2")
  :false_spring  | :lynxes => start("f3", "g1", "d1")
  :hogback       | :hare   => start("f4", "g1", "b2")
  :hogback       | :lynxes => start("b2", "f1", "e3")
  :boulder_field | :hare   => start("e4", "f2", "c3")
  :boulder_field | :lynxes => start("d3", "a2", "a6")
  :long_autumn   | :hare   => start("d5", "a2", "c3")
  :long_autumn   | :lynxes => start("d3", "b2", "g3")
}

claim every level: Level {
  every side: Side {
    if start_of(level, side) returns position { position.coat == :brown }
  }
}

fn start(hare: Str, rust: Str, ash: Str) -> Position {
  Position { hare: at(hare), rust: at(rust), ash: at(ash) }
}

const first_snow_map = """
  6  6  7  7  7  6  6
  5  5  6  6# 6  5  5
  4  4  5  5  4  4  4
  3  3# 3  3  3  3  3
  2  2  2  2  2  2# 2
  1  1  1  1  1  1  1
  """

const gully_map = """
  7  7  6  5  6  7  7
  6  6  5  4  5# 6  6
  5  4# 4  3  4  5  5
  4  4  3  2  3  4  4
  3  3  2  1  2  2# 3
  2  2  1  1  1  2  2
  """

const false_spring_map = """
  7  7  7  6  6  5  5
  6  6  5# 5  5  4  4
  5  5  5  4  3# 3  3
  4  4  4  3  3  3  2
  3# 3  3  2  2  2  2
  2  2  2  1  1  1  1
  """

const hogback_map = """
  5  5  6  7  6  5  5
  4  5# 6  7  6  4  4
  3  4  5  6  5# 4  3
  2  3  4  5  4  3  2
  1  2  3# 4  3  2  1
  1  1  2  3  2  1  1
  """

const boulder_field_map = """
  6  7  7  7  7# 7  6
  5  5# 6  6  6  6  5
  4  5  5  5# 5  4  4
  3  4  4  4  4  3# 3
  2  2# 3  3  2  2  2
  1  1  2  1# 1  1  1
  """

const long_autumn_map = """
  7  7  6  5  5  6  7
  6  6  5# 4  4  5  6
  5  5  4  4  4# 4  5
  4  3# 3  3  3  3  4
  3  3  2  2  2# 2  3
  2  2  1  1  1  1  2
  """
