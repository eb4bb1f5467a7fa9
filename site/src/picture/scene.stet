// What the picture is asked to show.
import ../contest { Contest, mapped_days }
import ../draft { Draft }
import ../rules/computer { is_winning }
import ../rules/hill { Hill, Shade }
import ../rules/moves { Lynx, Move, Position, Side, is_legal }
import ../rules/refuges { Morning, is_refuge, woke_in }
import ../rules/square { Square, name_of, square_count }

pub table Mark | meaning: Str       | color: Str {
  reachable    | "in reach"         | "#ffd84a"
  deadly       | "caught at dusk"   | "#ff5a4d"
  prey         | "open to a pounce" | "#ff5a4d"
  winning      | "sure to win"      | "#35e39a"
  refuge       | "refuge"           | "#35e39a"
  chosen       | "chosen"           | "#7cc4ff"
}

pub type Scene {
  pub readonly hill: Hill,
  pub readonly day: Int,
  pub readonly is_dusk: Bool = false,
  pub readonly position: Position,
  pub readonly marks: Map<Square, Mark> = Map(),
  // This says which day is shown, unless it's today.
  pub readonly banner: Text = "",
  // The editor shows the height under a boulder, which makes no difference to a game.
  pub readonly is_draft: Bool = false,
}
  // A green square is true of the hill, day, coat and lynxes that are shown with it.
  claim every place: Square {
    if @marks.get(place) == Mark.refuge {
      0 <= @day < @hill.days() and not @is_dusk and is_refuge(@hill, @day, @position, place)
    }
  }
  claim every place: Square {
    if @marks.get(place) == Mark.winning {
      0 <= @day < @hill.days() and wins_on(@hill, @day, @is_dusk, @position, place)
    }
  }

spec fn wins_on(slope: Hill, day: Int, is_dusk: Bool, now: Position, place: Square) -> Bool {
  require 0 <= day < slope.days()

  if not is_dusk { return is_winning(slope, 2 * day, now, :hop(place)) }
  is_winning(slope, 2 * day + 1, now, :leap(:rust, place))
    or is_winning(slope, 2 * day + 1, now, :leap(:ash, place))
}

// Other files can only make a scene that has no marks.
pub fn Scene.new(hill: Hill, day: Int, position: Position, is_dusk: Bool = false) -> Scene {
  Scene { hill, day, is_dusk, position }
}

pub fn Scene.shows_height(self, place: Square) -> Bool { @is_draft or @hill.is_open(place) }

// Says in words all that the picture shows of a square.
pub fn Scene.describe(self, place: Square) -> Text {
  if not @shows_height(place) { return "{name_of(place)}, boulder" }
  var parts: List<Text> = [
    name_of(place),
    "height {@hill.height(place)}",
    @hill.ground(@day, place).name,
  ]
  if not @hill.is_open(place) { parts.push("boulder") }
  if @position.hare == place { parts.push("{@position.coat.name} hare") }
  if @position.lynx_on(place) is some(lynx) { parts.push("{lynx.title} the lynx") }
  if @marks.get(place) is some(mark) { parts.push(mark.meaning) }
  parts.join(", ")
}

// Once the game is over, a day that was played is shown with its refuges. Any other day is shown
// with its snow alone, and the animals where they are now.
pub fn scene_on(state: Contest, day: Int, coat: Shade?) -> Scene {
  require 0 <= day < state.record.hill.days()
  claim result.hill == state.record.hill and result.day == day
  claim if day < mapped_days(state) {
    result.position == woke_in(state.record, day, coat) and every place: Square {
      (result.marks.get(place) == Mark.refuge)
        == is_refuge(state.record.hill, day, result.position, place)
    }
  } else {
    result.position == state.record.now() and result.marks.is_empty()
  }

  if state.mornings(coat).get(day) is some(morning) {
    refuge_scene(morning)
  } else {
    forecast_scene(state, day)
  }
}

fn refuge_scene(morning: Morning) -> Scene {
  coat = morning.position.coat
  Scene {
    hill: morning.hill,
    day: morning.day,
    position: morning.position,
    marks: Map.of(morning.refuges, place => (place, Mark.refuge)),
    banner: "Morning of day {morning.day + 1}: {morning.count()} for a {coat.name} hare",
  }
}

fn forecast_scene(state: Contest, day: Int) -> Scene {
  var banner = "Forecast for day {day + 1}"
  if state.hint is some(hinted) and not hinted.is_empty() {
    banner.add(". Press the hill to see today's hint.")
  }

  Scene { hill: state.record.hill, day, position: state.record.now(), banner }
}

// The editor's first day has its refuges, once they're worked out. Any other has its snow alone.
pub fn draft_scene(work: Draft, day: Int) -> Scene {
  claim result.hill == work.design.hill
    and result.day == day
    and result.position == work.design.start
  claim if day == 0 and work.solution is not none {
    every place: Square {
      (result.marks.get(place) == Mark.refuge) == is_refuge(result.hill, 0, result.position, place)
    }
  } else {
    result.marks.is_empty()
  }

  bare = Scene { hill: work.design.hill, day, position: work.design.start, is_draft: true }
  if day != 0 {
    return Scene { ..bare, banner: "Forecast for day {day + 1}" }
  }

  verdict = work.verdict() else return Scene { ..bare, banner: "Working it out…" }
  Scene {
    ..refuge_scene(verdict.first_morning),
    banner: "Favors the {verdict.favored.name}, with {verdict.first_morning.count()} on day 1",
    is_draft: true,
  }
}

pub fn present_scene(state: Contest, chosen: Lynx) -> Scene {
  claim result.hill == state.record.hill and result.day == state.record.day()
  claim result.position == state.record.now()
  claim every place: Square { result.marks.get(place) == mark_on(state, chosen, place) }

  record = state.record
  Scene {
    hill: record.hill,
    day: record.day(),
    is_dusk: record.side_to_move() == Side.lynxes or record.now().is_caught(),
    position: record.now(),
    marks: move_marks(state, chosen),
  }
}

fn move_marks(state: Contest, chosen: Lynx) -> Map<Square, Mark> {
  claim every place: Square { result.get(place) == mark_on(state, chosen, place) }

  var marks = Map<Square, Mark>()
  for place in 0..square_count {
    if mark_on(state, chosen, place) is some(mark) { marks[place] = mark }
  }

  marks
}

fn mark_on(state: Contest, chosen: Lynx, place: Square) -> Mark? {
  spec pressed = state.record.move_to(place, chosen)
  spec is_offered =
    state.is_checked() and not state.is_pages_turn() and state.record.options().has(pressed)
  claim (result is some(mark) and mark != :chosen) == is_offered
  claim result != Mark.refuge
  claim (result == Mark.chosen)
    == (state.persons_side() == Side.lynxes and place == state.record.now().square_of(chosen))

  // After a hint, a square is green exactly when a press on it would keep a forced win.
  claim (result == Mark.winning) == state.is_hinted(pressed)
  claim if is_offered { result == mark_for(state, pressed) }

  side = try state.persons_side()
  record = state.record
  if side == :lynxes and place == record.now().square_of(chosen) { return :chosen }
  move = record.move_to(place, chosen)
  if is_legal(record.hill, record.turn(), record.now(), move) {
    mark_for(state, move)
  } else {
    none
  }
}

pub fn mark_for(state: Contest, move: Move) -> Mark {
  claim (result == :winning) == state.is_hinted(move)
  claim if result != :winning { (result == :deadly) == state.record.is_fatal(move) }
  claim if result != :winning and state.record.options().has(move) {
    (result == :prey) == (move is :leap(_, to) and to == state.record.now().hare)
  }

  if state.is_hinted(move) { return :winning }
  if state.record.is_fatal(move) { return :deadly }
  if state.record.now().after(move).is_caught() { :prey } else { :reachable }
}
