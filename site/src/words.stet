// What the page says about a game.
import ./contest { Advice }
import ./rules/design { Brush, Obstacle }
import ./rules/game { Game }
import ./rules/hill { Hill }
import ./rules/moves { Lynx, Side, day_of, is_hidden, side_at }
import ./rules/square { Square, name_of }

pub fn heading(record: Game) -> Text {
  match record.winner() {
    some(:hare) => "The hare outlives the last dusk"
    some(:lynxes) => "Caught on day {record.day() + 1}"
    none => time_of_day(record)
  }
}

pub fn time_of_day(record: Game) -> Text {
  "{if record.side_to_move() == Side.hare { "Morning" } else { "Dusk" }} of day {record.day() + 1}"
}

pub fn last_move(record: Game) -> Text {
  move = record.played.last() else return "The hare has {days(record.hill)} to get through."
  match move {
    :rest if side_at(record.turn() - 1) == :hare => "The hare sat still."
    :rest => "The lynxes lay in wait."
    :hop(_) => "The hare hopped."
    :molt(coat) => "The hare turned {coat.name}."
    :leap(lynx, _) if record.now().is_caught() => "{lynx.title} pounced."
    :leap(lynx, _) => "{lynx.title} leapt."
  }
}

pub fn days(slope: Hill) -> Text { slope.days().with_noun("day", "days") }

pub table only_start(favored: Side?) -> Str {
  some(:hare)   => "Lynxes is off, since the only start favors the hare."
  some(:lynxes) => "Hare is off, since the only start favors the lynxes."
  none          => "Working out which side the start favors…"
}

pub fn cover(record: Game) -> Text {
  now = record.now()
  ground = record.hill.ground(record.day(), now.hare)
  verdict = if is_hidden(record.hill, record.day(), now) { "Hidden" } else { "Exposed" }
  "{verdict}: {now.coat.name} coat on {ground.name} ground"
}

pub table hint(advice: Advice) -> Str {
  :play_green => "A green move is sure to win, if you go on playing well."
  :undo       => "No move is sure to win from here. Undo to look for the turning point."
  :await_slip => "No move is sure to win yet. The other side has to slip first."
}

// How a finished game was decided.
pub fn verdict(record: Game, deciding_turn: Int?) -> Text {
  turn = deciding_turn else {
    if record.now().is_caught() { return "The lynxes never let the hare wake in a refuge." }
    return "It woke in a refuge every morning. The lynxes never had a chance."
  }

  day = day_of(turn) + 1
  match side_at(turn) {
    :hare => "The hare woke in a refuge on day {day}, but that morning's move gave it up for good."
    :lynxes => "At dusk on day {day} the lynxes could have forced a catch, and let it go."
  }
}

// Why the side whose turn it is can't move to this square.
pub fn refusal(record: Game, place: Square) -> Text {
  now = record.now()
  if not record.hill.is_open(place) { return "Nobody can stand on a boulder." }
  if side_at(record.turn()) == :hare {
    if place == now.hare { return "To stay here, molt or sit still." }
    if now.has_lynx_on(place) { return "There's a lynx on that square." }
    return "The hare hops one square, and not diagonally."
  }

  if place == now.hare and is_hidden(record.hill, record.day(), now) {
    return "The hare matches its ground, so no lynx can find it today."
  }

  "That's too far. A lynx leaps two steps at most, and goes round boulders."
}

pub fn brush_prompt(brush: Brush) -> Text {
  match brush {
    :height(height) => "Press a square to set its height to {height}."
    :boulder => "Press a square to put a boulder there, or to take one away."
    :animal(animal) => "Press a square to move {animal.in_sentence} there."
  }
}

// Why the editor won't put this on a square.
pub fn obstacle(found: Obstacle, place: Square, brush: Brush) -> Text {
  :animal(animal) = found else return "Nobody can stand on a boulder, and {name_of(place)} has one."
  rule = if brush == :boulder {
    "A boulder can't go on an animal"
  } else {
    "Two animals can't share a square"
  }

  "{rule}, and {animal.in_sentence} is on {name_of(place)}."
}
