// Decides what the picture shows.
import ./hindsight
import ./picture/scene { Mark, Scene }
import ./rules/moves { Move, Side }
import ./rules/refuges { Morning }
import ./rules/square { Square }
import ./session

// A day of the forecast is shown while the pointer is on it, and stays if it's pressed.
var hovered_day: Int? = none
pub var pinned_day: Int? = none

live previewed_day = other_day(if @hovered_day is none { @pinned_day } else { @hovered_day })

// Once the game is over, a day that was played is shown with its refuges.
live reviewed: Morning? = if @previewed_day is some(day) {
  hindsight.mornings.get(day)
} else {
  none
}

pub live shown = match (@reviewed, @previewed_day) {
  (some(morning), _) => refuge_scene(morning)
  (none, some(day)) => forecast_scene(day)
  (none, none) => present_scene()
}

pub live banner: Text = match (@reviewed, @previewed_day) {
  (some(morning), _) =>
    "Morning of day {morning.day + 1}: {morning.count()} for a {morning.position.coat.name} hare"
  (none, some(day)) if session.hinted.is_empty() => "Forecast for day {day + 1}"
  (none, some(day)) => "Forecast for day {day + 1}. Press the hill to see today's hint."
  (none, none) => ""
}

// Every move brings the picture back to the present. The ending is left to play out, and then the
// picture turns to the morning that decided the game.
task follow_the_game {
  restart on session.record

  @pinned_day = none
  if not session.record.is_over() { return }
  await sleep(2500ms)
  if @pinned_day is none { @pinned_day = hindsight.deciding_day else 0 }
}

pub fn pin(day: Int) { @pinned_day = day }

pub fn hover(day: Int?) { @hovered_day = day }

pub fn toggle_pin(day: Int) {
  @pinned_day = if @pinned_day == day { none } else { day }
}

// Nobody should move while they're looking at another day's snow.
pub fn press(place: Square) {
  if @previewed_day is none { session.press(place) }
  end_preview()
}

// A hint's squares are only marked on today's hill.
pub fn ask_for_hint() {
  session.ask_for_hint()
  end_preview()
}

fn end_preview() {
  @hovered_day = none
  @pinned_day = none
}

// Today needs no preview, and a day that was picked on a longer hillside may not exist on this one.
fn other_day(picked: Int?) -> Int? {
  day = try picked
  is_today = day == session.record.day() and not session.record.is_over()
  if not is_today and day < session.record.hill.days() { day } else { none }
}

fn refuge_scene(morning: Morning) -> Scene {
  Scene {
    hill: morning.hill,
    day: morning.day,
    position: morning.position,
    marks: Map.of(morning.refuges, place => (place, Mark.refuge)),
  }
}

fn forecast_scene(day: Int) -> Scene {
  Scene { hill: session.record.hill, day, position: session.record.now() }
}

fn present_scene() -> Scene {
  Scene {
    hill: session.record.hill,
    day: session.record.day(),
    is_dusk: session.record.side_to_move() == Side.lynxes or session.record.now().is_caught(),
    position: session.record.now(),
    marks: move_marks(),
  }
}

fn move_marks() -> Map<Square, Mark> {
  var marks = Map<Square, Mark>()
  side = session.persons_side else return marks
  now = session.record.now()
  if side == :lynxes { marks[now.square_of(session.chosen_lynx)] = :chosen }
  for move in session.record.options() {
    match move {
      :hop(to) => marks[to] = mark_for(move)
      :leap(_, to) if move == session.leap_to(to) => marks[to] = mark_for(move)
      else => {}
    }
  }

  marks
}

pub fn mark_for(move: Move) -> Mark {
  if session.hinted.has(move) { return :winning }
  if session.record.is_fatal(move) { return :deadly }
  if session.record.now().after(move).is_caught() { :prey } else { :reachable }
}
