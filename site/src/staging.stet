// Which day the picture is turned to.
import ./editor
import ./hindsight
import ./picture/scene { present_scene, scene_on }
import ./rules/square { Square }
import ./session

// A day of the forecast is shown once the pointer moves on it, and stays if it's pressed. A pointer
// that's only resting there gives way to a move, or to another day that's picked.
var hovered_day: Int? = none
pub var pinned_day: Int? = none

live previewed_day = other_day(if @hovered_day is none { @pinned_day } else { @hovered_day })

pub live shown = editor.shown else match @previewed_day {
  some(day) => scene_on(session.state, day, hindsight.mapped_coat)
  none => present_scene(session.state, session.chosen_lynx)
}

// Every move brings the picture back to the present. The ending is left to play out, and then the
// picture turns to the morning that decided the game.
task follow_the_game {
  restart on session.record

  end_preview()
  if not session.record.is_over() { return }
  await sleep(2500ms)
  await until session.is_solved
  if @pinned_day is none { @pinned_day = hindsight.deciding_day else 0 }
}

pub fn pin(day: Int?) {
  @hovered_day = none
  @pinned_day = day
}

pub fn hover(day: Int?) { @hovered_day = day }

pub fn toggle_pin(day: Int) {
  pin(if @pinned_day == day { none } else { day })
}

// Nobody should move while they're looking at another day's snow.
pub fn press(place: Square) {
  if editor.is_open { return editor.press(place) }
  if @previewed_day is none { session.press(place) }
  end_preview()
}

// A hint's squares are only marked on today's hill.
pub fn ask_for_hint() {
  if not session.can_hint { return }
  session.ask_for_hint()
  end_preview()
}

fn end_preview() { pin(none) }

// Today needs no preview, and a day that was picked on a longer hillside may not exist on this one.
fn other_day(picked: Int?) -> Int? {
  day = try picked
  is_today = day == session.record.day() and not session.record.is_over()
  if not is_today and day < session.record.hill.days() { day } else { none }
}
