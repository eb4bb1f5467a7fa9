// The picture follows its scene smoothly. These are the values that lag behind it.
import math { pi }
import ./projection { Point, center_of }
import ./scene { Scene }

// Every change is complete after this many seconds.
pub const settling_time = 2.0

pub data Weather { snow_line: F64 = 8.0, dusk: F64 = 0.0 }

pub fn Weather.of(shown: Scene) -> Weather {
  Weather {
    snow_line: F64(shown.hill.forecast[shown.day]),
    dusk: if shown.is_dusk { 1.0 } else { 0.0 },
  }
}

pub fn Weather.follow(edit self, shown: Scene, seconds: F64) {
  goal = Weather.of(shown)
  approach(edit @snow_line, goal.snow_line, 5.0 * seconds)
  approach(edit @dusk, goal.dusk, 1.4 * seconds)
}

// An animal that's bounding between two points. It has landed when `progress` is 1.
pub data Bound { from: Point, to: Point, progress: F64 = 1.0 }

fn Bound.resting_at(point: Point) -> Bound { Bound { from: point, to: point } }

pub fn Bound.shadow(self) -> Point { @from.plus(@to.plus(@from, times: -1.0), times: @progress) }

pub fn Bound.lift(self) -> F64 { (@progress * pi).sin() * 34.0 }

fn Bound.follow(edit self, goal: Point, seconds: F64) {
  if goal != @to { self = Bound { from: @shadow(), to: goal, progress: 0.0 } }
  approach(edit @progress, 1.0, 2.4 * seconds)
}

pub data Life {
  hare: Bound,
  rust: Bound,
  ash: Bound,
  whiteness: F64,
  // This goes from 0 to 1 as a pounce plays out.
  capture: F64,
  snowfall: F64 = 0.0,
  clock: F64 = 0.0,
}

pub fn Life.new(shown: Scene) -> Life {
  Life {
    hare: Bound.resting_at(center_of(shown.hill, shown.position.hare)),
    rust: Bound.resting_at(center_of(shown.hill, shown.position.rust)),
    ash: Bound.resting_at(center_of(shown.hill, shown.position.ash)),
    whiteness: whiteness_in(shown),
    capture: if shown.position.is_caught() { 1.0 } else { 0.0 },
  }
}

pub fn Life.follow(edit self, shown: Scene, seconds: F64) {
  @hare.follow(center_of(shown.hill, shown.position.hare), seconds)
  @rust.follow(center_of(shown.hill, shown.position.rust), seconds)
  @ash.follow(center_of(shown.hill, shown.position.ash), seconds)
  approach(edit @whiteness, whiteness_in(shown), 0.9 * seconds)
  approach(edit @capture, 1.0, seconds)
  if not shown.position.is_caught() { @capture = 0.0 }
  approach(edit @snowfall, snowfall_in(shown), 1.5 * seconds)
  @clock += seconds
}

fn whiteness_in(shown: Scene) -> F64 { F64(Int(shown.position.coat)) / 2.0 }

// It snows on the days when the line has come down, and harder the further it came.
fn snowfall_in(shown: Scene) -> F64 {
  if shown.day == 0 { return 0.0 }
  drop = shown.hill.forecast[shown.day - 1] - shown.hill.forecast[shown.day]
  (F64(drop) / 3.0).clamp(0.0, 1.0)
}

fn approach(edit value: F64, goal: F64, step: F64) {
  value = goal.clamp(value - step, value + step)
}
