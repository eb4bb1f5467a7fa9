import ../rules/moves { Position }
import ../rules/samples { even_slope }

test "the picture settles on its scene, even if a change is interrupted" (
  first: Position,
  second: Position,
  last: Position,
) {
  slope = even_slope([7, 0])
  var life = Life(Scene(slope, 0, first)), weather = Weather {}
  life.follow(Scene(slope, 0, second), 0.1)
  shown = Scene(slope, 1, last, is_dusk: true)
  life.follow(shown, settling_time)
  weather.follow(shown, settling_time)
  expect weather == Weather { snow_line: 0.0, dusk: 1.0 }
  expect life.hare.shadow() == center_of(slope, last.hare)
  expect life.rust.shadow() == center_of(slope, last.rust)
  expect life.ash.shadow() == center_of(slope, last.ash)
  expect life.whiteness == [0.0, 0.5, 1.0][Int(last.coat)]
  expect (life.capture == 1.0) == last.is_caught()
}

test "a picture that opens on a saved game doesn't play its molts or its capture again" {
  position = Position { hare: 1, coat: :white, rust: each(1, 2), ash: 3 }
  life = Life(Scene(even_slope([7, 0]), 1, position))
  expect life.whiteness == 1.0 and life.capture == if position.is_caught() { 1.0 } else { 0.0 }
}
