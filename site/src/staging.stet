// Decides what the picture shows.
import ./picture/scene { Mark, Scene }
import ./rules/moves { Side }
import ./rules/square { Square }
import ./session

pub live shown = present_scene()

fn present_scene() -> Scene {
  Scene {
    hill: session.record.hill,
    day: session.record.day(),
    is_dusk: session.record.side_to_move() != Side.hare,
    position: session.record.now(),
    marks: move_marks(),
  }
}

fn move_marks() -> Map<Square, Mark> {
  var marks = Map<Square, Mark>()
  side = session.persons_side else return marks
  now = session.record.now()
  if side == :lynxes { marks[now.square_of(session.chosen_lynx)] = :chosen }
  for move in session.record.options() {
    match move {
      :hop(to) => marks[to] = if session.record.is_fatal(move) { :deadly } else { :reachable }
      :leap(_, to) if move == session.leap_to(to) => marks[to] = if to == now.hare {
        :prey
      } else {
        :reachable
      }
      else => {}
    }
  }

  marks
}
