// A game as the text that the browser keeps. It has the moves and no positions, so it can only come
// back by being played through the rules.
import json { Json }
import ./contest { Contest, Role }
import ./hillside { Hillside, Own }
import ./levels { Level }
import ./rules/moves { Lynx, Move, Side }

// The chosen lynx is kept too, since a hint marks that one's leaps. `favored` only picks a level's
// start, and isn't believed of an own hillside.
data SavedGame {
  level: Level?,
  own: Own? = none,
  role: Role,
  favored: Side,
  played: List<Move>,
  chosen: Lynx,
}

SavedGame is Json { is_saved = true }

fn SavedGame.played_on(self) -> Hillside? {
  match (@level, @own) {
    (some(level), none) => :level(level)
    (none, some(own)) => :own(own)
    else => none
  }
}

pub fn encode(state: Contest, chosen: Lynx) -> Text {
  Contest { role, start_for: favored, record, .. } = state
  level: Level? = if state.hillside is :level(one_of_six) { one_of_six } else { none }
  own: Own? = if state.hillside is :own(made) { made } else { none }
  json.encode(SavedGame { level, own, role, favored, played: record.played, chosen })
}

pub fn decode(text: Str) -> (Contest, Lynx)? {
  // A game comes back whole, or not at all.
  claim if result is some((state, _)) {
    json.try_decode<SavedGame>(text) is some(written)
      and written.played_on() == state.hillside
      and (state.role, state.start_for) == (written.role, written.favored)
      and state.record.played == written.played
  }

  saved = try json.try_decode<SavedGame>(text)
  played_on = try saved.played_on()
  (try Contest.from_moves(played_on, saved.role, saved.favored, saved.played), saved.chosen)
}

// Every game that's saved can be read, and is then the game that was left, without its hint.
pub proof fn comes_back(left: Contest, chosen: Lynx) {
  claim if decode(encode(left, chosen)) returns decoded {
    decoded is some((back, lynx))
      and (back.hillside, back.role, back.start_for) == (left.hillside, left.role, left.start_for)
      and back.record == left.record
      and back.hint is none
      and lynx == chosen
  }
}
