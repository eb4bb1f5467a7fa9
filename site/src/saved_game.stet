// A game as the text that the browser keeps. It has the moves and no positions, so it can only come
// back by being played through the rules.
import json { Json }
import ./contest { Contest, Role }
import ./levels { Level }
import ./rules/moves { Lynx, Move, Side }

// The chosen lynx is kept too, since a hint marks that one's leaps.
data SavedGame { level: Level, role: Role, favored: Side, played: List<Move>, chosen: Lynx }
SavedGame is Json { is_saved = true }

pub fn encode(state: Contest, chosen: Lynx) -> Text {
  Contest { level, role, favored, record, .. } = state
  json.encode(SavedGame { level, role, favored, played: record.played, chosen })
}

pub fn decode(text: Str) -> (Contest, Lynx)? {
  // A game comes back whole, or not at all.
  claim if result is some((state, _)) {
    json.try_decode<SavedGame>(text) is some(written)
      and (state.level, state.role, state.favored) == (written.level, written.role, written.favored)
      and state.record.played == written.played
  }

  saved = try json.try_decode<SavedGame>(text)
  (try Contest.from_moves(saved.level, saved.role, saved.favored, saved.played), saved.chosen)
}

// Every game that's saved can be read, and is then the game that was left, without its hint.
pub proof fn comes_back(left: Contest, chosen: Lynx) {
  claim if decode(encode(left, chosen)) returns decoded {
    decoded is some((back, lynx))
      and (back.level, back.role, back.favored) == (left.level, left.role, left.favored)
      and back.record == left.record
      and back.hint is none
      and lynx == chosen
  }
}
