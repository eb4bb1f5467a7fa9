// A game as the text that the browser keeps. It has the moves and no positions, so it can only come
// back by being played through the rules.
import json { Json }
import ./contest { Contest }
import ./hillside { Hillside, Own }
import ./levels { Level }
import ./players { Players, Role, role_of }
import ./rules/moves { Lynx, Move, Side }

// The chosen lynx is kept too, since a hint marks that one's leaps.
data SavedGame {
  level: Level?,
  own: Own? = none,
  role: Role,
  start_for: Side,
  played: List<Move>,
  chosen: Lynx,
}

// Browsers already hold games with this spelling.
SavedGame is Json {
  is_saved = true
  start_for as "favored"
}

fn SavedGame.played_on(self) -> Hillside? {
  match (@level, @own) {
    (some(level), none) => :level(level)
    (none, some(own)) => :own(own)
    else => none
  }
}

// This is none if it asks for the page's start.
fn SavedGame.players(self) -> Players? {
  if @role == :both { return Players.two(@start_for) }
  if @role.players.start_for() == @start_for { @role.players } else { none }
}

pub fn encode(state: Contest, chosen: Lynx) -> Text {
  (role, start_for) = (role_of(state.players), state.players.start_for())
  level: Level? = if state.hillside is :level(one_of_six) { one_of_six } else { none }
  own: Own? = if state.hillside is :own(made) { made } else { none }
  json.encode(SavedGame { level, own, role, start_for, played: state.record.played, chosen })
}

pub fn decode(text: Str) -> (Contest, Lynx)? {
  // A game comes back whole, or not at all.
  claim if result is some((state, _)) {
    json.try_decode<SavedGame>(text) is some(written)
      and written.played_on() == state.hillside
      and (role_of(state.players), state.players.start_for()) == (written.role, written.start_for)
      and state.record.played == written.played
  }

  saved = try json.try_decode<SavedGame>(text)
  played_on = try saved.played_on()
  (try Contest.from_moves(played_on, try saved.players(), saved.played), saved.chosen)
}

// Every game that's saved can be read, and is then the game that was left, without its hint.
pub proof fn comes_back(left: Contest, chosen: Lynx) {
  claim if decode(encode(left, chosen)) returns decoded {
    decoded is some((back, lynx))
      and (back.hillside, back.players) == (left.hillside, left.players)
      and back.record == left.record
      and back.hint is none
      and lynx == chosen
  }
}
