// Who is playing a game.
import ./rules/moves { Side }

// One person has a side against the page, or else two people have chosen whose start they play on
// the six. They keep that choice while they're on an own hillside, which has no use for it.
pub type Players = against_page(side: Side) | two(start_for: Side)

// Whether a person makes this side's moves.
pub fn Players.plays(self, side: Side) -> Bool {
  claim result == (self != :against_page(if side == :hare { :lynxes } else { :hare }))

  self is :two(_) or self == :against_page(side)
}

// Each of the six has a start for either side, and this is the one that these players get.
pub fn Players.start_for(self) -> Side {
  // The start is never the page's.
  claim @plays(result)
  claim if self is :two(chosen) { result == chosen }

  match self {
    :against_page(side) => side
    :two(chosen) => chosen
  }
}

// A choice under "Play as", and the players that picking it gives.
pub table Role | title: Str    | players: Players {
  hare         | "Hare"        | :against_page(:hare)
  lynxes       | "Lynxes"      | :against_page(:lynxes)
  both         | "Two players" | :two(:hare)
}

pub table role_of(players: Players) -> Role {
  :against_page(:hare)   => :hare
  :against_page(:lynxes) => :lynxes
  :two(_)                => :both
}

claim every role: Role { role_of(role.players) == role }
