// What a game is played on: one of the six, or a player's own.
import json { Json }
import ./levels { Level, start_of }
import ./players { Players }
import ./rules/design { Design }
import ./rules/hill { Hill }
import ./rules/moves { Position }

pub const longest_name = 30

pub type Name = Text where not it.is_blank() and it.char_count() <= longest_name

pub data Own { name: Name, design: Design }
pub Own is Json

pub type Hillside = level(Level) | own(Own)

pub fn Hillside.title(self) -> Text {
  match self {
    :level(level) => level.title
    :own(own) => own.name
  }
}

pub fn Hillside.is_same_as(self, other: Hillside) -> Bool {
  if self is :own(mine) and other is :own(theirs) {
    mine.design == theirs.design
  } else {
    self == other
  }
}

pub fn Hillside.hill(self) -> Hill {
  match self {
    :level(level) => level.hill()
    :own(own) => own.design.hill
  }
}

// An own hillside has one start, whoever is playing.
pub fn Hillside.start(self, players: Players) -> Position {
  match self {
    :level(level) => start_of(level, players.start_for())
    :own(own) => own.design.start
  }
}
