// The games that have been won against the page, which the browser remembers.
import json { Json }
import storage
import ./levels { Level }
import ./rules/moves { Side }

pub data Challenge { level: Level, side: Side }
Challenge is Json

data Progress { won: List<Challenge> = [] }
Progress is Json

live saved = storage.slot("hare-turns-white", Progress {})

pub fn has_won(challenge: Challenge) -> Bool { @saved.value.won.has(challenge) }

pub fn add_win(challenge: Challenge) {
  @saved.change(it => if not it.won.has(challenge) { it.won.push(challenge) })
}

// The first challenge that's still to be won, looking onward from a hillside and then round again.
pub fn next_from(level: Level) -> Challenge? {
  for step in 0..Level.all.size {
    for side in Side.all {
      challenge = Challenge { level: Level.all[(Int(level) + step) % Level.all.size], side }
      if not has_won(challenge) { return challenge }
    }
  }

  none
}
