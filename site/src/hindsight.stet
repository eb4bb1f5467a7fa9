// The mornings of a finished game, and the refuges that each one had.
import ./rules/hill { Shade }
import ./rules/moves { Position, day_of }
import ./rules/refuges { refuges_on, slips }
import ./rules/solver { Solution }
import ./rules/square { Square }
import ./session

pub data Morning { key day: Int, position: Position, refuges: List<Square> }

pub fn Morning.count(self) -> Text { @refuges.size.with_noun("refuge", "refuges") }

// The coat that the maps are drawn for, or none for the one that the hare really woke in.
pub var mapped_coat: Shade? = none

// This is empty until the game is over, so that the maps give nothing away.
pub live mornings: List<Morning> = if session.record.is_over()
    and session.state.solution is some(solved) {
  List.filled_by(session.record.day() + 1, day => morning_of(solved, day))
} else {
  []
}

// The last turn that changed who would win.
pub live deciding_turn: Int? = if session.state.solution is some(solved) {
  slips(solved, session.record).last()
} else {
  none
}

pub live deciding_day: Int? = @deciding_turn.map(turn => day_of(turn))

task forget_coat {
  restart on session.record

  @mapped_coat = none
}

pub fn map_coat(coat: Shade?) { @mapped_coat = coat }

fn morning_of(solved: Solution, day: Int) -> Morning {
  real = session.record.positions[2 * day]
  position = Position { ..real, coat: @mapped_coat else real.coat }
  Morning { day, position, refuges: refuges_on(solved, day, position) }
}
