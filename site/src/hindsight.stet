// The mornings of a finished game, and the refuges that each one had.
import ./rules/hill { Shade }
import ./rules/moves { day_of }
import ./session

// The coat that the maps are drawn for, or none for the one that the hare really woke in.
pub var mapped_coat: Shade? = none

pub live mornings = session.state.mornings(@mapped_coat)
pub live deciding_turn = session.state.deciding_turn()
pub live deciding_day: Int? = @deciding_turn.map(turn => day_of(turn))

task forget_coat {
  restart on session.record

  @mapped_coat = none
}

pub fn map_coat(coat: Shade?) { @mapped_coat = coat }
