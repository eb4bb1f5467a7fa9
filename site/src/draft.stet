// The hillside that's in the editor, and all that has been worked out about it. They're one type,
// so no verdict can be left over from an earlier edit.
import ./rules/design { Design }
import ./rules/game { Game }
import ./rules/moves { Side }
import ./rules/refuges { Morning, morning_of }
import ./rules/solver { Solution, favored_by }
import ./rules/survival { can_survive }

pub type Draft { pub readonly design: Design, pub readonly solution: Solution? = none }
  claim if @solution is some(solved) { solved.hill == @design.hill }

pub fn Draft.new(design: Design) -> Draft {
  claim result.design == design

  Draft { design }
}

// A solution covers every start, so another square or coat doesn't need a new one.
pub fn Draft.change(edit self, next: Design) {
  claim @design == next

  if next.hill != @design.hill { @solution = none }
  @design = next
}

// A solution that's for other ground, or another forecast, is ignored.
pub fn Draft.learn(edit self, take solved: Solution) {
  claim @design == old @design
  claim if solved.hill == @design.hill { @solution is not none }

  if solved.hill == @design.hill { @solution = solved }
}

pub data Verdict { favored: Side, first_morning: Morning }

pub fn Draft.verdict(self) -> Verdict? {
  claim (result is none) == (@solution is none)
  claim if result is some(Verdict { favored, first_morning }) {
    (favored == :hare) == can_survive(@design.hill, 0, @design.start)
      and first_morning.hill == @design.hill
      and first_morning.day == 0
      and first_morning.position == @design.start
  }

  solved = @solution else return none
  Verdict {
    favored: favored_by(solved, @design.start),
    first_morning: morning_of(solved, Game(@design.hill, @design.start), 0, none),
  }
}
