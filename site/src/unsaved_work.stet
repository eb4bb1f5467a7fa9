// All that the editor holds, and when dropping it would lose something that the person made.
import ./draft { Draft }
import ./rules/design { Design }
import ./rules/solver { Solution }

pub type Work {
  pub readonly draft: Draft,
  // This is as it was typed, so it may not be a fit name.
  pub readonly name: Text,
  // These two are what the editor opened on.
  first_design: Design,
  first_name: Text,
  last_surprise: Design? = none,
}

pub fn Work.new(design: Design, name: Text) -> Work {
  claim result.draft.design == design and result.name == name
  claim not result.would_reload_lose_any() and not result.would_surprise_lose_any()

  Work { draft: Draft(design), name, first_design: design, first_name: name }
}

// A reload drops everything, so even a surprise or a new name is a loss.
pub fn Work.would_reload_lose_any(self) -> Bool {
  @draft.design != @first_design or @name != @first_name
}

// A surprise keeps the name, and it's no loss to replace another surprise.
pub fn Work.would_surprise_lose_any(self) -> Bool {
  @draft.design != (@last_surprise else @first_design)
}

pub fn Work.change(edit self, next: Design) {
  claim @draft.design == next and identical(self, Work { ..old self, draft: @draft })

  @draft.change(next)
}

pub fn Work.learn(edit self, take solved: Solution) {
  claim @draft.design == old @draft.design and identical(self, Work { ..old self, draft: @draft })

  @draft.learn(solved)
}

pub fn Work.rename(edit self, typed: Text) {
  claim identical(self, Work { ..old self, name: typed })

  @name = typed
}

pub fn Work.accept_surprise(edit self, take found: Draft) {
  claim identical(self, Work { ..old self, draft: found, last_surprise: found.design })
  claim not @would_surprise_lose_any()

  @last_surprise = found.design
  @draft = found
}
