// The title, and the choice of what to play.
import icons { Icon }
import ../contest { Role }
import ../levels { Level }
import ../session
import ./hillsides { Hillsides }

pub view Masthead() {
  var is_choosing = false

  fn choose(level: Level) {
    @is_choosing = false
    if level != session.level { session.leave_for(level, session.role, session.favored) }
  }

  fn play_as(role: Role) {
    if role != session.role {
      session.leave_for(session.level, role, role.favored_at_first)
    }
  }

  <header id="masthead" class="masthead">
    <h1>"The Hare Turns White"</h1>
    <button
      aria-label="Hillside: {session.level.title}"
      aria-haspopup="dialog"
      on.click={@is_choosing = true}
    >
      <Icon name={icons.mountain_snow}/>{session.level.title}<Icon name={icons.chevron_down}/>
    </button>
    <div class="segmented" role="group" aria-label="Play as">
      for role in Role.all {
        <button aria-pressed={role == session.role} on.click={play_as(role)}>{role.title}</button>
      }
    </div>
  </header>
  if @is_choosing {
    <Hillsides on.choose={choose(value)} on.close={@is_choosing = false}/>
  }
}
