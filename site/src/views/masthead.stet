// The title, and the choice of what to play.
import ../session { Role }

pub view Masthead() {
  <header class="masthead">
    <h1>"The Hare Turns White"</h1>
    <div class="segmented" role="group" aria-label="Play as">
      for role in Role.all {
        <button
          aria-pressed={role == session.role}
          on.click={if role != session.role { session.leave_for(session.level, role) }}
        >
          {role.title}
        </button>
      }
    </div>
  </header>
}
