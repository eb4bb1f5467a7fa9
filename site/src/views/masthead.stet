// The title, and the choice of what to play.
import icons { Icon }
import ../editor
import ../hillside { Hillside }
import ../players { Role, role_of }
import ../session
import ../words
import ./hillsides { Hillsides }

pub view Masthead() {
  var is_choosing = false

  fn choose(next: Hillside) {
    @is_choosing = false
    if not next.is_same_as(session.played_on) { session.leave_for(next, session.players) }
  }

  <header id="masthead" class="masthead">
    if editor.is_open {
      <h1>"Make a hillside"</h1>
      <button on.click={editor.close()}>"Cancel"</button>
      <button class="primary" disabled={not editor.can_play} on.click={editor.play()}>
        "Play"
      </button>
    } else {
      <h1>"The Hare Turns White"</h1>
      <button
        id="hillside"
        aria-label="Hillside: {session.played_on.title()}"
        aria-haspopup="dialog"
        title={if session.played_on is :own(own) { own.name }}
        on.click={@is_choosing = true}
      >
        <Icon name={icons.mountain_snow}/>
        <span class="name">{session.played_on.title()}</span>
        <Icon name={icons.chevron_down}/>
      </button>
      <div class="segmented" role="group" aria-label="Play as">
        for role in Role.all { <RoleButton role={role}/> }
      </div>
    }
  </header>
  if @is_choosing {
    <Hillsides
      on.choose={choose(value)}
      on.make={
        @is_choosing = false
        editor.open()
      }
      on.close={@is_choosing = false}
    />
  }
}

// On an own hillside, the only side to be had against the page is the one that it's known to favor.
view RoleButton(role: Role) {
  live is_chosen = role == role_of(session.players)
  live is_off =
    session.played_on is :own(_) and role.players is :against_page(side) and session.favored != side

  <button
    aria-pressed={@is_chosen and not @is_off}
    disabled={@is_off}
    title={if @is_off { words.only_start(session.favored) }}
    on.click={if not @is_chosen { session.leave_for(session.played_on, role.players) }}
  >
    {role.title}
  </button>
}
