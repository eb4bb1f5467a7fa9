import icons { Icon }
import ../session
import ../staging

pub view Tools() {
  <div class="tools">
    <button class="ghost" disabled={not session.has_person_moved} on.click={session.undo()}>
      <Icon name={icons.undo_2}/>"Undo"
    </button>
    <button class="ghost" disabled={not session.can_hint} on.click={staging.ask_for_hint()}>
      <Icon name={icons.lightbulb}/>"Hint"
    </button>
    <button
      class="ghost"
      disabled={not session.has_person_moved}
      on.click={session.leave_for(session.played_on, session.players)}
    >
      <Icon name={icons.rotate_ccw}/>"Start over"
    </button>
  </div>
}
