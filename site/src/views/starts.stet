// Two players' choice between the hillside's starts.
import ../rules/moves { Side }
import ../session

pub view Starts() {
  fn choose(side: Side) {
    if side != session.favored { session.leave_for(session.level, :both, side) }
  }

  <div class="starts">
    <span aria-hidden="true">"Start favors"</span>
    <div class="segmented" role="group" aria-label="The start">
      for side in Side.all {
        <button
          aria-label="Start favors the {side.name}"
          aria-pressed={side == session.favored}
          on.click={choose(side)}
        >
          "the {side.name}"
        </button>
      }
    </div>
  </div>
}
