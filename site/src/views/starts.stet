// Two players' choice between a level's starts, or a word on an own hillside's only one.
import ../hillside { Own }
import ../rules/moves { Side }
import ../session
import ../sharing
import ../words

pub view Starts(chosen: Side) {
  fn choose(side: Side) {
    if side != chosen { session.leave_for(session.played_on, :two(side)) }
  }

  <div class="starts">
    <span aria-hidden="true">"Start favors"</span>
    <div class="segmented" role="group" aria-label="The start">
      for side in Side.all {
        <button
          aria-label="Start favors the {side.name}"
          aria-pressed={side == chosen}
          on.click={choose(side)}
        >
          "the {side.name}"
        </button>
      }
    </div>
  </div>
}

pub view OnlyStart(own: Own) {
  <div class="starts only">
    <p class="caption">{words.only_start(session.favored)}</p>
    <button on.click={sharing.copy_link(own)}>"Copy link"</button>
  </div>
}
