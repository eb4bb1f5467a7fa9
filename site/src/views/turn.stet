// Whose turn it is, and the moves that aren't made on the picture.
import ../picture/scene { mark_for }
import ../rules/hill { Shade }
import ../rules/moves { Lynx, Move, Side, is_hidden }
import ../session
import ../words

pub view Turn() {
  live record = session.record

  <section class="panel" aria-label="This turn">
    <div role="status">
      <h2>{words.heading(@record)}</h2>
      <p class="cover" class.exposed={not is_hidden(@record.hill, @record.day(), @record.now())}>
        {words.cover(@record)}
      </p>
      <p class="prompt" class.notice={not session.notice.is_empty()}>
        if session.notice.is_empty() {
          "{words.last_move(@record)} {prompt()}"
        } else {
          {session.notice}
        }
      </p>
    </div>
    <div class="moves">
      if session.persons_side == Side.hare { <HareMoves/> }
      if session.persons_side == Side.lynxes { <LynxMoves/> }
    </div>
  </section>
}

// This has the shape of a turn, so that little moves when the turn takes its place.
pub view UncheckedTurn() {
  <section class="panel" aria-label="This turn">
    <div role="status">
      <h2>{words.time_of_day(session.record)}</h2>
      <p class="cover waiting">"Working back from the last day…"</p>
      <p class="prompt">"The game goes on once the page has checked it."</p>
    </div>
    <div class="moves"></div>
  </section>
}

fn prompt() -> Text {
  match session.persons_side {
    some(:hare) => "Hop to a marked square, or spend the day here."
    some(:lynxes) =>
      "Leap {session.chosen_lynx.title} to a marked square, or choose the other lynx."
    none if session.players == :against_page(:hare) => "The lynxes are stirring…"
    none => "The hare sniffs the air…"
  }
}

view HareMoves() {
  <MoveButton move={:rest}>"Sit still"</MoveButton>
  for coat in Shade.all {
    if session.record.options().has(:molt(coat)) {
      <MoveButton move={:molt(coat)}>
        <i class="swatch {coat.name}"></i>"Molt {coat.name}"
      </MoveButton>
    }
  }
}

// The hill only marks the chosen lynx's leaps, so each button says if a hint has any for its lynx.
view LynxMoves() {
  for lynx in Lynx.all {
    <button aria-pressed={lynx == session.chosen_lynx} on.click={session.choose_lynx(lynx)}>
      <span><i class="swatch {lynx.name}"></i>{lynx.title}</span>
      if session.state.has_hinted_leap(lynx) { <small class="hinted">"has a green leap"</small> }
    </button>
  }
  <MoveButton move={:rest}>"Lie in wait"</MoveButton>
}

view MoveButton(move: Move, children: view()) {
  live mark = mark_for(session.state, move)

  <button class={@mark.name} on.click={session.play(move)}>
    <span>children()</span>
    if @mark != :reachable { <small>{@mark.meaning}</small> }
  </button>
}
