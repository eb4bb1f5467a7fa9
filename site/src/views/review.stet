// How a finished game was decided, with a map of each morning's refuges.
import ../hindsight
import ../levels { Level }
import ../progress
import ../rules/hill { Shade }
import ../session
import ../staging
import ../words
import ./morning_map { MorningMap }

pub view Review() {
  // If the page has been scrolled, the result would appear out of sight.
  task show_result { Window.scroll_into_view("masthead") }

  <section class="panel" aria-label="The result">
    <div role="alert">
      <h2>{words.heading(session.record)}</h2>
      <p class="verdict">
        if not session.is_solved {
          "Working back from the last day…"
        } else {
          {words.verdict(session.record, hindsight.deciding_turn)}
        }
      </p>
    </div>
    <div class="next">
      if session.has_beaten_page { <NextChallenge/> }
      if staging.pinned_day is some(day) and day < hindsight.mornings.size {
        <button on.click={session.rewind_to(2 * day)}>"Replay from day {day + 1}"</button>
      }
    </div>
  </section>
  <section class="panel" aria-label="Refuges">
    <h3>"Refuges, morning by morning"</h3>
    <p class="caption">
      "A hare that woke in a green frame could outlast anything the lynxes tried."
    </p>
    <div class="maps">
      for morning in hindsight.mornings { <MorningMap morning={morning}/> }
    </div>
    <div class="segmented" role="group" aria-label="The coat that the maps are for">
      <CoatButton coat={none} label="Its own coat"/>
      for coat in Shade.all { <CoatButton coat={coat} label="If {coat.name}"/> }
    </div>
  </section>
}

view NextChallenge() {
  live from: Level = if session.played_on is :level(level) { level } else { :first_snow }

  if progress.next_from(@from) is some(next) {
    <button class="primary" on.click={session.start(:level(next.level), :against_page(next.side))}>
      "Next: {next.level.title}, as the {next.side.name}"
    </button>
  } else {
    <p class="success">"You've won every hillside from both sides."</p>
  }
}

view CoatButton(coat: Shade?, label: Str) {
  <button aria-pressed={hindsight.mapped_coat == coat} on.click={hindsight.map_coat(coat)}>
    {label}
  </button>
}
