// The editor's panels.
import widgets/shortcuts
import ../editor
import ../hillside { longest_name }
import ../keys
import ../rules/design { Animal, Brush, Design, most_days }
import ../rules/hill { Shade, summit }
import ../rules/moves { Side }
import ../words
import ./forecast { Chart, Day }

pub view Editing(design: Design) {
  <div class="surprises" role="group" aria-label="Surprise me">
    <span aria-hidden="true">"Surprise me"</span>
    for side in Side.all {
      <button aria-label="Surprise me for the {side.name}" on.click={editor.surprise_me(side)}>
        "for the {side.name}"
      </button>
    }
  </div>
  <Ground coat={design.start.coat}/>
  <Snow design={design}/>
  <div class="panel">
    <label>
      "Name"
      <input
        value={editor.typed_name}
        aria-invalid={editor.name is none}
        autocomplete="off"
        on.input={editor.rename(value)}
      />
    </label>
    if editor.name is none {
      <p class="notice" role="alert">
        "A name has 1 to {longest_name} characters, not all spaces."
      </p>
    }
  </div>
  <details class="panel">
    <summary>"Keys"</summary>
    <p>"Point at a square with the arrows, and press Enter."</p>
    <shortcuts.Sheet commands={keys.editor_commands}/>
  </details>
}

view Ground(coat: Shade) {
  <section class="panel" aria-label="The ground">
    <div class="verdict" role="status">
      if editor.is_drawing_surprise {
        <h2>"Drawing a hillside…"</h2>
        <p>"An edit will call it off."</p>
      } else if editor.verdict is some(verdict) {
        <h2>"The start favors the {verdict.favored.name}"</h2>
        <p>"{verdict.first_morning.count()} on the first morning"</p>
      } else {
        <h2>"Working it out…"</h2>
        <p>"You can go on editing."</p>
      }
    </div>
    <Coats chosen={coat}/>
    <div class="segmented" role="group" aria-label="Heights">
      <span class="caption" aria-hidden="true">"Height"</span>
      for height in 1..=summit {
        <BrushButton brush={:height(height)} aria-label="Height {height}" autofocus={height == 1}>
          "{height}"
        </BrushButton>
      }
    </div>
    <div class="segmented" role="group" aria-label="Boulders and animals">
      <BrushButton brush={:boulder}>"Boulder"</BrushButton>
      for animal in Animal.all {
        <BrushButton brush={:animal(animal)} aria-label="Move {animal.in_sentence}">
          {animal.title}
        </BrushButton>
      }
    </div>
    <p class="prompt" class.notice={not editor.notice.is_empty()} role="status">
      if editor.notice.is_empty() { {words.brush_prompt(editor.brush)} } else { {editor.notice} }
    </p>
  </section>
}

view Coats(chosen: Shade) {
  <div class="segmented coats" role="group" aria-label="The hare's starting coat">
    <span class="caption" aria-hidden="true">"Coat"</span>
    for coat in Shade.all {
      <button aria-pressed={coat == chosen} on.click={editor.choose_coat(coat)}>
        <i class="swatch {coat.name}"></i>{title_of(coat)}
      </button>
    }
  </div>
}

table title_of(coat: Shade) -> Str {
  :brown  => "Brown"
  :patchy => "Patchy"
  :white  => "White"
}

view BrushButton(brush: Brush, children: view(), ...button) {
  <button aria-pressed={brush == editor.brush} on.click={editor.choose_brush(brush)} ...>
    children()
  </button>
}

view Snow(design: Design) {
  live forecast = design.hill.forecast
  live hare_height = design.hill.height(design.start.hare)

  <section class="panel" aria-label="Forecast">
    <h3>"Forecast"</h3>
    <p class="caption">"Pick a day to see its snow on the hill, or to change it."</p>
    <Chart hare_height={@hare_height}>
      for day, snow_line in @forecast key day {
        <Day
          day={day}
          snow_line={snow_line}
          hare_height={if day == 0 { @hare_height } else { none }}
          aria-pressed={day == editor.picked_day}
          on.click={editor.toggle_day(day)}
        />
      }
    </Chart>
    <p id="snow-line" class="caption">
      "Day {editor.picked_day + 1}'s snow line. At 0, all is white."
    </p>
    <div class="segmented" role="group" aria-labelledby="snow-line">
      for line in 0..=summit {
        <button
          aria-label="Snow line {line}"
          aria-pressed={@forecast.get(editor.picked_day) == line}
          on.click={editor.set_snow_line(line)}
        >
          "{line}"
        </button>
      }
    </div>
    <div class="pair">
      <button disabled={@forecast.size == 1} on.click={editor.remove_day()}>
        "Remove day {editor.picked_day + 1}"
      </button>
      <button disabled={@forecast.size == most_days} on.click={editor.add_day()}>
        "Add a day"
      </button>
    </div>
  </section>
}
