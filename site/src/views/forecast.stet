// A chart of the ground at each height on each day, with the hare's path across it.
import ../rules/hill { Height, SnowLine, shade_at, summit }
import ../session
import ../staging

pub view Forecast() {
  live slope = session.record.hill

  <section class="panel" aria-label="Forecast">
    <h3>"Forecast"</h3>
    <p class="caption">
      "A square's number is its height, and the dot is the hare. Pick a day to see its snow on the hill."
    </p>
    <Chart hare_height={@slope.height(staging.shown.position.hare)}>
      for day, snow_line in @slope.forecast key day {
        <Day
          day={day}
          snow_line={snow_line}
          hare_height={hare_height_on(day)}
          class.today={day == session.record.day()}
          class.past={day < session.record.day() and not session.record.is_over()}
          aria-pressed={staging.pinned_day == day}
          on.click={staging.toggle_pin(day)}
          on.pointermove={staging.hover(day)}
          on.pointerleave={staging.hover(none)}
        />
      }
    </Chart>
  </section>
}

// Its children are the days. Where they're too narrow for two digits, forecast.css gives the second
// week a row of its own. Only the styles know the width, so that row's axis is always made, and
// they hide it until it's needed.
pub view Chart(hare_height: Height, children: view()) {
  <div class="chart">
    <Axis hare_height={hare_height}/>
    <Axis hare_height={hare_height} class="second-week"/>
    children()
  </div>
}

view Axis(hare_height: Height, ...div) {
  <div class="axis" aria-hidden="true" ...>
    for height in reverse 1..=summit {
      <span class.current={height == hare_height}>"{height}"</span>
    }
    <b>"Day"</b>
  </div>
}

pub view Day(day: Int, snow_line: SnowLine, hare_height: Height?, ...button) {
  <button class="plain day" aria-label="Day {day + 1}: {outlook(snow_line)}" ...>
    for height in reverse 1..=summit {
      <span class={shade_at(height, snow_line).name} class.hare={hare_height == height}></span>
    }
    <b>"{day + 1}"</b>
  </button>
}

fn outlook(snow_line: SnowLine) -> Text {
  if snow_line == 0 { "white everywhere" } else { "snow line at height {snow_line}" }
}

// Where the hare spent that day, or where it is now if it has yet to move.
fn hare_height_on(day: Int) -> Height? {
  record = session.record
  if day > record.day() { return none }
  record.hill.height(record.positions[min(2 * day + 1, record.turn())].hare)
}
