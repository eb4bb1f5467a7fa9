// One morning, seen from above.
import ../rules/moves { Lynx }
import ../rules/refuges { Morning }
import ../rules/square { Square, all_squares, column_of, row_of }
import ../staging

pub view MorningMap(morning: Morning) {
  live is_safe = morning.refuges.has(morning.position.hare)

  <button
    class="plain morning"
    aria-label="Morning {morning.day + 1}: {morning.count()}, and the hare is {if @is_safe { "in one" } else { "outside" }}"
    aria-pressed={staging.pinned_day == morning.day}
    on.click={staging.pin(morning.day)}
  >
    <svg viewBox="0 0 70 60" aria-hidden="true">
      for place in all_squares { <MapSquare morning={morning} place={place}/> }
    </svg>
    <b class.safe={@is_safe}>"Day {morning.day + 1} {if @is_safe { "✓" } else { "✗" }}"</b>
    <small>{morning.count()}</small>
  </button>
}

view MapSquare(morning: Morning, place: Square) {
  <g transform="translate({column_of(place) * 10} {row_of(place) * 10})">
    <rect
      width="9.4"
      height="9.4"
      rx="1.2"
      class="on-{morning.hill.ground(morning.day, place).name}"
      class.refuge={morning.refuges.has(place)}
      class.boulder={not morning.hill.is_open(place)}
    />
    if morning.position.hare == place { <circle class="hare" cx="4.7" cy="4.7" r="3.4"/> }
    if morning.position.lynx_on(place) is some(lynx) {
      <path class="lynx" class.gray={lynx == Lynx.ash} d="M1 .6L3.4 3H6L8.4 .6V6L4.7 9L1 6Z"/>
    }
  </g>
}
