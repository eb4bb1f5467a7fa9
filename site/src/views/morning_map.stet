// One morning, seen from above.
import ../rules/moves { Lynx }
import ../rules/refuges { Morning }
import ../rules/square { Square, all_squares, column_of, row_of }
import ../staging

pub view MorningMap(morning: Morning) {
  live is_safe = morning.refuges.has(morning.position.hare)

  <button
    class="plain morning"
    aria-label="Morning {morning.day + 1}: {morning.count()}, and the hare is {if @is_safe { "in one" } else { "outside" }}"
    aria-pressed={staging.pinned_day == morning.day}
    on.click={staging.pin(morning.day)}
  >
    <svg viewBox="0 0 70 60" aria-hidden="true">
      for place in all_squares { <MapSquare morning={morning} place={place}/> }
    </svg>
    <b class.safe={@is_safe}>"Day {morning.day + 1} {if @is_safe { "✓" } else { "✗" }}"</b>
    <small>{morning.count()}</small>
  </button>
}

view MapSquare(morning: Morning, place: Square) {
  live ground = morning.hill.ground(morning.day, place)
  live is_refuge = morning.refuges.has(place)

  <g transform="translate({column_of(place) * 10} {row_of(place) * 10})">
    <g class.dimmed={not @is_refuge}>
      <rect width="9.4" height="9.4" rx="1.2" class="on-{@ground.name}"/>
      if @ground == :patchy { <path class="drifts" d="M1 0H4.7V9.4H8.4L9.4 8.4V4.7H0V1Z"/> }
    </g>
    if @is_refuge {
      <rect class="refuge" x="0.6" y="0.6" width="8.2" height="8.2" rx="0.8"/>
    }
    if not morning.hill.is_open(place) { <Boulder/> }
    if morning.position.hare == place { <circle class="hare" cx="4.7" cy="4.7" r="2.4"/> }
    if morning.position.lynx_on(place) is some(lynx) {
      <path class="lynx" class.gray={lynx == Lynx.ash} d="M1 .6L3.4 3H6L8.4 .6V6L4.7 9L1 6Z"/>
    }
  </g>
}

// It has the shape of the boulders on the hill.
view Boulder() {
  <path class="boulder" d="M.6 7.2L1.2 3.8L3.2 1.6L6.1 1.3L8.1 3.6L8.8 7.1L6.5 8.5L2.7 8.3Z"/>
  <path class="lit-face" d="M1.5 3.9L3.3 1.9L6 1.6L7.8 3.7L5.7 4.6Z"/>
  <path class="shaded-face" d="M7.8 3.7L8.5 7L6.4 8.2L5.7 4.6Z"/>
}
