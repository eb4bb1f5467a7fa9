// The picture of the hill. An unseen button lies over each square, so that a pointer, the keys and
// a screen reader all reach it in the same way.
import ../keys
import ../picture/projection { across, center_of, downhill, picture_height, picture_width }
import ../rules/square { Square, all_squares, name_of }
import ../staging
import ./canvases { Canvases }

pub view Board() {
  <div class="board">
    <Canvases/>
    if not staging.shown.banner.is_empty() { <p class="banner">{staging.shown.banner}</p> }
    for place in all_squares { <SquareButton place={place}/> }
    for place in all_squares {
      if staging.shown.shows_height(place) { <HeightLabel place={place}/> }
    }
  </div>
}

// A height is text in front of the picture, so no paint covers it and it needn't shrink with the
// hill. It's in the square's near left corner, beside an animal's feet.
view HeightLabel(place: Square) {
  live slope = staging.shown.hill
  live spot = center_of(@slope, place).plus(across, times: -0.35).plus(downhill, times: 0.28)

  <span
    class="height"
    aria-hidden="true"
    style.left="{@spot.x / picture_width * 100.0}%"
    style.top="{@spot.y / picture_height * 100.0}%"
  >
    "{@slope.height(place)}"
  </span>
}

view SquareButton(place: Square) {
  live center = center_of(staging.shown.hill, place)
  live position = staging.shown.position

  <button
    id="square-{place}"
    class="plain"
    class.occupied={@position.hare == place or @position.has_lynx_on(place)}
    style.left="{@center.x / picture_width * 100.0}%"
    style.top="{@center.y / picture_height * 100.0}%"
    aria-label={staging.shown.describe(place)}
    tabindex={if place == keys.cursor { 0 } else { -1 }}
    on.focus={keys.point_at(place)}
    on.click={staging.press(place)}
  ></button>
}
