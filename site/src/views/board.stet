// The picture of the hill.
import browser
import ../picture/painter { draw_scene }
import ../picture/scene { Scene }

pub view Board(shown: Scene) {
  <div class="board">
    <canvas
      width="1680"
      height="1440"
      role="img"
      aria-label="The hillside"
      on.mount={if element.get_context("2d") is some(pen) { draw_scene(pen, shown) }}
    ></canvas>
  </div>
}
