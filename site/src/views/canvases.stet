// Keeps the two canvases painted.
import browser
import ../picture/motion { Life, Weather, settling_time }
import ../picture/paint { Pen }
import ../picture/painter { paint_air, paint_animals, paint_land }
import ../picture/projection { picture_height, picture_width }
import ../staging

pub view Canvases() {
  <canvas
    id="land"
    role="img"
    aria-label="The hillside"
    on.mount={await animate_land(element)}
  ></canvas>
  <canvas id="life" aria-hidden="true" on.mount={await animate_life(element)}></canvas>
}

// How many of the screen's own pixels the picture is wide.
var pixel_width = 840

// When its graphics restart, the browser gives each canvas back blank.
var times_wiped = 0

// A canvas that has settled is painted again when any of these changes.
live paint_inputs = (staging.shown, @pixel_width, @times_wiped)

fn pen_for(canvas: HTMLCanvasElement) -> Pen? {
  canvas.on_contextrestored(_ => @times_wiped += 1)
  canvas.get_context("2d")
}

fn measure(canvas: HTMLCanvasElement) {
  @pixel_width = (F64(canvas.client_width) * window.device_pixel_ratio).to_int_clamped(280, 2100)
}

fn fit(canvas: HTMLCanvasElement) {
  if canvas.width == @pixel_width and canvas.height == pixel_height() { return }
  canvas.width = @pixel_width
  canvas.height = pixel_height()
}

fn pixel_height() -> Int {
  (F64(@pixel_width) * picture_height / picture_width).to_int_clamped(1, 2100)
}

fn animate_land(canvas: HTMLCanvasElement) {
  pen = pen_for(canvas) else return
  measure(canvas)
  ResizeObserver(_ => measure(canvas)).observe(canvas)
  var weather = Weather.of(staging.shown), timer = FrameTimer {}
  loop {
    seconds = await timer.next()
    (shown, painted) = (staging.shown, @paint_inputs)
    weather.follow(shown, seconds)
    fit(canvas)
    paint_land(pen, shown, weather)
    if weather == Weather.of(shown) { await until @paint_inputs != painted }
  }
}

fn animate_life(canvas: HTMLCanvasElement) {
  pen = pen_for(canvas) else return
  var life = Life(staging.shown), timer = FrameTimer {}
  loop {
    seconds = await timer.next()
    (shown, painted) = (staging.shown, @paint_inputs)
    life.follow(shown, seconds)

    // Otherwise the hare would take a breath each time that a still picture is painted.
    if prefers_stillness() { life.clock = 0.0 }
    fit(canvas)
    paint_animals(pen, shown, life)
    if prefers_stillness() { await until @paint_inputs != painted } else { paint_air(pen, life) }
  }
}

type FrameTimer { last_frame: F64 = 0.0 }

// Waits for a frame, and returns how many seconds of motion it should show.
fn FrameTimer.next(edit self) -> F64 {
  if prefers_stillness() { return settling_time }
  now = await Window.next_frame()
  gap = now - replace(edit @last_frame, now)
  gap.clamp(0.0, 100.0) / 1000.0
}

fn prefers_stillness() -> Bool { Window.matches_media("(prefers-reduced-motion: reduce)") }
