// The frames that pick out squares. Each kind has a sign as well as a color.
import browser
import ./paint { Pen, fill_shape, stroke_shape }
import ./scene { Mark }

const frame = "M12 3H88Q97 3 97 12V88Q97 97 88 97H12Q3 97 3 88V12Q3 3 12 3Z"

table sign_of(mark: Mark) -> Str {
  :reachable       => "M48 50a2 3 0 1 1 0 .1Z"
  :deadly          => "M39 36L61 64M61 36L39 64"
  :winning         => "M38 50L47 64L64 36"
  :refuge          => "M37 66V54Q50 22 63 54V66Z"
  :prey or :chosen => ""
}

// This draws on a square that lies flat, as `terrain.on_square` provides.
pub fn draw_mark(pen: Pen, mark: Mark) {
  fill_shape(pen, "{mark.color}18", frame)
  stroke_shape(pen, "#1b1420b0", 7.5, "{frame}{sign_of(mark)}")
  stroke_shape(pen, mark.color, 4.5, "{frame}{sign_of(mark)}")
}

// This leaves the ground as it is, and stands out on any of it.
pub fn draw_frame(pen: Pen) { stroke_shape(pen, "#2f8cff", 10.0, frame) }
