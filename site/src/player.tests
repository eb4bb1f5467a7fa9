// Steps that the page tests share.
import test_tabs { BrowserTab, TestColor, css, open_blank_tab, wait }
import ./hillside { Own }
import ./levels { Level }
import ./link
import ./picture/projection { across, corners_of, downhill, picture_width }
import ./rules/hill { Hill, Shade }
import ./rules/square { Square, all_squares, at, name_of }

// Without motion the picture is only painted when it changes, which keeps the tests quick.
pub fn open_game(has_touch: Bool = false, browser: Str = "tab") -> BrowserTab {
  tab = open_blank_tab(browser: browser)
  if has_touch { tab.add_touch_screen() }
  tab.set_reduced_motion(true)
  tab.visit("/")
  wait(100ms)
  tab
}

pub fn two_players(moves: [Str]) -> BrowserTab {
  tab = open_game()
  tab.click("Two players")
  make_moves(tab, moves)
  tab
}

// The hare sits on b6 while Rust goes by c4 to b5, and pounces in the snow of day 3.
pub const lost_moves = ["Sit still", "c4", "Sit still", "b5", "Sit still", "b6"]

pub fn lost_game() -> BrowserTab { two_players(lost_moves) }

// The person has the lynxes on First Snow, and the page's hare has made its first move.
pub fn first_dusk() -> BrowserTab {
  tab = open_game()
  tab.click("Lynxes")
  wait_for_reply()
  tab
}

// The page takes a second over its move.
pub fn wait_for_reply() { wait(1100ms) }

// This is the button's label, which has to name the hillside that the button shows.
pub fn hillside_button(tab: BrowserTab) -> Text { "Hillside: {read(tab, "#hillside")}" }

pub fn open_hillsides(tab: BrowserTab) { tab.click(hillside_button(tab)) }

// This waits until the hillside is solved.
pub fn choose_card(tab: BrowserTab, name: Str) {
  open_hillsides(tab)
  tab.click(css(".hillside strong", text: name))
  wait(100ms)
}

pub fn choose_hillside(tab: BrowserTab, level: Level) { choose_card(tab, level.title) }

pub fn square_named(name: Str) -> Text { css("#square-{at(name)}") }

pub fn label_of(tab: BrowserTab, name: Str) -> Text {
  tab.attribute(square_named(name), "aria-label") else panic("every square has a label")
}

// The names of the squares whose labels have these words.
pub fn squares_with(tab: BrowserTab, words: Str) -> Text {
  all_squares.map(name_of).filter(name => label_of(tab, name).contains(words)).sorted().join(" ")
}

// Each move is a square's name or a button's words. This waits for the page's answer to each.
pub fn make_moves(tab: BrowserTab, moves: [Str]) {
  for move in moves {
    tab.click(if move.size == 2 { square_named(move) } else { css(".moves span", text: move) })
    wait_for_reply()
  }
}

pub fn read(tab: BrowserTab, selector: Str) -> Text { tab.texts(css(selector)).join(" | ") }

pub fn heading(tab: BrowserTab) -> Text { read(tab, "aside h2") }

// This is empty if the page isn't asking anything.
pub fn question(tab: BrowserTab) -> Text { read(tab, "dialog.confirm h2") }

pub fn question_detail(tab: BrowserTab) -> Text { read(tab, "dialog.confirm p") }

pub fn answer(tab: BrowserTab, button: Str) {
  tab.click(css("dialog.confirm button", text: button))
}

// A canvas's color on a square of the first hillside, at fractions of the way across and down it.
pub fn color_on(tab: BrowserTab, canvas: Str, name: Str, right: F64, down: F64) -> TestColor {
  Probe(tab, canvas, Level.first_snow.hill()).color(at(name), right, down)
}

// Reads a canvas's colors on the squares of any hillside.
pub type Probe { tab: BrowserTab, canvas: Text, slope: Hill, scale: F64 }

pub fn Probe.new(tab: BrowserTab, canvas: Str, slope: Hill) -> Probe {
  Probe { tab, canvas, slope, scale: tab.bounding_box(css(canvas)).width / picture_width }
}

pub fn Probe.color(self, place: Square, right: F64, down: F64) -> TestColor {
  point = corners_of(@slope, place)[0].plus(across, times: right).plus(downhill, times: down)
  @tab.color_at(css(@canvas), point.x * @scale, point.y * @scale)
}

pub fn follow_hints(tab: BrowserTab, turns: Int) {
  for _ in 0..turns {
    tab.click("Hint")
    buttons = tab.texts(css(".moves .winning span"))
    move: Text = buttons.first() else squares_with(tab, "sure to win").first_bytes(2)
    make_moves(tab, [move])
  }
}

// The squares of the hare, Rust and Ash.
pub fn animals(tab: BrowserTab) -> Text {
  ["hare", "Rust", "Ash"]
    .map(animal => copy tab.name_of(css(".board button[aria-label*={animal}]")).first_bytes(2))
    .join(" ")
}

pub fn open_editor(tab: BrowserTab) {
  open_hillsides(tab)
  tab.click("Make a hillside")
}

// The brush is a button's label, such as "Height 7" or "Move Rust".
pub fn paint(tab: BrowserTab, brush: Str, name: Str) {
  tab.click(brush)
  tab.click(square_named(name))
}

pub fn chosen_coat(tab: BrowserTab) -> Text { read(tab, ".coats [aria-pressed=true]") }

// Days count from 1, as they do on the screen.
pub fn set_snow_line(tab: BrowserTab, day: Int, line: Int) {
  tab.click(css(".day:nth-of-type({day})"))
  tab.click("Snow line {line}")
}

// What the editor says once the solver has had its time.
pub fn verdict(tab: BrowserTab) -> Text {
  wait(300ms)
  read(tab, ".verdict > *")
}

// Opens the editor on First Snow, and makes the hillside of `own_samples.one_day`.
pub fn edit_one_day(tab: BrowserTab) {
  open_editor(tab)
  for _ in 0..5 { tab.click("Remove day 1") }
}

pub fn play_draft(tab: BrowserTab) {
  wait(300ms)
  tab.click("Play")
}

// The hillside, the players and the start that are chosen.
pub fn setup(tab: BrowserTab) -> Text {
  read(tab, "#masthead > button, :is(#masthead, .starts) [aria-pressed=true]")
}

pub fn reload(tab: BrowserTab) {
  tab.reload()
  wait(100ms)
}

// The name and the wins on each card that comes after the six.
pub fn own_cards(tab: BrowserTab) -> Text {
  open_hillsides(tab)
  expect tab.count(css(".hillside")) == 6 + tab.count(css(".own"))
  cards = read(tab, ".own :is(strong, .badge)")
  tab.click("Close")
  cards
}

pub fn address_of(own: Own) -> Text { "/#hillside={link.spell(own).utf8_lossy()}" }

// The link on the clipboard, in the form that `visit` takes.
pub fn copied_address(tab: BrowserTab) -> Text {
  whole = tab.copied() else panic("nothing was copied")
  (page, fragment) = whole.cut('#')
  expect page.starts_with("http") and page.ends_with("/")
  "/#{fragment else ""}"
}

pub fn visit(tab: BrowserTab, address: Str) {
  tab.visit(address)
  wait(100ms)
}

// This looks at a corner of the square that no drift, tuft, number or mark reaches.
pub fn painted_shade(land: Probe, place: Square) -> Shade {
  match land.color(place, 0.09, 0.34).b {
    0..=89 => :brown
    90..=199 => :patchy
    else => :white
  }
}

// Whether that day's small map has this kind of shape on these squares, and on no others.
pub fn is_mapped(tab: BrowserTab, day: Int, kind: Str, places: [Square]) -> Bool {
  map = ".morning:nth-child({day})"
  is_only_on(tab, "{map} {kind}", places, place => {
    "{map} g[transform='translate({place % 7 * 10} {place / 7 * 10})'] {kind}"
  })
}

// Whether these squares of the hill have these words in their labels, and no others do.
pub fn is_labeled(tab: BrowserTab, words: Str, places: [Square]) -> Bool {
  label = "[aria-label*='{words}']"
  is_only_on(tab, ".board {label}", places, place => "#square-{place}{label}")
}

// This asks the browser two questions, which is far quicker than one for each square.
fn is_only_on(
  tab: BrowserTab,
  anywhere: Str,
  places: [Square],
  selector: fn(Square) -> Text,
) -> Bool {
  tab.count(css(anywhere)) == places.size
    and (places.is_empty() or tab.count(css(places.map(selector).join(", "))) == places.size)
}
