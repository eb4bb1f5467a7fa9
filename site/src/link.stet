// An own hillside as the text of a link, in the form that README.md gives. Each hillside has one
// spelling, which doesn't say whom it favors.
import codec
import crc
import ./hillside { Name, Own }
import ./rules/design { Design }
import ./rules/hill { Forecast, Height, Hill, Plot, Shade, SnowLine }
import ./rules/moves { Position }
import ./rules/square { Square, column_of, columns, row_of, rows, square_count }

pub const prefix = "hillside="

// Whether the part of an address after its # is meant as a link, even one that's cut very short.
pub fn is_meant(fragment: Str) -> Bool {
  not fragment.is_empty() and (fragment.starts_with(prefix) or prefix.starts_with(fragment))
}

pub fn spell(own: Own) -> List<u8> {
  body = spell_design(own.design) + ['-'] + codec.hex(own.name).bytes
  body + ['-'] + check_of(body)
}

pub fn spell_design(design: Design) -> List<u8> {
  Position { hare, coat, rust, ash } = design.start
  squares = [file_of(hare), rank_of(hare), file_of(rust), rank_of(rust), file_of(ash), rank_of(ash)]
  start = squares + suffix_of(coat)
  design.hill.plots.map(letter_of) + ['-'] + start + ['-'] + design.hill.forecast.map(digit_of)
}

// This keeps a link that was damaged on its way from opening some other hillside.
fn check_of(body: [u8]) -> List<u8> {
  var sum = List<u8>()
  sum.put_be32(crc.crc32(0, body))
  codec.hex(sum).into_bytes()
}

fn letter_of(plot: Plot) -> u8 {
  (if plot.has_boulder { 'a' } else { '1' }) + u8(plot.height - 1)
}

// Brown has no letter, since links and storage keys were in use before there was any other coat.
table suffix_of(coat: Shade) -> List<u8> {
  :brown  => []
  :patchy => ['p']
  :white  => ['w']
}

fn digit_of(line: SnowLine) -> u8 { '0' + u8(line) }

fn file_of(place: Square) -> u8 { 'a' + u8(column_of(place)) }

fn rank_of(place: Square) -> u8 { '0' + u8(rows - row_of(place)) }

// A part that can't be read is left out, since a text only counts if it's just what its hillside
// would be spelled as.
pub fn read(text: [u8]) -> Own? {
  claim if result is some(own) { spell(own) == text }

  // An older link has a dash straight after its squares, and never opens in another coat.
  claim if result is some(own) { (own.design.start.coat == :brown) == (text[49] == '-') }

  (start_at, coat_at) = (square_count + 1, square_count + 7)
  if text.size < coat_at { return none }
  (suffix, some(after_start)) = text[coat_at..].cut('-') else return none
  (lines, some(rest)) = after_start.cut('-') else return none
  (hex_name, _) = rest.cut('-')
  plots = text[..square_count].filter_map(plot_of)
  forecast = try Forecast.of(lines.filter_map(line_of))
  if plots.size != square_count { return none }
  start = Position {
    hare: try square_at(text[start_at], text[start_at + 1]),
    coat: try coat_of(suffix),
    rust: try square_at(text[start_at + 2], text[start_at + 3]),
    ash: try square_at(text[start_at + 4], text[start_at + 5]),
  }

  name = try Name.of(try (try codec.from_hex(hex_name)).utf8())
  own = Own { name, design: try Design.checked(Hill { plots, forecast }, start) }
  if spell(own) == text { own } else { none }
}

fn plot_of(letter: u8) -> Plot? {
  has_boulder = letter >= 'a'
  Plot {
    height: try Height.of(Int(letter) - (if has_boulder { 'a' } else { '1' }) + 1),
    has_boulder,
  }
}

fn coat_of(suffix: [u8]) -> Shade? { Shade.all.first_where(coat => suffix_of(coat) == suffix) }

fn line_of(digit: u8) -> SnowLine? { SnowLine.of(Int(digit) - '0') }

fn square_at(file: u8, rank: u8) -> Square? {
  Square.of((rows - (Int(rank) - '0')) * columns + Int(file) - 'a')
}

// A link opens exactly the hillside that was copied, so no two hillsides have the same one.
pub proof fn opens_what_was_copied(own: Own) {
  claim read(spell(own)) == own

  text = spell(own)
  Hill { plots, forecast } = own.design.hill
  suffix = suffix_of(own.design.start.coat)
  lines = forecast.map(digit_of)
  hex_name = codec.hex(own.name).bytes
  check = check_of(spell_design(own.design) + ['-'] + hex_name)

  // The ground and the squares are in fixed places.
  prove text[..42] == plots.map(letter_of)
  prove every plot: Plot { plot_of(letter_of(plot)) == plot }
  prove text[..42].filter_map(plot_of) == plots
  prove every place: Square { square_at(file_of(place), rank_of(place)) == place }
  prove square_at(text[43], text[44]) == own.design.start.hare
  prove square_at(text[45], text[46]) == own.design.start.rust
  prove square_at(text[47], text[48]) == own.design.start.ash

  // The coat, the forecast and the name have no dash in them, so each ends at the next one.
  forecast_at = 50 + suffix.size
  prove text[forecast_at..] == lines + ['-'] + hex_name + ['-'] + check
  prove text[49..] == suffix + ['-'] + text[forecast_at..]
  prove text[49..].cut('-').0 == suffix
  prove text[49..].cut('-').1 is some(rest) and rest == text[forecast_at..]
  prove coat_of(suffix) == own.design.start.coat
  prove not lines.has('-')
  proof codec.hex_digits_match_bytes(own.name)
  prove not hex_name.has('-')
  prove text[forecast_at..].cut('-').0 == lines
  prove text[forecast_at..].cut('-').1 is some(rest) and rest == hex_name + ['-'] + check
  prove text[forecast_at..].cut('-').1 is some(rest) and rest.cut('-').0 == hex_name
  prove lines.filter_map(line_of) == forecast
  prove codec.from_hex(hex_name) == own.name.bytes
}

pub proof fn opens_nothing_if_cut_short(own: Own, size: Int) {
  require 0 <= size < spell(own).size
  claim read(spell(own)[..size]) is none
}

// A design's spelling is its key in storage, so no name or win can land on another hillside.
pub proof fn spells_one_design(first: Design, second: Design) {
  claim (spell_design(first) == spell_design(second)) == (first == second)
}
