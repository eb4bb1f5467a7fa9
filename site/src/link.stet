// An own hillside as the text of a link, in the form that README.md gives. Each hillside has one
// spelling, which doesn't say whom it favors.
import codec
import crc
import ./hillside { Name, Own }
import ./rules/design { Design }
import ./rules/hill { Forecast, Height, Hill, Plot, SnowLine }
import ./rules/moves { Position }
import ./rules/square { Square, column_of, columns, row_of, rows, square_count }

pub const prefix = "hillside="

// Whether the part of an address after its # is meant as a link, even one that's cut very short.
pub fn is_meant(fragment: Str) -> Bool {
  not fragment.is_empty() and (fragment.starts_with(prefix) or prefix.starts_with(fragment))
}

pub fn spell(own: Own) -> List<u8> {
  body = spell_design(own.design) + ['-'] + codec.hex(own.name).bytes
  body + ['-'] + check_of(body)
}

pub fn spell_design(drawn: Design) -> List<u8> {
  Position { hare, rust, ash, .. } = drawn.start
  start = [file_of(hare), rank_of(hare), file_of(rust), rank_of(rust), file_of(ash), rank_of(ash)]
  drawn.hill.plots.map(letter_of)
    + ['-']
    + start
    + ['-']
    + drawn.hill.forecast.map(line => '0' + u8(line))
}

// This keeps a link that was damaged on its way from opening some other hillside.
fn check_of(body: [u8]) -> List<u8> {
  var sum = List<u8>()
  sum.put_be32(crc.crc32(0, body))
  codec.hex(sum).into_bytes()
}

fn letter_of(plot: Plot) -> u8 {
  (if plot.has_boulder { 'a' } else { '1' }) + u8(plot.height - 1)
}

fn file_of(place: Square) -> u8 { 'a' + u8(column_of(place)) }

fn rank_of(place: Square) -> u8 { '0' + u8(rows - row_of(place)) }

// A part that can't be read is left out, since a text only counts if it's just what its hillside
// would be spelled as.
pub fn read(text: [u8]) -> Own? {
  claim if result is some(own) { spell(own) == text }

  (start_at, forecast_at) = (square_count + 1, square_count + 8)
  if text.size < forecast_at { return none }
  (lines, some(rest)) = text[forecast_at..].cut('-') else return none
  (hex_name, _) = rest.cut('-')
  plots = text[..square_count].filter_map(plot_of)
  forecast = try Forecast.of(lines.filter_map(digit => SnowLine.of(Int(digit) - '0')))
  if plots.size != square_count { return none }
  start = Position {
    hare: try square_at(text[start_at], text[start_at + 1]),
    rust: try square_at(text[start_at + 2], text[start_at + 3]),
    ash: try square_at(text[start_at + 4], text[start_at + 5]),
  }

  name = try Name.of(try (try codec.from_hex(hex_name)).utf8())
  own = Own { name, design: try Design.checked(Hill { plots, forecast }, start) }
  if spell(own) == text { own } else { none }
}

fn plot_of(letter: u8) -> Plot? {
  has_boulder = letter >= 'a'
  Plot {
    height: try Height.of(Int(letter) - (if has_boulder { 'a' } else { '1' }) + 1),
    has_boulder,
  }
}

fn square_at(file: u8, rank: u8) -> Square? {
  Square.of((rows - (Int(rank) - '0')) * columns + Int(file) - 'a')
}
