// The grid that every hillside is laid out on. Squares are numbered like the letters on a page, so
// row 0 is the top of the hill.

pub const columns = 7
pub const rows = 6
pub const square_count = columns * rows

pub type Square = Int where 0 <= it < square_count

pub const all_squares: List<Square> = List.filled_by(square_count, number => Square(number))

pub fn column_of(square: Square) -> Int { square % columns }

pub fn row_of(square: Square) -> Int { square / columns }

// A step is never diagonal.
pub fn steps_between(from: Square, to: Square) -> Int {
  (column_of(from) - column_of(to)).abs() + (row_of(from) - row_of(to)).abs()
}

// Squares are named as on a chessboard, with a1 at the bottom left.
pub fn name_of(square: Square) -> Text {
  "{Char("abcdefg"[column_of(square)])}{rows - row_of(square)}"
}

// This is for names that are written in the source, so a wrong one is a bug.
pub fn at(name: Str) -> Square {
  all_squares.first_where(square => name_of(square) == name) else panic("there's no such square")
}

expect (name_of(0), name_of(6), name_of(35)) == ("a6", "g6", "a1")
expect at("g1") == 41
expect steps_between(at("a1"), at("b2")) == 2
expect steps_between(at("g6"), at("a5")) == 7
