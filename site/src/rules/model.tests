// A second solver, written from README.md, that says what the maps should show. It shares only the
// page's types, and works on sets of the hare's squares, where the page takes one position at a
// time.
import ./hill { Hill, Shade }
import ./moves { Position }
import ./square { Square }

// This has a bit for each square.
type Squares = u64

// Where the hare is safe, for each coat, each square of Rust's and each square of Ash's.
type Safety = List<List<List<Squares>>>

pub type Model { mornings: List<Safety> }

pub fn Model.new(slope: Hill) -> Model {
  open = squares_where(place => not slope.plots[place].has_boulder)
  leaps = List.filled_by(42, from => {
    near = beside(just(from)) & open
    listed((near | beside(near)) & open & ~just(from))
  })

  var mornings: List<Safety> = [safety((_, rust, ash) => open & ~just(rust) & ~just(ash))]
  for day in reverse 0..slope.forecast.size {
    cover = Shade.all.map(coat => squares_where(place => ground_of(slope, day, place) == coat))
    dusk = safety((coat, rust, ash) => {
      next = mornings[0][coat]
      var safe = next[rust][ash]

      // A hare that's hidden on a square needn't fear a leap to it.
      for to in leaps[rust] {
        if to != ash { safe &= next[to][ash] | (cover[coat] & just(to)) }
      }

      for to in leaps[ash] {
        if to != rust { safe &= next[rust][to] | (cover[coat] & just(to)) }
      }

      safe
    })

    mornings.insert(0, safety((coat, rust, ash) => {
      var safe = beside(dusk[coat][rust][ash])
      for worn in max(coat - 1, 0)..=min(coat + 1, 2) { safe |= dusk[worn][rust][ash] }
      safe & open & ~just(rust) & ~just(ash)
    }))
  }

  Model { mornings }
}

pub fn Model.refuges(self, day: Int, morning: Position) -> List<Square> {
  listed(@mornings[day][Int(morning.coat)][morning.rust][morning.ash])
}

pub fn ground_of(slope: Hill, day: Int, place: Int) -> Shade {
  Shade.all[1 + (slope.plots[place].height - slope.forecast[day]).clamp(-1, 1)]
}

fn safety(safe: fn(Int, Int, Int) -> Squares) -> Safety {
  List.filled_by(3, coat => {
    List.filled_by(42, rust => List.filled_by(42, ash => safe(coat, rust, ash)))
  })
}

const left_edge: Squares = squares_where(place => place % 7 == 0)

// This may have bits beyond the hill's last square.
fn beside(squares: Squares) -> Squares {
  (squares << 7) | (squares >> 7) | ((squares << 1) & ~left_edge) | ((squares & ~left_edge) >> 1)
}

fn just(place: Int) -> Squares { u64(1) << place }

fn squares_where(is_in: fn(Int) -> Bool) -> Squares {
  var squares: Squares = 0
  for place in 0..42 {
    if is_in(place) { squares |= just(place) }
  }

  squares
}

fn listed(squares: Squares) -> List<Square> {
  List.filled_by(42, place => Square(place)).filter(place => (squares & just(place)) != 0)
}
