// The own hillsides of the tests. Each has Rust on d3 and Ash on f5.
import ./hillside { Name, Own }
import ./levels { Level }
import ./rules/design { Design }
import ./rules/hill { Forecast, Hill, Plot }
import ./rules/samples { placed }

// It has First Snow's ground.
fn variation(name: Name, forecast: Forecast, hare: Str) -> Own {
  slope = Hill { ..Level.first_snow.hill(), forecast }
  Own { name, design: Design { hill: slope, start: placed(hare, :brown, "d3", "f5") } }
}

// All is white for a day, so it favors the hare on b6, and the lynxes with the hare on d4.
pub fn one_day(hare: Str) -> Own { variation("One day", [0], hare) }

// It favors the hare, who has five refuges.
pub fn thaw() -> Own {
  variation("Thaw & <b>50%</b> #2 é", [7, 7, 5, 2, 7, 0], "b6")
}

// It has the steepest ground and the longest forecast that there can be.
pub fn checkerboard() -> Own {
  plots = List.filled_by(42, place => Plot { height: if place % 2 == 0 { 7 } else { 1 } })
  slope = Hill { plots, forecast: [7, 0, 7, 0, 7, 0, 7, 0, 7, 0, 7, 0, 7, 0] }
  Own {
    name: "Checkerboard",
    design: Design { hill: slope, start: placed("b6", :brown, "d3", "f5") },
  }
}

// "AAA" is First Snow with a white hare.
pub const aaa_address =
  "/#hillside=6677766556f65544554443c3333322222b21111111-b6d3f5w-775230-414141-93174bb6"

// "One" is First Snow with a single day, on which the hare is hidden where it sits.
pub const one_address =
  "/#hillside=6677766556f65544554443c3333322222b21111111-b6d3f5-7-4f6e65-8ba53bd7"
