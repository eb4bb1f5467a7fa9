import ./hill { Forecast, Hill, Shade }
import ./moves { Position }
import ./square { at }

// Each square's height is its row's number, and d3 has a boulder.
pub fn even_slope(forecast: Forecast) -> Hill {
  map = """
    6 6 6 6  6 6 6
    5 5 5 5  5 5 5
    4 4 4 4  4 4 4
    3 3 3 3# 3 3 3
    2 2 2 2  2 2 2
    1 1 1 1  1 1 1
    """
  Hill.from_map(map, forecast)
}

pub fn placed(hare: Str, coat: Shade, rust: Str, ash: Str) -> Position {
  Position { hare: at(hare), coat, rust: at(rust), ash: at(ash) }
}
