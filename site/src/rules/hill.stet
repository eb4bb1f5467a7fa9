// A hillside and its weather.
import ./square { Square, square_count }

// Coats and the ground come in the same three shades.
pub type Shade = brown | patchy | white

pub const summit = 7

pub type Height = Int where 1 <= it <= summit

// The height at which the ground is patchy. At 0, the whole hill is white.
pub type SnowLine = Int where 0 <= it <= summit

// The snow line on each day.
pub type Forecast = List<SnowLine> where 1 <= it.size <= 30

pub data Plot { height: Height, has_boulder: Bool = false }

pub data Hill { plots: List<Plot>, forecast: Forecast } where plots.size == square_count

// Reads a map that has a height for each square, followed by # where there's a boulder.
pub fn Hill.from_map(map: Str, forecast: Forecast) -> Hill {
  plots = map.words().list().map(word => {
    Plot { height: Height(word[0] - '0'), has_boulder: word.ends_with("#") }
  })

  Hill { plots, forecast }
}

pub fn Hill.days(self) -> Int { @forecast.size }

pub fn Hill.height(self, square: Square) -> Height { @plots[square].height }

pub fn Hill.is_open(self, square: Square) -> Bool { not @plots[square].has_boulder }

pub fn shade_at(height: Height, snow_line: SnowLine) -> Shade {
  if height > snow_line { :white } else if height == snow_line { :patchy } else { :brown }
}

// Days count from 0.
pub fn Hill.ground(self, day: Int, square: Square) -> Shade {
  require 0 <= day < @days()

  // The snow falls exactly as forecast.
  claim (result == :white) == (@plots[square].height > @forecast[day])
  claim (result == :brown) == (@plots[square].height < @forecast[day])

  shade_at(@height(square), @forecast[day])
}
