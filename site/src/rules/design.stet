// A hillside that a player makes, and the edits that they make it by.
import ./hill { Height, Hill, Shade, SnowLine }
import ./moves { Position }
import ./square { Square }

pub const most_days = 14

// Two hillsides are the same one exactly when their designs are equal.
pub data Design { hill: Hill, start: Position }
  where hill.forecast.size <= most_days and is_fair_start(hill, start)

fn is_fair_start(slope: Hill, start: Position) -> Bool {
  Position { hare, rust, ash, .. } = start
  slope.is_open(hare)
    and slope.is_open(rust)
    and slope.is_open(ash)
    and hare != rust
    and hare != ash
    and rust != ash
}

// This is none if they break a limit.
pub fn Design.checked(hill: Hill, start: Position) -> Design? {
  if hill.days() <= most_days and is_fair_start(hill, start) {
    Design { hill, start }
  } else {
    none
  }
}

pub table Animal | title: Str | in_sentence: Str {
  hare           | "Hare"     | "the hare"
  rust           | "Rust"     | "Rust"
  ash            | "Ash"      | "Ash"
}

pub fn Design.square_of(self, animal: Animal) -> Square {
  match animal {
    :hare => @start.hare
    :rust => @start.rust
    :ash => @start.ash
  }
}

fn Design.animal_on(self, place: Square) -> Animal? {
  claim every animal: Animal { (result == animal) == (@square_of(animal) == place) }

  Animal.all.first_where(animal => @square_of(animal) == place)
}

// What a press on a square puts there.
pub type Brush = height(Height) | boulder | animal(Animal)

// What's on a square, and keeps a boulder or another animal off it.
pub type Obstacle = boulder | animal(Animal)

pub fn Design.painted(self, place: Square, brush: Brush) -> Design fails Obstacle {
  claim fails == match brush {
    :height(_) => false
    :boulder => any animal: Animal { @square_of(animal) == place }
    :animal(moved) => @hill.plots[place].has_boulder
      or any other: Animal { other != moved and @square_of(other) == place }
  }

  // It changes what the brush names, and nothing else.
  claim if succeeds {
    result.hill.forecast == @hill.forecast
      and result.start.coat == @start.coat
      and (every other: Square {
        (was, now) = (@hill.plots[other], result.hill.plots[other])
        now.has_boulder == (was.has_boulder != (other == place and brush == :boulder))
          and now.height == if other == place and brush is :height(set) { set } else { was.height }
      })
      and every animal: Animal {
        result.square_of(animal)
          == if brush == :animal(animal) { place } else { @square_of(animal) }
      }
  }

  var slope = @hill, start = @start
  match brush {
    :height(height) => slope.plots[place].height = height
    :boulder => {
      if @animal_on(place) is some(animal) { fail :animal(animal) }
      slope.plots[place].has_boulder = slope.is_open(place)
    }
    :animal(moved) => {
      if not slope.is_open(place) { fail :boulder }
      if @animal_on(place) is some(other) and other != moved { fail :animal(other) }
      match moved {
        :hare => start.hare = place
        :rust => start.rust = place
        :ash => start.ash = place
      }
    }
  }

  Design { hill: slope, start }
}

pub fn Design.with_coat(self, coat: Shade) -> Design {
  claim result.start.coat == coat and result.hill == @hill
  claim every animal: Animal { result.square_of(animal) == @square_of(animal) }

  Design { ..self, start: Position { ..@start, coat } }
}

pub fn Design.with_snow_line(self, day: Int, line: SnowLine) -> Design {
  require 0 <= day < @hill.days()
  claim result.start == @start

  var forecast = @hill.forecast
  forecast[day] = line
  Design { ..self, hill: Hill { ..@hill, forecast } }
}

// The new day comes last, and has the snow of the day before it.
pub fn Design.with_day_added(self) -> Design {
  require @hill.days() < most_days
  claim result.start == @start

  forecast = @hill.forecast + [@hill.forecast[@hill.days() - 1]]
  Design { ..self, hill: Hill { ..@hill, forecast } }
}

pub fn Design.without_day(self, day: Int) -> Design {
  require 0 <= day < @hill.days() and @hill.days() > 1
  claim result.start == @start

  forecast = @hill.forecast[..day] + @hill.forecast[day + 1..]
  Design { ..self, hill: Hill { ..@hill, forecast } }
}
