// What the picture is asked to show.
import ../rules/hill { Hill }
import ../rules/moves { Position }
import ../rules/square { Square, name_of }

pub table Mark | meaning: Str       | color: Str {
  reachable    | "in reach"         | "#ffd84a"
  deadly       | "caught at dusk"   | "#ff5a4d"
  prey         | "open to a pounce" | "#ff5a4d"
  winning      | "sure to win"      | "#35e39a"
  refuge       | "refuge"           | "#35e39a"
  chosen       | "chosen"           | "#7cc4ff"
}

pub data Scene {
  hill: Hill,
  day: Int,
  is_dusk: Bool = false,
  position: Position,
  marks: Map<Square, Mark> = Map(),
}

// Says in words all that the picture shows of a square.
pub fn Scene.describe(self, place: Square) -> Text {
  if not @hill.is_open(place) { return "{name_of(place)}, boulder" }
  var parts: List<Text> = [
    name_of(place),
    "height {@hill.height(place)}",
    @hill.ground(@day, place).name,
  ]
  if @position.hare == place { parts.push("{@position.coat.name} hare") }
  if @position.lynx_on(place) is some(lynx) { parts.push("{lynx.title} the lynx") }
  if @marks.get(place) is some(mark) { parts.push(mark.meaning) }
  parts.join(", ")
}
