import ./own_samples { thaw }
import ./rules/moves { Position }
import ./rules/square { at }

const sample = `{"level":"first_snow","role":"both","favored":"hare","played":[{"hop":8},{"leap":["rust",16]},{"molt":"patchy"},"rest"],"chosen":"ash"}`

test "a saved game with every kind of move is read, and written the same again" {
  (state, chosen) = decode(sample) else panic("the sample is a legal game")
  expect state.record.now()
    == Position { hare: at("b5"), coat: :patchy, rust: at("c4"), ash: at("f5") }
  expect encode(state, chosen) == sample
}

test "each kind of players has its stored spelling, and no game has the page's start" {
  spellings: List<(Text, Players?)> = [
    (`"role":"hare","favored":"hare"`, :against_page(:hare)),
    (`"role":"lynxes","favored":"lynxes"`, :against_page(:lynxes)),
    (`"role":"both","favored":"hare"`, :two(:hare)),
    (`"role":"both","favored":"lynxes"`, :two(:lynxes)),
    (`"role":"hare","favored":"lynxes"`, none),
    (`"role":"lynxes","favored":"hare"`, none),
  ]
  for (spelling, players) in spellings {
    text = `{"level":"gully",` + spelling + `,"played":[],"chosen":"rust"}`
    expect decode(text).map(((state, _)) => state.players) == players
    if players is some(playing) {
      expect encode(Contest(:level(:gully), playing), :rust) == text
    }
  }
}

test "one fault drops the whole game" {
  for (right, wrong) in [
    ("first_snow", "last_snow"),
    (`"favored":"hare",`, ""),
    ("played", "moves"),
    // The start favors the page, or isn't the one that the moves were made from.
    ("both", "lynxes"),
    ("hare", "lynxes"),
    (`"hop":8`, `"hop":42`),
    (`"hop":8`, `"hop":-6`),
    (`"hop":8`, `"hop":9`),
    ("patchy", "white"),
    // The hare moves at dusk, and after it's caught.
    (`"rest"`, `{"hop":1}`),
    (`"rest"`, `{"leap":["rust",8]},"rest"`),
  ] {
    expect decode(sample.replace(right, wrong)) is none
  }

  for size in 0..sample.size { expect decode(sample[..size]) is none }
}

test "a game may run to the last dusk, and no further" {
  (rests, rest) = (`"rest",`, `"rest"`)
  expect decode(sample.replace(rest, rests.repeat(8) + rest)) is some((state, _))
    and state.record.is_over()
  expect decode(sample.replace(rest, rests.repeat(9) + rest)) is none
}

test "a game on an own hillside comes back in its coat, and only with the molts that suit it" {
  own = Own { ..thaw(), design: thaw().design.with_coat(:white) }
  var left = Contest(:own(own), :two(:hare))
  expect left.play(:molt(:patchy))
  text = encode(left, :rust)
  expect decode(text) is some((state, _))
    and state.record.positions.map(position => position.coat) == [:white, :patchy]
  expect decode(text.replace("white", "patchy")) is none
}

test "a game on an own hillside holds the hillside, and is dropped if that breaks a limit" {
  text = encode(Contest(:own(thaw()), :against_page(:hare)), :rust)
  expect decode(text) is some((state, _)) and state.hillside == :own(thaw())
  for (right, wrong) in [
    (thaw().name, ""),
    (thaw().name, "x".repeat(31)),
    (`"height":7`, `"height":8`),
    ("[7,7,5,2,7,0]", "[]"),
    ("[7,7,5,2,7,0]", "[7,7,5,2,7,0,0,0,0,0,0,0,0,0,0]"),
    ("brown", "gray"),
    // The hare is on a boulder, and on Rust.
    (`"hare":1,`, `"hare":10,`),
    (`"hare":1,`, `"hare":24,`),
  ] {
    expect decode(text.replace(right, wrong)) is none
  }
}
