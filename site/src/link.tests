import random
import ./own_samples { thaw }
import ./rules/square { all_squares }

// This was written from README.md, with zlib's CRC.
const sample = "6677766556f65544554443c3333322222b21111111-b6d3f5-775270-546861772026203c623e3530253c2f623e20233220c3a9-cbc8a889"

test "a link has the form that README.md gives" {
  expect spell(thaw()) == sample.bytes and read(sample) == thaw()
}

// So were these.
table sample_in(coat: Shade) -> Text {
  :brown  => sample
  :patchy => sample.replace("f5-", "f5p-").replace("cbc8a889", "aa63f22d")
  :white  => sample.replace("f5-", "f5w-").replace("cbc8a889", "4469eb5d")
}

test "each coat has its own link" {
  coat = each(Shade.brown, Shade.patchy, Shade.white)
  own = Own { ..thaw(), design: thaw().design.with_coat(coat) }
  expect spell(own) == sample_in(coat).bytes and read(sample_in(coat)) == own
}

test "a link that's cut short, has lost a character or has a wrong one opens nothing" {
  text = sample_in(each(Shade.brown, Shade.patchy, Shade.white))
  for at in 0..text.size {
    expect read(text[..at]) is none and read(text[..at] + text[at + 1..]) is none
    for other in ["1", "6", "b", "B", "-", "p", "w"] {
      expect text[at..at + 1] == other or read(text[..at] + other + text[at + 1..]) is none
    }
  }

  expect read(text + "0") is none
}

// The sample with one change, and with the check that suits it.
fn forged(right: Str, wrong: Str) -> List<u8> {
  body = sample[..sample.size - 9].replace(right, wrong)
  concat([body, "-", check_of(body)])
}

test "a link that breaks a limit opens nothing, and one at the limit opens" {
  name = codec.hex(thaw().name)
  for (right, wrong) in [
    ("6677766", "8677766"), ("6677766", "0677766"), ("6677766", "h677766"), ("6677766", "667776"),
    ("775270", ""), ("775270", "775280"), ("775270", "7".repeat(15)),
    // An animal is on a boulder, on another, or off the hill.
    ("b6d3f5", "d5d3f5"), ("b6d3f5", "b6b3f5"), ("b6d3f5", "b6d3f2"),
    ("b6d3f5", "d3d3f5"), ("b6d3f5", "b6f5f5"), ("b6d3f5", "f5d3f5"),
    ("b6d3f5", "h6d3f5"), ("b6d3f5", "b7d3f5"),
    (name, ""), (name, "2020"), (name, "ff"), (name, codec.hex("x".repeat(31))),
    // A coat is spelled in some other way.
    ("b6d3f5", "b6d3f5b"), ("b6d3f5", "b6d3f5W"), ("b6d3f5", "b6d3f5pw"), ("b6d3f5", "wb6d3f5"),
  ] {
    expect read(forged(right, wrong)) is none
  }

  for (right, other) in [
    ("775270", "0"),
    ("775270", "7".repeat(14)),
    (name, "2d"),
    (name, codec.hex("🐇".repeat(30))),
  ] {
    expect read(forged(right, other)) is not none
  }
}

test "any hillside opens from its link, and not from a shorter one" (
  ground: [Plot; 42],
  seed: u32,
  name: Name,
  coat: Shade,
) {
  var dice = random.new(seed), plots = List.filled_by(42, place => ground[place])
  [hare, rust, ash] = dice.sample(all_squares, 3) else panic("there are three squares")
  for place in [hare, rust, ash] { plots[place].has_boulder = false }
  forecast = List.filled_by(1 + dice.below(14), _ => SnowLine(dice.below(8)))
  own = Own {
    name,
    design: Design { hill: Hill { plots, forecast }, start: Position { hare, coat, rust, ash } },
  }

  text = spell(own)
  expect read(text) == own and read(text[..dice.below(text.size)]) is none
}

test "any text opens nothing, or the hillside that it spells" (text: List<u8>) {
  for whole in [text, concat([sample[..50], text])] {
    if read(whole) is some(own) { expect spell(own) == whole }
  }
}
