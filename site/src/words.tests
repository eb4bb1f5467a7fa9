import ./rules/hill { Forecast, Shade }
import ./rules/samples { even_slope, placed }

// An own hillside can have any weather, so a result may say who won and when, but not the season.
test "a result is true of any forecast" (forecast: Forecast, coat: Shade, choices: List<u8>) {
  var record = Game(even_slope(forecast), placed("a1", coat, "b3", "g6"))
  while not record.is_over() {
    options = record.options()
    expect record.play(options[Int(choices.get(record.turn()) else 0) % options.size])
  }

  said = "{heading(record)} {verdict(record, none)} {verdict(record, record.turn() - 1)}"
  for weather in ["winter", "spring", "autumn", "snow", "thaw"] {
    expect not said.lower_ascii().contains(weather)
  }

  expect heading(record)
    == if record.now().is_caught() {
      "Caught on day {record.turn() / 2}"
    } else {
      "The hare outlives the last dusk"
    }
}
