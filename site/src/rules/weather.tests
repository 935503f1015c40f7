const climate = Climate {
  haze: 0.1,
  bank_gap: 2000.0,
  breeze: 0.2,
  gust_gap: 3000.0,
  gust_strength: 0.5,
}

fn weather_after(ticks: Int, seed: Int = 1) -> Weather {
  var weather = Weather(climate, seed, 3000.0, 3600)
  for _ in 0..ticks { weather.advance() }
  weather
}

test "a morning begins calm, and then a bank of fog drifts in" (seed: Int) {
  expect weather_after(0, seed: seed).fog(0.0) == 0.1
  expect weather_after(0, seed: seed).wind(0.0) == 0.2
  expect weather_after(600, seed: seed).fog(50.0) >= 0.9
}

test "a gust is foreseen, arrives and passes" (seed: Int) {
  early = weather_after(500, seed: seed)
  expect early.wind(0.0) == 0.2 and early.wind_ahead(0.0, 10) == 0.2
  peak = weather_after(600, seed: seed).wind(0.0)
  expect 0.6 <= peak <= 0.7 and early.wind_ahead(0.0, 200) == peak
  expect weather_after(700, seed: seed).wind(0.0) == 0.2
}

test "the weather doesn't run out before the morning does" (seed: Int) {
  last = weather_after(3600, seed: seed)
  expect last.banks.any(bank => bank.center > 0.0) and last.gusts.any(gust => gust.center > -480.0)
}
