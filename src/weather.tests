import ./calendar { minutes_per_day }

fn skies(seed: Int) -> List<Sky> {
  List.filled_by(200, day => at(seed, day * minutes_per_day).sky)
}

test "a day's rain and evaporation add up to its sky's" (seed: Int, day: u16) {
  minutes = List.filled_by(minutes_per_day, time => at(seed, Int(day) * minutes_per_day + time))
  sky = minutes[0].sky
  expect minutes.all(weather => weather.sky == sky)
  expect minutes.sum(weather => weather.rain) == sky.rain_mm * millimetre

  // Each minute of daylight can round a nanometre away.
  shortfall = sky.evaporation_mm * millimetre - minutes.sum(weather => weather.evaporation)
  expect 0 <= shortfall < daylight_minutes
  expect minutes[0].evaporation == 0
}

test "every sky comes up, and each seed has weather of its own" {
  expect Sky.all.all(sky => skies(1).has(sky))
  expect skies(1) != skies(2)
}
