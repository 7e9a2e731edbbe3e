// Made-up summer weather. It depends only on a seed and the time, so a run can be repeated.
import random
import ./calendar { Minute }
import ./plan { Depth, millimetre }

const sunrise = 6 * 60
const daylight_minutes = 14 * 60

// Each day has one sky. Its rain falls in one spell, which can come at any hour.
pub table Sky | chance: F64 | evaporation_mm: Int | rain_mm: Int | rain_minutes: Int {
  hot         | 0.25        | 8                   | 0            | 0
  sunny       | 0.40        | 6                   | 0            | 0
  cloudy      | 0.20        | 3                   | 0            | 0
  showers     | 0.10        | 2                   | 6            | 150
  stormy      | 0.05        | 2                   | 18           | 60
}

// The weather in one minute.
pub data Weather { sky: Sky, rain: Depth, evaporation: Depth }

pub fn at(seed: Int, minute: Minute) -> Weather {
  var rng = random.stream(seed, calendar.day_of(minute))
  sky = Sky.all[rng.weighted(Sky.all.map(sky => sky.chance)) else panic("no sky has a chance")]
  rain_starts = rng.below(calendar.minutes_per_day - sky.rain_minutes)

  time = calendar.time_of(minute)
  is_raining = rain_starts <= time < rain_starts + sky.rain_minutes
  is_light = sunrise <= time < sunrise + daylight_minutes
  Weather {
    sky,
    rain: if is_raining { sky.rain_mm * millimetre / sky.rain_minutes } else { 0 },
    evaporation: if is_light { sky.evaporation_mm * millimetre / daylight_minutes } else { 0 },
  }
}
