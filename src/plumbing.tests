import ./alerts { Alerts }
import ./garden { Garden }
import ./samples { sample_plan }

// The meter at 22:10 on day 1, when lawn (14 L/min) and roses (6) are open and bank (10) isn't.
fn reading_with(lawn: Pipe, bank: Pipe, roses: Pipe, is_main_leaking: Bool = false) -> Reading {
  var garden = Garden.new(sample_plan(), 1), alerts = Alerts.new()
  for _ in 0..22 * 60 + 10 { garden.pass_minute(edit alerts) }
  Plumbing { pipes: [lawn, bank, roses, :sound, :sound], is_main_leaking }.reading(
    garden.controller,
    0,
  )
}

test "the meter adds up what the pipes draw" {
  expect reading_with(:sound, :sound, :sound) == 20_000
  expect reading_with(:sound, :sound, :burst) == 29_000
  expect reading_with(:blocked, :sound, :sound) == 8800
  expect reading_with(:sound, :sound, :sound, is_main_leaking: true) == 23_000
}

test "a closed zone draws nothing unless it's stuck" {
  expect reading_with(:sound, each(:burst, :blocked), :sound) == 20_000
  expect reading_with(:sound, :stuck, :sound) == 30_000
}

test "the tap limits even a burst" { expect reading_with(:burst, :sound, :burst) == 48_000 }
