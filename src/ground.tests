import ./plan { millimetre }

const bank = ZonePlan {
  name: "bank",
  soil: :clay,
  slope: :steep,
  plants: :grass,
  area: 25,
  flow: 10,
}

test "a run and its soak put every drop into the soil" (zone: ZonePlan) {
  var ground = Ground { in_soil: 0 }
  run = min(zone.run_minutes(), ground.minutes_to_fill(zone))
  for _ in 0..run { ground.pass_minute(zone, zone.sprinkle(), 0) }
  for _ in 0..zone.soak_minutes() { ground.pass_minute(zone, 0, 0) }

  expect run >= 1
  expect ground == Ground { in_soil: run * zone.sprinkle(), puddle: 0 }
}

test "most of one long run on a clay bank would run off" {
  var ground = Ground { in_soil: 0 }
  for _ in 0..30 { ground.pass_minute(bank, bank.sprinkle(), 0) }

  expect 30 * bank.sprinkle() == 12 * millimetre
  expect ground == Ground { in_soil: 2_100_000, puddle: 2 * millimetre }
}

test "the plants use their share, until the soil is empty" {
  var ground = Ground { in_soil: millimetre }
  ground.pass_minute(bank, 0, millimetre)
  expect ground.in_soil == 200_000
  ground.pass_minute(bank, 0, millimetre)
  expect ground.in_soil == 0
}

test "endless rain only fills the soil" {
  var ground = Ground.new(bank)
  expect ground.moisture(bank) == 55
  for _ in 0..1000 { ground.pass_minute(bank, millimetre, 0) }

  expect ground.moisture(bank) == 100 and ground.minutes_to_fill(bank) == 0
}
