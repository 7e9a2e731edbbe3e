import ./samples { garden_file }

// Returns why the sample garden is refused once `text` in it has been replaced.
fn refusal(text: Str, replacement: Str) -> Text {
  _ = parse(garden_file.replace(text, replacement)) catch e { return e.reason }
  "accepted"
}

test "a garden file is read" {
  plan = parse(garden_file)
  expect plan.tap_flow == 24 and plan.hours == Hours { from: 22 * 60, until: 6 * 60 }
  expect plan.zones.size == 5
  expect plan.zones[1]
    == ZonePlan { name: "bank", soil: :clay, slope: :steep, plants: :grass, area: 25, flow: 10 }
}

test "a garden that couldn't be watered is refused, with the reason" {
  expect refusal(`"tap_flow": 24`, `"tap_flow": 14`) == "accepted"
  expect refusal(`"tap_flow": 24`, `"tap_flow": 13`) == "lawn needs more than the tap can supply"
  expect refusal("bank", "lawn") == "two zones are called lawn"
  expect refusal("22:00", "24:00") == "24:00 isn't a time such as 06:30"
  expect refusal("bank", each("main", "", "far bank")).contains("zones[1].name")
  expect refusal(`"area": 30`, `"area": 0`).contains("zones[0].area")
  expect refusal(`"area": 30`, `"area": 2`).contains("a minute's water would run off")
  expect refusal("sand", "peat").contains("zones[3].soil")
  expect parse(
    `{"tap_flow": 9, "hours": {"from": "01:00", "until": "02:00"}, "zones": []}`
  ) fails InvalidPlan { reason: "a garden has 1 to 64 zones" }
}

test "clay and slopes get shorter runs, and clay soaks for longer" {
  lawn = samples.lawn("lawn", area: 20, flow: 12)
  zones = [lawn, ZonePlan { ..lawn, slope: :steep }, ZonePlan { ..lawn, soil: :clay }]
  expect zones.map(zone => (zone.run_minutes(), zone.soak_minutes()))
    == [(13, 33), (4, 11), (11, 84)]

  drip = ZonePlan { ..lawn, flow: 1 }
  expect drip.run_minutes() == 30 and drip.soak_minutes() == 10
}

test "the hours include their start but not their end, and can pass midnight" {
  times = [0, 299, 300, 599, 600, 1439]
  expect times.filter(time => Hours { from: 300, until: 600 }.permit(time)) == [300, 599]
  expect times.filter(time => Hours { from: 600, until: 300 }.permit(time)) == [0, 299, 600, 1439]
  expect times.all(time => Hours { from: 300, until: 300 }.permit(time))
}
