import ./samples { hours_of, sample_plan }

const evening = 22 * 60

// Returns the sample garden on its first evening, which is dry, just as its hours begin.
fn garden_with_hours(length: Int) -> Garden {
  hours = hours_of(length, from: evening)
  var garden = Garden.new(Plan { ..sample_plan(), hours }, 1)
  garden.wait(evening)
  garden
}

fn Garden.wait(edit self, minutes: Int) {
  var alerts = Alerts.new()
  for _ in 0..minutes { @pass_minute(edit alerts) }
}

test "status doesn't show a run going on after the hours end" {
  var garden = garden_with_hours(15)
  garden.wait(14)
  expect status_lines(garden).has("lawn: 45% moist, watering for 1 min")
}

test "a valve closes just when status says that it will" {
  length = each(1..=120)
  var garden = garden_with_hours(length)
  for _ in 0..length {
    for at, zone in garden.controller.zones {
      if not zone.is_open(garden.controller.now) { continue }
      var later = copy garden
      while later.controller.zones[at].is_open(later.controller.now) { later.wait(1) }

      minutes = later.controller.now - garden.controller.now
      expect status_lines(garden)[3 + at].ends_with("watering for {minutes} min")
    }

    garden.wait(1)
  }
}
