// What the controller does when the meter disagrees with the open zones.
part of controller

fn Controller.shut_main(edit self, reading: Reading, edit alerts: Alerts) {
  proved require @stage is :watering and are_closed(@zones, @now)

  if @main_valve is :open { @main_valve = :shut(alerts.raise(@now, :leak(reading))) }
}

fn Controller.suspect_open_zones(edit self, began: Minute, reading: Reading, edit alerts: Alerts) {
  proved require @stage is :watering and are_closed(@zones, @now)
  proved require every zone in @zones {
    if zone.is_open(began) { zone.health is :sound }
  }

  suspects = @zones.filter(zone => zone.is_open(began)).map(zone => zone.plan.name)
  _ = alerts.raise(@now, :mismatch(suspects, demand(@zones, began), reading))
  for edit zone in @zones {
    if zone.is_open(began) { zone.health = :suspect }
  }
}

fn Controller.end_test(edit self, at: Size, fault: Fault?, reading: Reading, edit alerts: Alerts) {
  proved require @stage is :watering and are_closed(@zones, @now)
  proved require at < @zones.size and @zones[at].health is not :burst(_)

  if fault is some(shown) {
    @stage = :confirming(FailedTest { zone: at, fault: shown, reading })
  } else {
    @zones[at].health = :sound
    _ = alerts.raise(@now, :passed(@zones[at].plan.name))
  }
}

fn Controller.blame(edit self, test: FailedTest, edit alerts: Alerts) {
  proved require @stage is :watering and are_closed(@zones, @now)
  proved require test.zone < @zones.size and @zones[test.zone].health is not :burst(_)

  edit zone = @zones[test.zone]
  if test.fault is :blocked and zone.health is :blocked(_) { return }  // The sitter already knows.

  alert = alerts.raise(@now, :found(zone.plan.name, test.fault, zone.plan.flow, test.reading))
  zone.health = match test.fault {
    :burst => :burst(alert)
    :blocked => :blocked(alert)
  }
}

// ## Terms for claims

spec fn meter_agrees(reading: Reading, zones: [Zone], now: Minute) -> Bool {
  asked = zones.sum(zone => if zone.is_open(now) { zone.plan.flow } else { 0 })
  (reading - 1000 * asked).abs() <= 500
}

// Whether the alert with this number names the zone, and says what its health now is.
spec fn reports_zone(event: Event, number: Int, zone: Zone) -> Bool {
  name = zone.plan.name
  match zone.health {
    :sound => event is :passed(named) and named == name
    :suspect => event is :mismatch(suspects, _, _) and suspects.has(name)
    :burst(alert) => event is :found(named, :burst, _, _) and named == name and alert == number
    :blocked(alert) => event is :found(named, :blocked, _, _) and named == name and alert == number
  }
}
