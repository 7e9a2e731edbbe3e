// What the controller does when the meter disagrees with the open zones.
part of controller

fn Controller.shut_main(edit self, reading: Reading, edit alerts: Alerts) {
  proved require @stage is :watering and are_closed(@zones, @now)

  if @main_valve is :open { @main_valve = :shut(alerts.raise(@now, :leak(reading))) }
}

fn Controller.suspect_open_zones(edit self, began: Minute, reading: Reading, edit alerts: Alerts) {
  proved require @stage is :watering and are_closed(@zones, @now)
  proved require every zone in @zones {
    if zone.is_open(began) { zone.health is :sound }
  }

  suspects = @zones.filter(zone => zone.is_open(began)).map(zone => zone.plan.name)
  _ = alerts.raise(@now, :mismatch(suspects, demand(@zones, began), reading))
  for edit zone in @zones {
    if zone.is_open(began) { zone.health = :suspect }
  }
}

fn Controller.end_test(edit self, at: Size, fault: Fault?, reading: Reading, edit alerts: Alerts) {
  proved require @stage is :watering and are_closed(@zones, @now)
  proved require at < @zones.size and @zones[at].health is not :burst(_)

  if fault is some(shown) {
    @stage = :confirming(FailedTest { zone: at, fault: shown, reading })
  } else {
    @zones[at].health = :sound
    _ = alerts.raise(@now, :passed(@zones[at].plan.name))
  }
}

fn Controller.blame(edit self, test: FailedTest, edit alerts: Alerts) {
  proved require @stage is :watering and are_closed(@zones, @now)
  proved require test.zone < @zones.size and @zones[test.zone].health is not :burst(_)

  edit zone = @zones[test.zone]
  if test.fault is :blocked and zone.health is :blocked(_) { return }  // The sitter already knows.

  alert = alerts.raise(@now, :found(zone.plan.name, test.fault, zone.plan.flow, test.reading))
  zone.health = match test.fault {
    :burst => :burst(alert)
    :blocked => :blocked(alert)
  }
}

// ## Terms for claims on finding faults
// `before` is the controller in the minute that had the reading.

spec fn meter_agrees(reading: Reading, zones: [Zone], now: Minute) -> Bool {
  asked = zones.sum(zone => if zone.is_open(now) { zone.plan.flow } else { 0 })
  (reading - 1000 * asked).abs() <= 500
}

// Flow with every zone closed shuts the main valve, and nothing else does.
spec fn Controller.shuts_main_just_for_a_leak(self, before: Controller, reading: Reading) -> Bool {
  (@main_valve is :shut(_))
    == (before.main_valve is :shut(_) or (reading > 0 and are_closed(before.zones, before.now)))
}

// Every zone closes, and none that was open is trusted.
spec fn Controller.distrusts_open_zones(self, before: Controller) -> Bool {
  are_closed(@zones, @now) and every at, zone in before.zones {
    if zone.is_open(before.now) { @zones[at].health is not :sound }
  }
}

// A zone is suspected only if it was sound, and was open when the meter was out.
spec fn Controller.suspects_only_with_cause(
  self,
  before: Controller,
  did_meter_agree: Bool,
) -> Bool {
  every at, zone in before.zones {
    if zone.health is not :suspect and @zones[at].health is :suspect {
      zone.health is :sound and zone.is_open(before.now) and not did_meter_agree
    }
  }
}

// A zone goes back to work just when it was open alone, and the meter agreed.
spec fn Controller.passes_just_good_tests(self, before: Controller, reading: Reading) -> Bool {
  every at, zone in before.zones {
    if zone.health is not :sound {
      (@zones[at].health is :sound)
        == (is_alone(before.zones, at, before.now)
          and (reading - 1000 * zone.plan.flow).abs() <= 500)
    }
  }
}

// A test that the meter disagrees with fails.
spec fn Controller.fails_bad_tests(self, before: Controller) -> Bool {
  every at, zone in before.zones {
    if zone.is_open(before.now) and zone.health is not :sound {
      @stage is :confirming(test) and test.zone == at
    }
  }
}

// A test fails only if its zone was open alone, and the meter was out in that direction.
spec fn Controller.fails_only_with_cause(self, before: Controller, reading: Reading) -> Bool {
  if @stage is :confirming(test) {
    flow = 1000 * @zones[test.zone].plan.flow
    is_alone(before.zones, test.zone, before.now)
      and if test.fault is :burst { reading > flow + 500 } else { reading < flow - 500 }
  }
}

// A zone that has just failed its test is blamed if the meter then stands still.
spec fn Controller.blames_confirmed_faults(self, before: Controller, reading: Reading) -> Bool {
  if before.stage is :confirming(test) and reading == 0 {
    health = @zones[test.zone].health
    if test.fault is :burst { health is :burst(_) } else { health is :blocked(_) }
  }
}

// A zone is blamed only if it has just failed its test, and the meter then stood still.
spec fn Controller.blames_only_with_cause(self, before: Controller, reading: Reading) -> Bool {
  every at, zone in @zones {
    if zone.health != before.zones[at].health and zone.health is :burst(_) | :blocked(_) {
      reading == 0
        and before.stage is :confirming(test)
        and test.zone == at
        and (test.fault is :burst) == (zone.health is :burst(_))
    }
  }
}

// ## Terms for claims on reporting them
// `news` is the minute's last alert, if it had any. Whatever is shut off keeps that alert's number,
// which is what its reset needs.

// The sitter is told of every change to a zone's health, by a new alert that names the zone.
spec fn Controller.reports_health(self, before: Controller, news: Event?, number: Int) -> Bool {
  every at, zone in @zones {
    if zone.health != before.zones[at].health {
      news is some(event) and reports_zone(event, number, zone)
    }
  }
}

// The main valve changes only to shut, under a new alert of a leak.
spec fn Controller.reports_main(self, before: Controller, news: Event?, number: Int) -> Bool {
  if @main_valve != before.main_valve {
    news is some(:leak(_)) and @main_valve is :shut(alert) and alert == number
  }
}

// No alert after `seen` blames a zone or the main that it didn't shut off.
spec fn Controller.raises_no_false_alarm(self, alerts: Alerts, seen: Int) -> Bool {
  every number in seen + 1..=alerts.latest {
    match alerts.event_at(number) {
      some(:found(_, _, _, _)) => alerts.event_at(number) is some(event)
        and any zone in @zones { reports_zone(event, number, zone) }
      some(:leak(_)) => @main_valve is :shut(alert) and alert == number
      else => true
    }
  }
}

// Whether the alert with this number names the zone, and says what its health now is.
spec fn reports_zone(event: Event, number: Int, zone: Zone) -> Bool {
  name = zone.plan.name
  match zone.health {
    :sound => event is :passed(named) and named == name
    :suspect => event is :mismatch(suspects, _, _) and suspects.has(name)
    :burst(alert) => event is :found(named, :burst, _, _) and named == name and alert == number
    :blocked(alert) => event is :found(named, :blocked, _, _) and named == name and alert == number
  }
}
