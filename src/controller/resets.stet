// The sitter's resets. A reset has to name the alert that it answers, so a late copy of an old one
// can't turn the water back on after a new fault.
part of controller

// Lets a burst or blocked zone be tested again, and so go back to work if it passes.
pub fn Controller.reset_zone(edit self, at: Size, answered: AlertNumber, edit alerts: Alerts) {
  claim every other, zone in old @zones {
    @zones[other].health
      == if other == at and zone.shut_off_by() == answered { :suspect } else { zone.health }
  }

  // The zone's own failed test is dropped. One that's under way ends after the reset, so it counts.
  claim if (old @zones)[at].shut_off_by() == answered
      and old @stage is :confirming(test)
      and test.zone == at {
    @stage is :watering
  } else {
    @stage == old @stage
  }

  claim fails == ((old @zones)[at].shut_off_by() is some(current) and current != answered)
  claim alerts.follows(old alerts)
  claim if (old @zones)[at].shut_off_by() == answered {
    alerts.news(old alerts) is some(:reset(valve)) and valve == @zones[at].plan.name
  }

  edit zone = @zones[at]
  (:burst(current) | :blocked(current)) = zone.health else return
  if answered != current { fail Refusal.wrong_alert(current) }
  zone.health = :suspect
  @stage.drop_failed_test(at)
  _ = alerts.raise(@now, :reset(zone.plan.name))
}

// Opens the main valve, if it's shut. The zones stay closed until the next tick, which shuts it
// again if the leak is still there.
pub fn Controller.reset_main(edit self, answered: AlertNumber, edit alerts: Alerts) {
  claim @main_valve == if old @main_valve == :shut(answered) { :open } else { old @main_valve }
  claim fails == (old @main_valve is :shut(current) and current != answered)
  claim alerts.follows(old alerts)
  claim if old @main_valve == :shut(answered) {
    alerts.news(old alerts) is some(:reset(valve)) and valve == main_valve_name
  }

  :shut(current) = @main_valve else return
  if answered != current { fail Refusal.wrong_alert(current) }
  @main_valve = :open
  _ = alerts.raise(@now, :reset(main_valve_name))
}
