// What the claims ask of each run: its hours, its length, its soak and its runoff.
part of controller

// The hours last from 1 minute to a whole day.
spec fn is_permitted(hours: Hours, now: Int) -> Bool {
  (now - hours.from).floor_mod(24 * 60) <= (hours.until - hours.from - 1).floor_mod(24 * 60)
}

// A zone gets more time only once its last run has soaked in, and then at most a run's worth. A run
// that's cut short is never backdated, which would shorten the soak after it.
spec fn keeps_soak(before: Zone, after: Zone, now: Int) -> Bool {
  after.plan == before.plan
    and if after.run_ends > before.run_ends {
      now - before.run_ends >= before.plan.soak_minutes()
        and after.run_ends - now <= before.plan.run_minutes()
    } else {
      after.run_ends == before.run_ends or after.run_ends >= now
    }
}

spec fn cuts_no_run_short(before: [Zone], after: [Zone]) -> Bool {
  before.size == after.size and every at, zone in before { after[at].run_ends >= zone.run_ends }
}

// No run or test begins whose water would run off.
spec fn begins_no_runoff(before: [Zone], after: [Zone], now: Int) -> Bool {
  before.size == after.size and every at, zone in after {
    if zone.run_ends > before[at].run_ends { not would_run_off(zone, now) }
  }
}

// Whether the rest of the zone's run would overflow its puddle, even with no more rain.
spec fn would_run_off(zone: Zone, now: Int) -> Bool {
  growth = zone.plan.sprinkle() - zone.plan.soil.intake
  zone.ground.puddle + (zone.run_ends - now) * growth > zone.plan.slope.max_puddle
}
