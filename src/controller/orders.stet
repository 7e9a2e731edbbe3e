// What each of the sitter's orders does to the zones.
part of controller

// Owes a zone these minutes, in place of any that it was owed.
pub fn Controller.water(edit self, at: Size, minutes: MinutesOwed) {
  claim fails == (minutes > 0 and (old @zones)[at].shut_off_by() is not none)
  claim every other, zone in old @zones {
    @zones[other]
      == if other == at and succeeds {
        Zone { ..zone, top_up: TopUp { ordered: minutes, owed: minutes } }
      } else {
        zone
      }
  }

  edit zone = @zones[at]
  if minutes > 0 and zone.health is :burst(alert) | :blocked(alert) { fail Refusal.shut_off(alert) }
  zone.top_up = TopUp { ordered: minutes, owed: minutes }
}

// Keeps a zone closed until this time, in place of any earlier hold.
pub fn Controller.hold(edit self, at: Size, until: Minute) {
  claim every other, zone in old @zones {
    run_ends = if @now < until { min(zone.run_ends, @now) } else { zone.run_ends }
    @zones[other] == if other == at { Zone { ..zone, held_until: until, run_ends } } else { zone }
  }

  // The zone's own test is called off if it's under way, but one that's over keeps its verdict.
  claim @stage == if old @stage == :testing(at) and @now < until { :watering } else { old @stage }

  @zones[at].held_until = until
  if not @zones[at].is_held(@now) { return }
  @zones[at].close(@now)
  @stage.interrupt_test(at)
}

pub fn Controller.keep(edit self, at: Size, level: Level?) { @zones[at].ordered_level = level }

// Says what the tap gives from now on. An open zone closes at once unless it fits beside those
// before it that stay open.
pub fn Controller.set_tap(edit self, flow: Flow?) {
  claim fails == (flow is some(figure) and figure > @tap_flow)
  claim if fails { identical(self, old self) } else { @ordered_flow == flow }

  // No run is cut short that there's room for.
  claim every at, zone in old @zones { @zones[at] == zone or @has_crowded_out(at, zone) }

  // A test is called off only if it's under way, and its zone needs more than the new figure.
  claim if succeeds
      and old @stage is :testing(at)
      and @zones[at].plan.flow > (flow else @tap_flow) {
    @stage is :watering
  } else {
    @stage == old @stage
  }

  supply = flow else @tap_flow
  if supply > @tap_flow { fail Refusal.too_much_flow(@tap_flow) }
  @ordered_flow = flow

  var spare_flow: Int = supply
  for at in 0..@zones.size {
    invariant @zones.size == old @zones.size
    invariant 0 <= spare_flow == supply - demand(@zones[..at], @now)
    invariant every other, zone in old @zones {
      @zones[other] == zone
        or (other < at
          and zone.is_open(@now)
          and @zones[other] == Zone { ..zone, run_ends: @now }
          and zone.plan.flow > spare_flow)
    }

    edit zone = @zones[at]
    if not zone.is_open(@now) { continue }
    if zone.plan.flow <= spare_flow { spare_flow -= zone.plan.flow } else { zone.close(@now) }
  }

  if @stage is :testing(at) and not @zones[at].is_open(@now) { @stage.interrupt_test(at) }
}

// ## Terms for claims

// A minute of a run that the meter agreed with pays one that's owed, and a test pays nothing. The
// rest is dropped just when the soil has no room for another minute's water.
spec fn pays_rightly(before: Zone, after: Zone, now: Minute, did_meter_agree: Bool) -> Bool {
  paid = if before.is_open(now) and before.health is :sound and did_meter_agree { 1 } else { 0 }
  has_room = after.ground.minutes_to_fill(after.plan) > 0
  after.top_up.owed == if has_room { max(before.top_up.owed - paid, 0) } else { 0 }
}

// Unless a zone is thirsty, no run begins that's longer than what it's owed.
spec fn runs_as_owed(before: Zone, after: Zone, now: Int) -> Bool {
  if after.run_ends > before.run_ends and after.health is :sound and not after.is_thirsty {
    after.run_ends - now <= after.top_up.owed
  }
}

// Whether a zone that was open has just been closed, and wouldn't fit beside those that still are.
pub spec fn Controller.has_crowded_out(self, at: Int, before: Zone) -> Bool {
  before.is_open(@now)
    and @zones[at] == Zone { ..before, run_ends: @now }
    and demand(@zones, @now) + before.plan.flow > @flow_limit()
}
