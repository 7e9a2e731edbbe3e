// What the controller knows about one zone.
import ./alerts { AlertNumber }
import ./calendar { Minute }
import ./ground { Ground }
import ./orders { Level, MinutesOwed, Order }
import ./plan { Depth, Flow, ZonePlan }
import ./weather { Weather }

pub const wilting_percent = 15
const blocked_retest_minutes = 12 * 60

// Only a sound zone is watered. A faulty one keeps the number of the alert that reported it.
pub type Health = sound | suspect | burst(AlertNumber) | blocked(AlertNumber)

// A `water` order, which is in force while any of it is owed.
pub data TopUp { ordered: MinutesOwed = 0, owed: MinutesOwed = 0 }

// The valve is open until `run_ends`, and the soak is counted from then. A zone is thirsty from
// when it falls under its level until its soil is full, which usually takes several runs. It's
// wilting from when it's nearly dry until its plants no longer want water. `kept_place` is where it
// was in line before its last run, if that run didn't use up its turn.
pub data Zone {
  plan: ZonePlan,
  ground: Ground,
  run_ends: Minute = 0,
  is_thirsty: Bool = false,
  is_wilting: Bool = false,
  health: Health = :sound,
  kept_place: Minute? = none,
  ordered_level: Level? = none,
  held_until: Minute = 0,
  top_up: TopUp = TopUp {},
}

pub fn Zone.new(plan: ZonePlan) -> Zone { Zone { plan, ground: Ground.new(plan) } }

// The alert that a reset of this zone has to name.
pub spec fn Zone.shut_off_by(self) -> AlertNumber? {
  if @health is :burst(alert) | :blocked(alert) { alert } else { none }
}

pub fn Zone.is_open(self, now: Minute) -> Bool { now < @run_ends }

pub fn Zone.is_held(self, now: Minute) -> Bool { now < @held_until }

// The zone as an order that names it should leave it.
pub spec fn Zone.under(self, order: Order, now: Minute) -> Zone {
  match order {
    :water(_, minutes) => Zone { ..self, top_up: TopUp { ordered: minutes, owed: minutes } }
    :hold(_, until) if until <= now => Zone { ..self, held_until: until }
    :hold(_, until) => Zone { ..self, held_until: until, run_ends: min(@run_ends, now) }
    :keep(_, level) => Zone { ..self, ordered_level: level }
    :tap(_) => self
  }
}

// Whether the zone has the same orders as before, apart from what's been paid.
pub fn Zone.keeps_orders_of(self, before: Zone) -> Bool {
  @held_until == before.held_until
    and @ordered_level == before.ordered_level
    and @top_up.ordered == before.top_up.ordered
    and @top_up.owed <= before.top_up.owed
}

// A soak also lasts until any rain has soaked in, since a run needs all the room in the puddle.
pub fn Zone.soak_minutes_left(self, now: Minute) -> Int {
  max(@run_ends + @plan.soak_minutes() - now, @ground.puddle.ceil_div(@plan.soil.intake))
}

pub fn Zone.has_soaked(self, now: Minute) -> Bool { @soak_minutes_left(now) == 0 }

pub fn Zone.wants_water(self) -> Bool { @is_thirsty or @top_up.owed > 0 }

// A zone that the tap can't supply even by itself stays out of the line, or it would hold up the
// others for ever.
fn Zone.may_open(self, supply: Flow, now: Minute) -> Bool {
  @has_soaked(now) and not @is_held(now) and @plan.flow <= supply
}

pub fn Zone.is_due_for_water(self, supply: Flow, now: Minute) -> Bool {
  @health is :sound and @wants_water() and @may_open(supply, now)
}

// A blockage can clear by itself, as when the supply comes back, and trying it wastes nothing.
pub fn Zone.is_due_for_test(self, supply: Flow, now: Minute) -> Bool {
  @may_open(supply, now) and match @health {
    :suspect => true
    :blocked(_) => now - @run_ends >= blocked_retest_minutes
    :sound | :burst(_) => false
  }
}

// Zones line up for the tap by when their last turn ended.
pub fn Zone.place(self) -> Minute { @kept_place else @run_ends }

// A run that starts too late to finish within the hours doesn't use up the zone's turn, or the same
// zone could be left with the last minute of every night. The run after it always does, since the
// hours may be too short for a whole one.
pub fn Zone.open(edit self, until: Minute, starts_too_late: Bool) {
  @kept_place = if starts_too_late and @kept_place is none { @run_ends } else { none }
  @run_ends = until
}

pub fn Zone.close(edit self, now: Minute) { @run_ends = min(@run_ends, now) }

pub fn Zone.next_run_minutes(self) -> Int {
  longest = min(@plan.run_minutes(), @ground.minutes_to_fill(@plan))
  if @is_thirsty { longest } else { min(longest, @top_up.owed) }
}

// A zone that's under the sitter's level, or else its plants', is thirsty, unless its soil has no
// room for a minute's more.
pub spec fn Zone.has_right_thirst(self) -> Bool {
  has_room = @ground.minutes_to_fill(@plan) > 0
  if @is_thirsty {
    has_room
  } else {
    not has_room or @ground.moisture(@plan) >= (@ordered_level else @plan.plants.refill_below)
  }
}

pub fn Zone.pass_minute(edit self, sprinkled: Depth, weather: Weather) {
  claim @has_right_thirst()

  @ground.pass_minute(@plan, sprinkled + weather.rain, weather.evaporation)
  moisture = @ground.moisture(@plan)
  if moisture < wilting_percent { @is_wilting = true }
  if moisture >= @plan.plants.refill_below { @is_wilting = false }
  if moisture < (@ordered_level else @plan.plants.refill_below) { @is_thirsty = true }
  if @ground.minutes_to_fill(@plan) == 0 { @is_thirsty = false }
}

// Counts the minute that has just passed toward what's owed. If that ends the order, returns how
// many of its minutes were paid.
pub fn Zone.settle_top_up(edit self, was_watered: Bool) -> Int? {
  if @top_up.owed == 0 { return none }

  // A zone that isn't sound is open only for a test.
  if was_watered and @health is :sound { @top_up.owed -= 1 }
  if @top_up.owed > 0 and @ground.minutes_to_fill(@plan) > 0 { return none }

  paid = @top_up.ordered - @top_up.owed
  @top_up.owed = 0
  paid
}

// The litres a minute that the open zones ask for.
pub fn demand(zones: [Zone], now: Minute) -> Int {
  zones.sum(zone => if zone.is_open(now) { zone.plan.flow } else { 0 })
}
