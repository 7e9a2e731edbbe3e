// The controller, which decides once a minute which valves are open.
//
// When the meter disagrees with the open zones, they all close and become suspects. Each is then
// opened alone for a minute, once it has soaked. A leak in the main would fail that test too, so a
// zone is blamed only if the meter then stands still for a minute with every zone closed.
import server/store
import ./alerts { AlertNumber, Alerts, Event }
import ./calendar { Minute }
import ./meter { Fault, Reading }
import ./orders { Level, MinutesOwed }
import ./plan { Flow, Hours, Plan }
import ./refusal { Refusal }
import ./schedule { has_waited_longest, is_waiting, wants_water }
import ./weather { Weather }
import ./zone { TopUp, Zone, demand }

// A shut valve keeps the number of the alert that reported it.
pub type MainValve = open | shut(AlertNumber)

// `zone` is a position in the list of zones.
data FailedTest { zone: Size, fault: Fault, reading: Reading }

// What the current minute is being used for.
type Stage = watering | testing(zone: Size) | confirming(FailedTest)

// `tap_flow` is the garden file's figure, and `ordered_flow` is the sitter's.
pub type Controller {
  pub readonly tap_flow: Flow,
  pub readonly hours: Hours,
  pub readonly zones: List<Zone>,
  pub readonly now: Minute = 0,
  pub readonly main_valve: MainValve = :open,
  stage: Stage = :watering,
  pub readonly ordered_flow: Flow? = none,
}
  // The open zones never ask for more than the tap can supply.
  claim @zones.sum(zone => if zone.is_open(@now) { zone.plan.flow } else { 0 })
    <= (@ordered_flow else @tap_flow)
    <= @tap_flow

  // So any zone can be tested alone, unless the tap is turned down.
  claim every zone in @zones { zone.plan.flow <= @tap_flow }

  // A zone is open only in the permitted hours, with the main open, and never while it's burst.
  claim every zone in @zones {
    if zone.is_open(@now) {
      is_permitted(@hours, @now) and @main_valve is :open and zone.health is not :burst(_)
    }
  }

  // A held zone is never open.
  claim every zone in @zones {
    if zone.is_open(@now) { @now >= zone.held_until }
  }

  // A test has the tap to itself for one minute, and nothing is open while it's confirmed.
  claim match @stage {
    :watering => every zone in @zones {
      if zone.is_open(@now) { zone.health is :sound }
    }
    :testing(at) => at < @zones.size
      and @zones[at].health is not :sound
      and @zones[at].run_ends - 1 == @now
      and is_alone(@zones, at, @now)
    :confirming(test) => test.zone < @zones.size
      and @zones[test.zone].health is not :burst(_)
      and are_closed(@zones, @now)
  }

  // Every zone gets its full soak between runs.
  claim every method {
    @now >= old @now
      and @zones.size == old @zones.size
      and every at in 0..@zones.size { keeps_soak((old @zones)[at], @zones[at], @now) }
  }

  // Only a reset ends a burst, or opens the main valve.
  claim every method except [reset_zone] {
    every at, zone in old @zones {
      if zone.health is :burst(_) { @zones[at].health == zone.health }
    }
  }
  claim every method except [reset_main] {
    if old @main_valve is :shut(_) { @main_valve == old @main_valve }
  }

  // Only a tick can pass or fail a test, though an order or a reset can call one off. Only a tick
  // or a reset changes a zone's health.
  claim every pub method except [tick] { @now == old @now }
  claim every pub method except [tick, reset_zone, hold, set_tap] { @stage == old @stage }
  claim every pub method except [tick, reset_zone] { has_same_health(old @zones, @zones) }

  // A failed test never outlasts a change to its zone's health, such as a reset. A zone is blamed
  // only on a failed test, so it's never shut off on a reading from before that change.
  claim every pub method {
    if @stage is :confirming(test) { @zones[test.zone].health == (old @zones)[test.zone].health }
  }

  // Only an order changes a hold or a level, or adds to what's owed.
  claim every method except [water, hold, keep] {
    every at, zone in old @zones { @zones[at].keeps_orders_of(zone) }
  }

  // The sitter's figure stays in force until the sitter changes it.
  claim every method except [set_tap] { @ordered_flow == old @ordered_flow }

// The hours last from 1 minute to a whole day.
spec fn is_permitted(hours: Hours, now: Int) -> Bool {
  (now - hours.from).floor_mod(24 * 60) <= (hours.until - hours.from - 1).floor_mod(24 * 60)
}

spec fn are_closed(zones: [Zone], now: Minute) -> Bool {
  every zone in zones { not zone.is_open(now) }
}

spec fn is_alone(zones: [Zone], at: Int, now: Minute) -> Bool {
  every other, zone in zones { zone.is_open(now) == (other == at) }
}

spec fn meter_agrees(reading: Reading, zones: [Zone], now: Minute) -> Bool {
  asked = zones.sum(zone => if zone.is_open(now) { zone.plan.flow } else { 0 })
  (reading - 1000 * asked).abs() <= 500
}

// Whether the alert with this number names the zone, and says what its health now is.
spec fn reports_zone(event: Event, number: Int, zone: Zone) -> Bool {
  name = zone.plan.name
  match zone.health {
    :sound => event is :passed(named) and named == name
    :suspect => event is :mismatch(suspects, _, _) and suspects.has(name)
    :burst(alert) => event is :found(named, :burst, _, _) and named == name and alert == number
    :blocked(alert) => event is :found(named, :blocked, _, _) and named == name and alert == number
  }
}

spec fn has_same_health(before: [Zone], after: [Zone]) -> Bool {
  before.size == after.size and every at, zone in before { after[at].health == zone.health }
}

spec fn is_busy_if_wanted(zones: [Zone], supply: Int, now: Minute) -> Bool {
  not are_closed(zones, now) or every zone in zones { not is_waiting(zone, supply, now) }
}

// If no zone has opened, each that's ready for water is waiting for a suspect, or for room at the
// tap. It can be waiting for a blocked zone only if the hours never end.
spec fn holds_up_no_run(
  before: [Zone],
  after: [Zone],
  hours: Hours,
  supply: Int,
  now: Minute,
) -> Bool {
  (any at, zone in after { zone.run_ends > before[at].run_ends }) or every zone in after {
    if wants_water(zone, supply, now) {
      any other in after {
        is_waiting(other, supply, now) and match other.health {
          :suspect => true
          :sound => other.place() <= zone.place() and demand(after, now) + other.plan.flow > supply
          :blocked(_) => other.place() <= zone.place() and hours.from == hours.until
          :burst(_) => false
        }
      }
    }
  }
}

// Only a suspect may hold up a zone that has gone longer without a turn. Any other goes ahead of it
// only with a run that ends no later than one that was under way. But in hours that end, a blocked
// zone's place counts only when the tap is clear.
spec fn takes_turns(before: [Zone], after: [Zone], hours: Hours, supply: Int, now: Minute) -> Bool {
  before.size == after.size and every at, zone in after {
    if zone.run_ends > before[at].run_ends and zone.health is not :suspect {
      has_waited_longest(before[at].place(), after, supply, now)
        or (any other in before { zone.run_ends <= other.run_ends })
        or (hours.from != hours.until and not are_closed(before, now) and every other in after {
          if is_waiting(other, supply, now) and other.health is not :blocked(_) {
            before[at].place() <= other.place()
          }
        })
    }
  }
}

// While a suspect is ready for its test, only a suspect opens.
spec fn puts_suspects_first(before: [Zone], after: [Zone], supply: Int, now: Minute) -> Bool {
  if any zone in after { zone.health is :suspect and is_waiting(zone, supply, now) } {
    every at, zone in after {
      if zone.run_ends > before[at].run_ends { zone.health is :suspect }
    }
  }
}

// A run or a test sends its zone to the back of the line. One that the hours cut short leaves it
// where it was, but never twice in a row.
spec fn moves_back(before: Zone, after: Zone, hours: Hours, now: Int) -> Bool {
  if after.run_ends <= before.run_ends {
    return after.place() == (before.kept_place else after.run_ends)
  }

  minutes_left = (hours.until - now).floor_mod(24 * 60)
  is_cut_short = hours.from != hours.until and after.run_ends - now > minutes_left
  keeps_place = is_cut_short and before.kept_place is none
  after.place() == if keeps_place { before.run_ends } else { after.run_ends }
}

// A zone gets more time only once its last run has soaked in, and then at most a run's worth. A run
// that's cut short is never backdated, which would shorten the soak after it.
spec fn keeps_soak(before: Zone, after: Zone, now: Int) -> Bool {
  after.plan == before.plan
    and if after.run_ends > before.run_ends {
      now - before.run_ends >= before.plan.soak_minutes()
        and after.run_ends - now <= before.plan.run_minutes()
    } else {
      after.run_ends == before.run_ends or after.run_ends >= now
    }
}

// A minute of a run that the meter agreed with pays one that's owed, and a test pays nothing. The
// rest is dropped just when the soil has no room for another minute's water.
spec fn pays_rightly(before: Zone, after: Zone, now: Minute, did_meter_agree: Bool) -> Bool {
  paid = if before.is_open(now) and before.health is :sound and did_meter_agree { 1 } else { 0 }
  has_room = after.ground.minutes_to_fill(after.plan) > 0
  after.top_up.owed == if has_room { max(before.top_up.owed - paid, 0) } else { 0 }
}

// Unless a zone is thirsty, no run begins that's longer than what it's owed.
spec fn runs_as_owed(before: Zone, after: Zone, now: Int) -> Bool {
  if after.run_ends > before.run_ends and after.health is :sound and not after.is_thirsty {
    after.run_ends - now <= after.top_up.owed
  }
}

// Whether the rest of the zone's run would overflow its puddle, even with no more rain.
spec fn would_run_off(zone: Zone, now: Int) -> Bool {
  growth = zone.plan.sprinkle() - zone.plan.soil.intake
  zone.ground.puddle + (zone.run_ends - now) * growth > zone.plan.slope.max_puddle
}

// Whether a zone that was open has just been closed, and wouldn't fit beside those that still are.
pub spec fn Controller.has_crowded_out(self, at: Int, before: Zone) -> Bool {
  before.is_open(@now)
    and @zones[at] == Zone { ..before, run_ends: @now }
    and demand(@zones, @now) + before.plan.flow > (@ordered_flow else @tap_flow)
}

pub Controller is store.Row

pub fn Controller.new(garden_plan: Plan) -> Controller {
  Plan { tap_flow, hours, zones } = garden_plan
  Controller { tap_flow, hours, zones: zones.map(zone => Zone.new(zone)) }
}

pub fn Controller.plan(self) -> Plan {
  Plan { tap_flow: @tap_flow, hours: @hours, zones: @zones.map(zone => zone.plan) }
}

// The flow that the tap gives now.
pub fn Controller.supply(self) -> Flow { @ordered_flow else @tap_flow }

// Ends the current minute, which had this reading and weather, and sets the valves for the next.
pub fn Controller.tick(edit self, reading: Reading, weather: Weather, edit alerts: Alerts) {
  claim @now == old @now + 1

  // Flow with every zone closed shuts the main valve, and nothing else does.
  claim (@main_valve is :shut(_))
    == (old @main_valve is :shut(_) or (reading > 0 and are_closed(old @zones, old @now)))

  // If the meter is over half a litre out, every zone closes, and none that was open is trusted.
  claim if not meter_agrees(reading, old @zones, old @now) {
    are_closed(@zones, @now) and every at, zone in old @zones {
      if zone.is_open(old @now) { @zones[at].health is not :sound }
    }
  }

  // A zone goes back to work just when it was open alone, and the meter agreed.
  claim every at, zone in old @zones {
    if zone.health is not :sound {
      (@zones[at].health is :sound)
        == (is_alone(old @zones, at, old @now) and (reading - 1000 * zone.plan.flow).abs() <= 500)
    }
  }

  // A zone is suspected only if it was sound, and was open when the meter was out.
  claim every at, zone in old @zones {
    if zone.health is not :suspect and @zones[at].health is :suspect {
      zone.health is :sound
        and zone.is_open(old @now)
        and not meter_agrees(reading, old @zones, old @now)
    }
  }

  // A test that the meter disagrees with fails.
  claim every at, zone in old @zones {
    if zone.is_open(old @now)
        and zone.health is not :sound
        and not meter_agrees(reading, old @zones, old @now) {
      @stage is :confirming(test) and test.zone == at
    }
  }

  // A test fails only if its zone was open alone, and the meter was out in that direction.
  claim if @stage is :confirming(test) {
    flow = 1000 * @zones[test.zone].plan.flow
    is_alone(old @zones, test.zone, old @now)
      and if test.fault is :burst { reading > flow + 500 } else { reading < flow - 500 }
  }

  // A zone is blamed only if it has just failed that test, and the meter then stood still.
  claim every at, zone in @zones {
    if zone.health != (old @zones)[at].health and zone.health is :burst(_) | :blocked(_) {
      reading == 0
        and old @stage is :confirming(test)
        and test.zone == at
        and (test.fault is :burst) == (zone.health is :burst(_))
    }
  }

  // And then it always is.
  claim if old @stage is :confirming(test) and reading == 0 {
    health = @zones[test.zone].health
    if test.fault is :burst { health is :burst(_) } else { health is :blocked(_) }
  }

  // Unless the meter, the rain or the hours stop it, no run is cut short, and the tap isn't left
  // idle while a zone is waiting.
  claim if meter_agrees(reading, old @zones, old @now)
      and weather.rain == 0
      and is_permitted(@hours, @now) {
    (every at, zone in old @zones { @zones[at].run_ends >= zone.run_ends })
      and (@main_valve is :shut(_) or is_busy_if_wanted(@zones, @ordered_flow else @tap_flow, @now))
  }

  // Nor is part of it left idle for a blocked zone's sake.
  claim if meter_agrees(reading, old @zones, old @now)
      and weather.rain == 0
      and is_permitted(@hours, @now)
      and @main_valve is :open {
    holds_up_no_run(old @zones, @zones, @hours, @ordered_flow else @tap_flow, @now)
  }

  // No run or test begins whose water would run off.
  claim every at, zone in @zones {
    if zone.run_ends > (old @zones)[at].run_ends { not would_run_off(zone, @now) }
  }

  claim every at, zone in old @zones {
    pays_rightly(zone, @zones[at], old @now, meter_agrees(reading, old @zones, old @now))
  }

  claim every at, zone in old @zones { runs_as_owed(zone, @zones[at], @now) }
  claim takes_turns(old @zones, @zones, @hours, @ordered_flow else @tap_flow, @now)
  claim puts_suspects_first(old @zones, @zones, @ordered_flow else @tap_flow, @now)
  claim every at, zone in old @zones { moves_back(zone, @zones[at], @hours, @now) }
  claim every zone in @zones { zone.has_right_thirst() }

  // The sitter is told of every change to a zone's health or the main valve, by a new alert that
  // names it. Whatever is shut off keeps that alert's number, which is what its reset needs.
  claim every at, zone in @zones {
    if zone.health != (old @zones)[at].health {
      alerts.news(old alerts) is some(event) and reports_zone(event, alerts.latest, zone)
    }
  }

  claim if @main_valve != old @main_valve {
    alerts.news(old alerts) is some(:leak(_)) and @main_valve == :shut(alerts.latest)
  }

  // No alert blames a zone or the main that it didn't shut off, and earlier ones are left alone.
  claim every number in (old alerts.latest) + 1..=alerts.latest {
    match alerts.event_at(number) {
      some(:found(_, _, _, _)) => alerts.event_at(number) is some(event)
        and any zone in @zones { reports_zone(event, number, zone) }
      some(:leak(_)) => @main_valve is :shut(alert) and alert == number
      else => true
    }
  }

  claim alerts.follows(old alerts)

  began = @now
  asked = demand(@zones, began)

  // These steps say what's asked for between runs and during a test, which shortens the proof.
  prove (asked == 0) == are_closed(@zones, began)
  prove if @stage is :testing(at) { asked == @zones[at].plan.flow }

  fault = meter.fault_shown(reading, asked)
  stage = @stage

  // After a disagreement, a minute with every zone closed shows whether the main is leaking.
  may_water = fault is none and weather.rain == 0 and @hours.permit(calendar.time_of(began + 1))
  @end_minute(fault, may_water, weather, edit alerts)

  match stage {
    _ if asked == 0 and reading > 0 => @shut_main(reading, edit alerts)
    :confirming(test) => @blame(test, edit alerts)
    :testing(zone) => @end_test(zone, fault, reading, edit alerts)
    :watering => if fault is not none { @suspect_open_zones(began, reading, edit alerts) }
  }

  prove if fault is not none { are_closed(@zones, @now) }  // This shortens the proof too.
  if may_water and @main_valve is :open { @open_next() }
}

fn Controller.end_minute(
  edit self,
  fault: Fault?,
  may_water: Bool,
  weather: Weather,
  edit alerts: Alerts,
) {
  proved require if may_water { is_permitted(@hours, @now + 1) }
  claim @now == old @now + 1 and @stage is :watering
  claim every at, zone in old @zones {
    @zones[at].health == zone.health
      and @zones[at].kept_place == zone.kept_place
      and @zones[at].run_ends == if may_water { zone.run_ends } else { min(zone.run_ends, @now) }
      and pays_rightly(zone, @zones[at], old @now, fault is none)
  }

  claim every zone in @zones { zone.has_right_thirst() }
  claim alerts.follows(old alerts) and alerts.has_only_soil_news_since(old alerts)

  began = @now
  @now += 1
  @stage = :watering
  for edit zone in @zones {
    // If the meter disagrees, nobody knows where the water went, so no zone is credited with it.
    was_watered = zone.is_open(began) and fault is none
    was_wilting = zone.is_wilting
    zone.pass_minute(if was_watered { zone.plan.sprinkle() } else { 0 }, weather)
    if zone.is_wilting and not was_wilting { _ = alerts.raise(@now, :dry(zone.plan.name)) }
    if zone.settle_top_up(was_watered) is some(paid) {
      _ = alerts.raise(@now, :watered(zone.plan.name, paid, zone.top_up.ordered))
    }

    if not may_water { zone.close(@now) }
  }
}

// ## Resets
// A reset has to name the alert that it answers, so a late copy of an old one can't turn the water
// back on after a new fault.

// Lets a burst or blocked zone be tested again, and so go back to work if it passes.
pub fn Controller.reset_zone(edit self, at: Size, answered: AlertNumber, edit alerts: Alerts) {
  claim every other, zone in old @zones {
    @zones[other].health
      == if other == at and zone.shut_off_by() == answered { :suspect } else { zone.health }
  }

  // The zone's own failed test is dropped. One that's under way ends after the reset, so it counts.
  claim if (old @zones)[at].shut_off_by() == answered
      and old @stage is :confirming(test)
      and test.zone == at {
    @stage is :watering
  } else {
    @stage == old @stage
  }

  claim fails == ((old @zones)[at].shut_off_by() is some(current) and current != answered)
  claim alerts.follows(old alerts)
  claim if (old @zones)[at].shut_off_by() == answered {
    alerts.news(old alerts) is some(:reset(valve)) and valve == @zones[at].plan.name
  }

  edit zone = @zones[at]
  (:burst(current) | :blocked(current)) = zone.health else return
  if answered != current { fail Refusal.wrong_alert(current) }
  zone.health = :suspect
  if @stage is :confirming(test) and test.zone == at { @stage = :watering }
  _ = alerts.raise(@now, :reset(zone.plan.name))
}

// Opens the main valve, if it's shut. The zones stay closed until the next tick, which shuts it
// again if the leak is still there.
pub fn Controller.reset_main(edit self, answered: AlertNumber, edit alerts: Alerts) {
  claim @main_valve == if old @main_valve == :shut(answered) { :open } else { old @main_valve }
  claim fails == (old @main_valve is :shut(current) and current != answered)
  claim alerts.follows(old alerts)
  claim if old @main_valve == :shut(answered) {
    alerts.news(old alerts) is some(:reset(valve)) and valve == "main"
  }

  :shut(current) = @main_valve else return
  if answered != current { fail Refusal.wrong_alert(current) }
  @main_valve = :open
  _ = alerts.raise(@now, :reset("main"))
}

// ## Orders

// Owes a zone these minutes, in place of any that it was owed.
pub fn Controller.water(edit self, at: Size, minutes: MinutesOwed) {
  claim fails == (minutes > 0 and (old @zones)[at].shut_off_by() is not none)
  claim every other, zone in old @zones {
    @zones[other]
      == if other == at and succeeds {
        Zone { ..zone, top_up: TopUp { ordered: minutes, owed: minutes } }
      } else {
        zone
      }
  }

  edit zone = @zones[at]
  if minutes > 0 and zone.health is :burst(alert) | :blocked(alert) { fail Refusal.shut_off(alert) }
  zone.top_up = TopUp { ordered: minutes, owed: minutes }
}

// Keeps a zone closed until this time, in place of any earlier hold.
pub fn Controller.hold(edit self, at: Size, until: Minute) {
  claim every other, zone in old @zones {
    run_ends = if @now < until { min(zone.run_ends, @now) } else { zone.run_ends }
    @zones[other] == if other == at { Zone { ..zone, held_until: until, run_ends } } else { zone }
  }

  // The zone's own test is called off if it's under way, but one that's over keeps its verdict.
  claim @stage == if old @stage == :testing(at) and @now < until { :watering } else { old @stage }

  @zones[at].held_until = until
  if not @zones[at].is_held(@now) { return }
  @zones[at].close(@now)
  if @stage == :testing(at) { @stage = :watering }
}

pub fn Controller.keep(edit self, at: Size, level: Level?) { @zones[at].ordered_level = level }

// Says what the tap gives from now on. An open zone closes at once unless it fits beside those
// before it that stay open.
pub fn Controller.set_tap(edit self, flow: Flow?) {
  claim fails == (flow is some(figure) and figure > @tap_flow)
  claim if fails { identical(self, old self) } else { @ordered_flow == flow }

  // No run is cut short that there's room for.
  claim every at, zone in old @zones { @zones[at] == zone or @has_crowded_out(at, zone) }
  claim if demand(old @zones, @now) <= (flow else @tap_flow) { @zones == old @zones }

  // A test is called off only if it's under way, and its zone needs more than the new figure.
  claim if succeeds
      and old @stage is :testing(at)
      and @zones[at].plan.flow > (flow else @tap_flow) {
    @stage is :watering
  } else {
    @stage == old @stage
  }

  supply = flow else @tap_flow
  if supply > @tap_flow { fail Refusal.too_much_flow(@tap_flow) }
  @ordered_flow = flow

  var spare_flow: Int = supply
  for at in 0..@zones.size {
    invariant @zones.size == old @zones.size
    invariant 0 <= spare_flow == supply - demand(@zones[..at], @now)
    invariant every other, zone in old @zones {
      @zones[other] == zone
        or (other < at
          and zone.is_open(@now)
          and @zones[other] == Zone { ..zone, run_ends: @now }
          and zone.plan.flow > spare_flow)
    }

    invariant if demand(old @zones, @now) <= supply { @zones == old @zones }

    edit zone = @zones[at]
    if not zone.is_open(@now) { continue }
    if zone.plan.flow <= spare_flow { spare_flow -= zone.plan.flow } else { zone.close(@now) }
  }

  if @stage is :testing(at) and not @zones[at].is_open(@now) { @stage = :watering }
}

// ## Finding faults

fn Controller.shut_main(edit self, reading: Reading, edit alerts: Alerts) {
  proved require @stage is :watering and are_closed(@zones, @now)

  if @main_valve is :open { @main_valve = :shut(alerts.raise(@now, :leak(reading))) }
}

fn Controller.suspect_open_zones(edit self, began: Minute, reading: Reading, edit alerts: Alerts) {
  proved require @stage is :watering and are_closed(@zones, @now)
  proved require every zone in @zones {
    if zone.is_open(began) { zone.health is :sound }
  }

  suspects = @zones.filter(zone => zone.is_open(began)).map(zone => zone.plan.name)
  _ = alerts.raise(@now, :mismatch(suspects, demand(@zones, began), reading))
  for edit zone in @zones {
    if zone.is_open(began) { zone.health = :suspect }
  }
}

fn Controller.end_test(edit self, at: Size, fault: Fault?, reading: Reading, edit alerts: Alerts) {
  proved require @stage is :watering and are_closed(@zones, @now)
  proved require at < @zones.size and @zones[at].health is not :burst(_)

  if fault is some(shown) {
    @stage = :confirming(FailedTest { zone: at, fault: shown, reading })
  } else {
    @zones[at].health = :sound
    _ = alerts.raise(@now, :passed(@zones[at].plan.name))
  }
}

fn Controller.blame(edit self, test: FailedTest, edit alerts: Alerts) {
  proved require @stage is :watering and are_closed(@zones, @now)
  proved require test.zone < @zones.size and @zones[test.zone].health is not :burst(_)

  edit zone = @zones[test.zone]
  if test.fault is :blocked and zone.health is :blocked(_) { return }  // The sitter already knows.

  alert = alerts.raise(@now, :found(zone.plan.name, test.fault, zone.plan.flow, test.reading))
  zone.health = match test.fault {
    :burst => :burst(alert)
    :blocked => :blocked(alert)
  }
}

// ## Setting the valves

// Only one zone opens in a minute. If a burst one and a blocked one opened together, their errors
// could cancel out.
fn Controller.open_next(edit self) {
  proved require @stage is :watering and @main_valve is :open and is_permitted(@hours, @now)
  proved require every zone in @zones { zone.has_right_thirst() }
  proved require every zone in @zones {
    if zone.top_up.owed > 0 { zone.ground.minutes_to_fill(zone.plan) > 0 }
  }

  claim @now == old @now and @stage is not :confirming(_)
  claim every at, zone in old @zones {
    @zones[at].run_ends >= zone.run_ends
      and @zones[at]
        == Zone { ..zone, run_ends: @zones[at].run_ends, kept_place: @zones[at].kept_place }
      and moves_back(zone, @zones[at], @hours, @now)
      and runs_as_owed(zone, @zones[at], @now)
      and (@zones[at].run_ends == zone.run_ends or not would_run_off(@zones[at], @now))
  }

  claim is_busy_if_wanted(@zones, @ordered_flow else @tap_flow, @now)
  claim holds_up_no_run(old @zones, @zones, @hours, @ordered_flow else @tap_flow, @now)
  claim takes_turns(old @zones, @zones, @hours, @ordered_flow else @tap_flow, @now)
  claim puts_suspects_first(old @zones, @zones, @ordered_flow else @tap_flow, @now)

  // A test needs a clear tap. Waiting for one could waste most of a short night, so runs go on past
  // a blocked zone's retest, which gets its chance when the hours next begin, if not before.
  is_clear = demand(@zones, @now) == 0
  if schedule.next_test(@zones, @supply(), @now) is some(at)
      and (is_clear or @zones[at].health is :suspect or @hours.last_all_day()) {
    // The runs that are under way finish first.
    if is_clear {
      @zones[at].open(@now + 1, will_be_cut_short: false)
      @stage = :testing(at)
    }
  } else if schedule.next_run(@zones, @supply(), @now) is some(run) {
    proof plan.shorter_run_fits(@zones[run.zone].plan, run.minutes)
    will_be_cut_short = @hours.room_for(calendar.time_of(@now), run.minutes) < run.minutes
    @zones[run.zone].open(@now + run.minutes, will_be_cut_short)
  }
}
