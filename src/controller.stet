// The controller, which decides once a minute which valves are open.
//
// When the meter disagrees with the open zones, they all close and become suspects. Each is then
// opened alone for a minute, once it has soaked. A leak in the main would fail that test too, so a
// zone is blamed only if the meter then stands still for a minute with every zone closed.
//
// The sitter can call a test off, and it then has no verdict. A hold or a `tap` does that by
// closing the zone while it's being tested, and a reset does it to a test that has just failed.
//
// The rules that always hold are claimed below the Controller type, and those on each minute at the
// top of `tick`. Each part has the code and the claims' terms for one subject.
import server/store
import ./alerts { AlertNumber, Alerts, Event }
import ./calendar { Minute }
import ./meter { Fault, Reading }
import ./orders { Level, MinutesOwed }
import ./plan { Flow, Hours, Plan, main_valve_name }
import ./refusal { Refusal }
import ./schedule { is_ready, is_ready_for_water }
import ./weather { Weather }
import ./zone { TopUp, Zone, demand }

part controller/watering, controller/turns, controller/faults, controller/resets, controller/orders

// A shut valve keeps the number of the alert that reported it.
pub type MainValve = open | shut(AlertNumber)

// `zone` is a position in the list of zones.
data FailedTest { zone: Size, fault: Fault, reading: Reading }

// What the current minute is being used for.
type Stage = watering | testing(zone: Size) | confirming(FailedTest)

// Calls off this zone's test if it's under way. One whose minute is over keeps its verdict.
fn Stage.interrupt_test(edit self, at: Size) {
  if self == :testing(at) { self = :watering }
}

// Calls off this zone's test if it has just failed. One that's under way still counts.
fn Stage.drop_failed_test(edit self, at: Size) {
  if self is :confirming(test) and test.zone == at { self = :watering }
}

// `tap_flow` is the garden file's figure, and `ordered_flow` is the sitter's.
pub type Controller {
  pub readonly tap_flow: Flow,
  pub readonly hours: Hours,
  pub readonly zones: List<Zone>,
  pub readonly now: Minute = 0,
  pub readonly main_valve: MainValve = :open,
  stage: Stage = :watering,
  pub readonly ordered_flow: Flow? = none,
}
  // The open zones never ask for more than the tap can supply.
  claim @zones.sum(zone => if zone.is_open(@now) { zone.plan.flow } else { 0 })
    <= (@ordered_flow else @tap_flow)
    <= @tap_flow

  // So any zone can be tested alone, unless the tap is turned down.
  claim every zone in @zones { zone.plan.flow <= @tap_flow }

  // A zone is open only in the permitted hours, with the main open, and never while it's burst.
  claim every zone in @zones {
    if zone.is_open(@now) {
      is_permitted(@hours, @now) and @main_valve is :open and zone.health is not :burst(_)
    }
  }

  // A held zone is never open.
  claim every zone in @zones {
    if zone.is_open(@now) { @now >= zone.held_until }
  }

  // A test has the tap to itself for one minute, and nothing is open while it's confirmed.
  claim match @stage {
    :watering => every zone in @zones {
      if zone.is_open(@now) { zone.health is :sound }
    }
    :testing(at) => at < @zones.size
      and @zones[at].health is not :sound
      and @zones[at].run_ends - 1 == @now
      and is_alone(@zones, at, @now)
    :confirming(test) => test.zone < @zones.size
      and @zones[test.zone].health is not :burst(_)
      and are_closed(@zones, @now)
  }

  // Every zone gets its full soak between runs.
  claim every method {
    @now >= old @now
      and @zones.size == old @zones.size
      and every at in 0..@zones.size { keeps_soak((old @zones)[at], @zones[at], @now) }
  }

  // Only a reset ends a burst, or opens the main valve.
  claim every method except [reset_zone] {
    every at, zone in old @zones {
      if zone.health is :burst(_) { @zones[at].health == zone.health }
    }
  }
  claim every method except [reset_main] {
    if old @main_valve is :shut(_) { @main_valve == old @main_valve }
  }

  // Only a tick can pass or fail a test, though an order or a reset can call one off. Only a tick
  // or a reset changes a zone's health.
  claim every pub method except [tick] { @now == old @now }
  claim every pub method except [tick, reset_zone, hold, set_tap] { @stage == old @stage }
  claim every pub method except [tick, reset_zone] {
    every at, zone in old @zones { @zones[at].health == zone.health }
  }

  // A failed test never outlasts a change to its zone's health, such as a reset. A zone is blamed
  // only on a failed test, so it's never shut off on a reading from before that change.
  claim every pub method {
    if @stage is :confirming(test) { @zones[test.zone].health == (old @zones)[test.zone].health }
  }

  // Only an order changes a hold or a level, or adds to what's owed.
  claim every method except [water, hold, keep] {
    every at, zone in old @zones { @zones[at].keeps_orders_of(zone) }
  }

  // The sitter's figure stays in force until the sitter changes it.
  claim every method except [set_tap] { @ordered_flow == old @ordered_flow }

pub Controller is store.Row

pub fn Controller.new(garden_plan: Plan) -> Controller {
  Plan { tap_flow, hours, zones } = garden_plan
  Controller { tap_flow, hours, zones: zones.map(zone => Zone.new(zone)) }
}

pub fn Controller.plan(self) -> Plan {
  Plan { tap_flow: @tap_flow, hours: @hours, zones: @zones.map(zone => zone.plan) }
}

// The flow that the tap gives now.
pub fn Controller.supply(self) -> Flow { @ordered_flow else @tap_flow }

// Ends the current minute, which had this reading and weather, and sets the valves for the next.
pub fn Controller.tick(edit self, reading: Reading, weather: Weather, edit alerts: Alerts) {
  spec did_meter_agree = meter_agrees(reading, old @zones, old @now)
  spec is_watering_allowed =
    did_meter_agree and weather.rain == 0 and is_permitted(old @hours, old @now + 1)

  claim @now == old @now + 1 and @hours == old @hours

  // Each run, in controller/watering.stet.
  claim if is_watering_allowed { cuts_no_run_short(old @zones, @zones) }
  claim begins_no_runoff(old @zones, @zones, @now)
  claim every zone in @zones { zone.has_right_thirst() }

  // Whose turn it is, in controller/turns.stet.
  claim if is_watering_allowed and @main_valve is :open {
    @is_busy_if_wanted() and @holds_up_no_run(old @zones)
  }

  claim @takes_turns(old @zones)
  claim @puts_suspects_first(old @zones)
  claim every at, zone in old @zones { moves_back(zone, @zones[at], @hours, @now) }

  // Finding faults, in controller/faults.stet.
  claim @shuts_main_just_for_a_leak(old self, reading)
  claim if not did_meter_agree { @distrusts_open_zones(old self) }
  claim @suspects_only_with_cause(old self, did_meter_agree)
  claim @passes_just_good_tests(old self, reading)
  claim if not did_meter_agree { @fails_bad_tests(old self) }
  claim @fails_only_with_cause(old self, reading)
  claim @blames_confirmed_faults(old self, reading)
  claim @blames_only_with_cause(old self, reading)

  // Reporting them, in controller/faults.stet.
  claim @reports_health(old self, alerts.news(old alerts), alerts.latest)
  claim @reports_main(old self, alerts.news(old alerts), alerts.latest)
  claim @raises_no_false_alarm(alerts, old alerts.latest)
  claim alerts.follows(old alerts)

  // What's owed, in controller/orders.stet.
  claim every at, zone in old @zones { pays_rightly(zone, @zones[at], old @now, did_meter_agree) }
  claim every at, zone in old @zones { runs_as_owed(zone, @zones[at], @now) }

  began = @now
  asked = demand(@zones, began)

  // These steps say what's asked for between runs and during a test, which shortens the proof.
  prove (asked == 0) == are_closed(@zones, began)
  prove if @stage is :testing(at) { asked == @zones[at].plan.flow }

  fault = meter.fault_shown(reading, asked)
  stage = @stage

  // After a disagreement, a minute with every zone closed shows whether the main is leaking.
  may_water = fault is none and weather.rain == 0 and @hours.permit(calendar.time_of(began + 1))
  @end_minute(fault, may_water, weather, edit alerts)

  match stage {
    _ if asked == 0 and reading > 0 => @shut_main(reading, edit alerts)
    :confirming(test) => @blame(test, edit alerts)
    :testing(zone) => @end_test(zone, fault, reading, edit alerts)
    :watering => if fault is not none { @suspect_open_zones(began, reading, edit alerts) }
  }

  prove if fault is not none { are_closed(@zones, @now) }  // This shortens the proof too.
  if may_water and @main_valve is :open { @open_next() }
}

fn Controller.end_minute(
  edit self,
  fault: Fault?,
  may_water: Bool,
  weather: Weather,
  edit alerts: Alerts,
) {
  proved require if may_water { is_permitted(@hours, @now + 1) }
  claim @now == old @now + 1 and @stage is :watering
  claim every at, zone in old @zones {
    @zones[at].health == zone.health
      and @zones[at].kept_place == zone.kept_place
      and @zones[at].run_ends == if may_water { zone.run_ends } else { min(zone.run_ends, @now) }
      and pays_rightly(zone, @zones[at], old @now, fault is none)
  }

  claim every zone in @zones { zone.has_right_thirst() }
  claim alerts.follows(old alerts) and alerts.has_only_soil_news_since(old alerts)

  began = @now
  @now += 1
  @stage = :watering
  for edit zone in @zones {
    // If the meter disagrees, nobody knows where the water went, so no zone is credited with it.
    was_watered = zone.is_open(began) and fault is none
    was_wilting = zone.is_wilting
    zone.pass_minute(if was_watered { zone.plan.sprinkle() } else { 0 }, weather)
    if zone.is_wilting and not was_wilting { _ = alerts.raise(@now, :dry(zone.plan.name)) }
    if zone.settle_top_up(was_watered) is some(paid) {
      _ = alerts.raise(@now, :watered(zone.plan.name, paid, zone.top_up.ordered))
    }

    if not may_water { zone.close(@now) }
  }
}

// ## Terms for claims
// Each part has more, for its own rules.

// The flow that the open zones have to fit. It's `supply` said again, so that a slip there can't
// change the claims too.
spec fn Controller.flow_limit(self) -> Int { @ordered_flow else @tap_flow }

spec fn are_closed(zones: [Zone], now: Minute) -> Bool {
  every zone in zones { not zone.is_open(now) }
}

spec fn is_alone(zones: [Zone], at: Int, now: Minute) -> Bool {
  every other, zone in zones { zone.is_open(now) == (other == at) }
}
