// The controller, which decides once a minute which valves are open.
//
// When the meter disagrees with the open zones, they all close and become suspects. Each is then
// opened alone for a minute, once it has soaked. A leak in the main would fail that test too, so a
// zone is blamed only if the meter then stands still for a minute with every zone closed.
import server/store
import ./alerts { AlertNumber, Alerts, Event }
import ./calendar { Minute }
import ./meter { Fault, Reading }
import ./orders { Level, MinutesOwed }
import ./plan { Flow, Hours, Plan }
import ./refusal { Refusal }
import ./schedule { has_waited_longest, is_waiting, wants_water }
import ./weather { Weather }
import ./zone { TopUp, Zone, demand }

part controller/watering, controller/turns, controller/faults, controller/resets, controller/orders

// A shut valve keeps the number of the alert that reported it.
pub type MainValve = open | shut(AlertNumber)

// `zone` is a position in the list of zones.
data FailedTest { zone: Size, fault: Fault, reading: Reading }

// What the current minute is being used for.
type Stage = watering | testing(zone: Size) | confirming(FailedTest)

// `tap_flow` is the garden file's figure, and `ordered_flow` is the sitter's.
pub type Controller {
  pub readonly tap_flow: Flow,
  pub readonly hours: Hours,
  pub readonly zones: List<Zone>,
  pub readonly now: Minute = 0,
  pub readonly main_valve: MainValve = :open,
  stage: Stage = :watering,
  pub readonly ordered_flow: Flow? = none,
}
  // The open zones never ask for more than the tap can supply.
  claim @zones.sum(zone => if zone.is_open(@now) { zone.plan.flow } else { 0 })
    <= (@ordered_flow else @tap_flow)
    <= @tap_flow

  // So any zone can be tested alone, unless the tap is turned down.
  claim every zone in @zones { zone.plan.flow <= @tap_flow }

  // A zone is open only in the permitted hours, with the main open, and never while it's burst.
  claim every zone in @zones {
    if zone.is_open(@now) {
      is_permitted(@hours, @now) and @main_valve is :open and zone.health is not :burst(_)
    }
  }

  // A held zone is never open.
  claim every zone in @zones {
    if zone.is_open(@now) { @now >= zone.held_until }
  }

  // A test has the tap to itself for one minute, and nothing is open while it's confirmed.
  claim match @stage {
    :watering => every zone in @zones {
      if zone.is_open(@now) { zone.health is :sound }
    }
    :testing(at) => at < @zones.size
      and @zones[at].health is not :sound
      and @zones[at].run_ends - 1 == @now
      and is_alone(@zones, at, @now)
    :confirming(test) => test.zone < @zones.size
      and @zones[test.zone].health is not :burst(_)
      and are_closed(@zones, @now)
  }

  // Every zone gets its full soak between runs.
  claim every method {
    @now >= old @now
      and @zones.size == old @zones.size
      and every at in 0..@zones.size { keeps_soak((old @zones)[at], @zones[at], @now) }
  }

  // Only a reset ends a burst, or opens the main valve.
  claim every method except [reset_zone] {
    every at, zone in old @zones {
      if zone.health is :burst(_) { @zones[at].health == zone.health }
    }
  }
  claim every method except [reset_main] {
    if old @main_valve is :shut(_) { @main_valve == old @main_valve }
  }

  // Only a tick can pass or fail a test, though an order or a reset can call one off. Only a tick
  // or a reset changes a zone's health.
  claim every pub method except [tick] { @now == old @now }
  claim every pub method except [tick, reset_zone, hold, set_tap] { @stage == old @stage }
  claim every pub method except [tick, reset_zone] { has_same_health(old @zones, @zones) }

  // A failed test never outlasts a change to its zone's health, such as a reset. A zone is blamed
  // only on a failed test, so it's never shut off on a reading from before that change.
  claim every pub method {
    if @stage is :confirming(test) { @zones[test.zone].health == (old @zones)[test.zone].health }
  }

  // Only an order changes a hold or a level, or adds to what's owed.
  claim every method except [water, hold, keep] {
    every at, zone in old @zones { @zones[at].keeps_orders_of(zone) }
  }

  // The sitter's figure stays in force until the sitter changes it.
  claim every method except [set_tap] { @ordered_flow == old @ordered_flow }

pub Controller is store.Row

pub fn Controller.new(garden_plan: Plan) -> Controller {
  Plan { tap_flow, hours, zones } = garden_plan
  Controller { tap_flow, hours, zones: zones.map(zone => Zone.new(zone)) }
}

pub fn Controller.plan(self) -> Plan {
  Plan { tap_flow: @tap_flow, hours: @hours, zones: @zones.map(zone => zone.plan) }
}

// The flow that the tap gives now.
pub fn Controller.supply(self) -> Flow { @ordered_flow else @tap_flow }

// Ends the current minute, which had this reading and weather, and sets the valves for the next.
pub fn Controller.tick(edit self, reading: Reading, weather: Weather, edit alerts: Alerts) {
  claim @now == old @now + 1

  // Flow with every zone closed shuts the main valve, and nothing else does.
  claim (@main_valve is :shut(_))
    == (old @main_valve is :shut(_) or (reading > 0 and are_closed(old @zones, old @now)))

  // If the meter is over half a litre out, every zone closes, and none that was open is trusted.
  claim if not meter_agrees(reading, old @zones, old @now) {
    are_closed(@zones, @now) and every at, zone in old @zones {
      if zone.is_open(old @now) { @zones[at].health is not :sound }
    }
  }

  // A zone goes back to work just when it was open alone, and the meter agreed.
  claim every at, zone in old @zones {
    if zone.health is not :sound {
      (@zones[at].health is :sound)
        == (is_alone(old @zones, at, old @now) and (reading - 1000 * zone.plan.flow).abs() <= 500)
    }
  }

  // A zone is suspected only if it was sound, and was open when the meter was out.
  claim every at, zone in old @zones {
    if zone.health is not :suspect and @zones[at].health is :suspect {
      zone.health is :sound
        and zone.is_open(old @now)
        and not meter_agrees(reading, old @zones, old @now)
    }
  }

  // A test that the meter disagrees with fails.
  claim every at, zone in old @zones {
    if zone.is_open(old @now)
        and zone.health is not :sound
        and not meter_agrees(reading, old @zones, old @now) {
      @stage is :confirming(test) and test.zone == at
    }
  }

  // A test fails only if its zone was open alone, and the meter was out in that direction.
  claim if @stage is :confirming(test) {
    flow = 1000 * @zones[test.zone].plan.flow
    is_alone(old @zones, test.zone, old @now)
      and if test.fault is :burst { reading > flow + 500 } else { reading < flow - 500 }
  }

  // A zone is blamed only if it has just failed that test, and the meter then stood still.
  claim every at, zone in @zones {
    if zone.health != (old @zones)[at].health and zone.health is :burst(_) | :blocked(_) {
      reading == 0
        and old @stage is :confirming(test)
        and test.zone == at
        and (test.fault is :burst) == (zone.health is :burst(_))
    }
  }

  // And then it always is.
  claim if old @stage is :confirming(test) and reading == 0 {
    health = @zones[test.zone].health
    if test.fault is :burst { health is :burst(_) } else { health is :blocked(_) }
  }

  // Unless the meter, the rain or the hours stop it, no run is cut short, and the tap isn't left
  // idle while a zone is waiting.
  claim if meter_agrees(reading, old @zones, old @now)
      and weather.rain == 0
      and is_permitted(@hours, @now) {
    (every at, zone in old @zones { @zones[at].run_ends >= zone.run_ends })
      and (@main_valve is :shut(_) or is_busy_if_wanted(@zones, @ordered_flow else @tap_flow, @now))
  }

  // Nor is part of it left idle for a blocked zone's sake.
  claim if meter_agrees(reading, old @zones, old @now)
      and weather.rain == 0
      and is_permitted(@hours, @now)
      and @main_valve is :open {
    holds_up_no_run(old @zones, @zones, @hours, @ordered_flow else @tap_flow, @now)
  }

  // No run or test begins whose water would run off.
  claim every at, zone in @zones {
    if zone.run_ends > (old @zones)[at].run_ends { not would_run_off(zone, @now) }
  }

  claim every at, zone in old @zones {
    pays_rightly(zone, @zones[at], old @now, meter_agrees(reading, old @zones, old @now))
  }

  claim every at, zone in old @zones { runs_as_owed(zone, @zones[at], @now) }
  claim takes_turns(old @zones, @zones, @hours, @ordered_flow else @tap_flow, @now)
  claim puts_suspects_first(old @zones, @zones, @ordered_flow else @tap_flow, @now)
  claim every at, zone in old @zones { moves_back(zone, @zones[at], @hours, @now) }
  claim every zone in @zones { zone.has_right_thirst() }

  // The sitter is told of every change to a zone's health or the main valve, by a new alert that
  // names it. Whatever is shut off keeps that alert's number, which is what its reset needs.
  claim every at, zone in @zones {
    if zone.health != (old @zones)[at].health {
      alerts.news(old alerts) is some(event) and reports_zone(event, alerts.latest, zone)
    }
  }

  claim if @main_valve != old @main_valve {
    alerts.news(old alerts) is some(:leak(_)) and @main_valve == :shut(alerts.latest)
  }

  // No alert blames a zone or the main that it didn't shut off, and earlier ones are left alone.
  claim every number in (old alerts.latest) + 1..=alerts.latest {
    match alerts.event_at(number) {
      some(:found(_, _, _, _)) => alerts.event_at(number) is some(event)
        and any zone in @zones { reports_zone(event, number, zone) }
      some(:leak(_)) => @main_valve is :shut(alert) and alert == number
      else => true
    }
  }

  claim alerts.follows(old alerts)

  began = @now
  asked = demand(@zones, began)

  // These steps say what's asked for between runs and during a test, which shortens the proof.
  prove (asked == 0) == are_closed(@zones, began)
  prove if @stage is :testing(at) { asked == @zones[at].plan.flow }

  fault = meter.fault_shown(reading, asked)
  stage = @stage

  // After a disagreement, a minute with every zone closed shows whether the main is leaking.
  may_water = fault is none and weather.rain == 0 and @hours.permit(calendar.time_of(began + 1))
  @end_minute(fault, may_water, weather, edit alerts)

  match stage {
    _ if asked == 0 and reading > 0 => @shut_main(reading, edit alerts)
    :confirming(test) => @blame(test, edit alerts)
    :testing(zone) => @end_test(zone, fault, reading, edit alerts)
    :watering => if fault is not none { @suspect_open_zones(began, reading, edit alerts) }
  }

  prove if fault is not none { are_closed(@zones, @now) }  // This shortens the proof too.
  if may_water and @main_valve is :open { @open_next() }
}

fn Controller.end_minute(
  edit self,
  fault: Fault?,
  may_water: Bool,
  weather: Weather,
  edit alerts: Alerts,
) {
  proved require if may_water { is_permitted(@hours, @now + 1) }
  claim @now == old @now + 1 and @stage is :watering
  claim every at, zone in old @zones {
    @zones[at].health == zone.health
      and @zones[at].kept_place == zone.kept_place
      and @zones[at].run_ends == if may_water { zone.run_ends } else { min(zone.run_ends, @now) }
      and pays_rightly(zone, @zones[at], old @now, fault is none)
  }

  claim every zone in @zones { zone.has_right_thirst() }
  claim alerts.follows(old alerts) and alerts.has_only_soil_news_since(old alerts)

  began = @now
  @now += 1
  @stage = :watering
  for edit zone in @zones {
    // If the meter disagrees, nobody knows where the water went, so no zone is credited with it.
    was_watered = zone.is_open(began) and fault is none
    was_wilting = zone.is_wilting
    zone.pass_minute(if was_watered { zone.plan.sprinkle() } else { 0 }, weather)
    if zone.is_wilting and not was_wilting { _ = alerts.raise(@now, :dry(zone.plan.name)) }
    if zone.settle_top_up(was_watered) is some(paid) {
      _ = alerts.raise(@now, :watered(zone.plan.name, paid, zone.top_up.ordered))
    }

    if not may_water { zone.close(@now) }
  }
}

// ## Terms for claims
// Each part has more, for its own rules.

spec fn are_closed(zones: [Zone], now: Minute) -> Bool {
  every zone in zones { not zone.is_open(now) }
}

spec fn is_alone(zones: [Zone], at: Int, now: Minute) -> Bool {
  every other, zone in zones { zone.is_open(now) == (other == at) }
}

spec fn has_same_health(before: [Zone], after: [Zone]) -> Bool {
  before.size == after.size and every at, zone in before { after[at].health == zone.health }
}
