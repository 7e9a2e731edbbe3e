// The controller, which decides once a minute which valves are open.
//
// When the meter disagrees with the open zones, they all close and become suspects. Each is then
// opened alone for a minute, once it has soaked. A leak in the main would fail that test too, so a
// zone is blamed only if the meter then stands still for a minute with every zone closed.
import server/store
import ./alerts { AlertNumber, Alerts }
import ./calendar { Minute }
import ./meter { Fault, Reading }
import ./plan { Flow, Hours, Plan }
import ./refusal { Refusal }
import ./schedule
import ./weather { Weather }
import ./zone { Zone, demand }

// A shut valve keeps the number of the alert that reported it.
pub type MainValve = open | shut(AlertNumber)

// `zone` is a position in the list of zones.
data FailedTest { zone: Size, fault: Fault, reading: Reading }

// What the current minute is being used for.
type Stage = watering | testing(zone: Size) | confirming(FailedTest)

pub type Controller {
  pub readonly tap_flow: Flow,
  pub readonly hours: Hours,
  pub readonly zones: List<Zone>,
  pub readonly now: Minute = 0,
  pub readonly main_valve: MainValve = :open,
  stage: Stage = :watering,
}

pub Controller is store.Row

pub fn Controller.new(garden_plan: Plan) -> Controller {
  Plan { tap_flow, hours, zones } = garden_plan
  Controller { tap_flow, hours, zones: zones.map(zone => Zone.new(zone)) }
}

pub fn Controller.plan(self) -> Plan {
  Plan { tap_flow: @tap_flow, hours: @hours, zones: @zones.map(zone => zone.plan) }
}

// Ends the current minute, which had this reading and weather, and sets the valves for the next.
pub fn Controller.tick(edit self, reading: Reading, weather: Weather, edit alerts: Alerts) {
  began = @now
  asked = demand(@zones, began)
  fault = meter.fault_shown(reading, asked)
  @now += 1

  for edit zone in @zones {
    // If the meter disagrees, nobody knows where the water went, so no zone is credited with it.
    was_watered = zone.is_open(began) and fault is none
    was_wilting = zone.is_wilting
    zone.pass_minute(if was_watered { zone.plan.sprinkle() } else { 0 }, weather)
    if zone.is_wilting and not was_wilting { _ = alerts.raise(@now, :dry(zone.plan.name)) }
  }

  match replace(edit @stage, :watering) {
    _ if asked == 0 and reading > 0 => @shut_main(reading, edit alerts)
    :confirming(test) => @blame(test, edit alerts)
    :testing(zone) => @end_test(zone, fault, reading, edit alerts)
    :watering => if fault is not none { @suspect_open_zones(began, reading, edit alerts) }
  }

  // After a disagreement, a minute with every zone closed shows whether the main is leaking.
  if fault is none and @may_water(weather) { @open_next() } else { @close_all() }
}

// ## Resets
// A reset has to name the alert that it answers, so a late copy of an old one can't turn the water
// back on after a new fault.

// Lets a burst or blocked zone be tested again, and so go back to work if it passes.
pub fn Controller.reset_zone(edit self, at: Size, answered: AlertNumber, edit alerts: Alerts) {
  edit zone = @zones[at]
  (:burst(current) | :blocked(current)) = zone.health else return
  if answered != current { fail Refusal.wrong_alert(current) }
  zone.health = :suspect
  _ = alerts.raise(@now, :reset(zone.plan.name))
}

// Opens the main valve, if it's shut. The zones stay closed until the next tick, which shuts it
// again if the leak is still there.
pub fn Controller.reset_main(edit self, answered: AlertNumber, edit alerts: Alerts) {
  :shut(current) = @main_valve else return
  if answered != current { fail Refusal.wrong_alert(current) }
  @main_valve = :open
  _ = alerts.raise(@now, :reset("main"))
}

// ## Finding faults

fn Controller.shut_main(edit self, reading: Reading, edit alerts: Alerts) {
  if @main_valve is :open { @main_valve = :shut(alerts.raise(@now, :leak(reading))) }
}

fn Controller.suspect_open_zones(edit self, began: Minute, reading: Reading, edit alerts: Alerts) {
  suspects = @zones.filter(zone => zone.is_open(began)).map(zone => zone.plan.name)
  _ = alerts.raise(@now, :mismatch(suspects, demand(@zones, began), reading))
  for edit zone in @zones {
    if zone.is_open(began) { zone.health = :suspect }
  }
}

fn Controller.end_test(edit self, at: Size, fault: Fault?, reading: Reading, edit alerts: Alerts) {
  if fault is some(shown) {
    @stage = :confirming(FailedTest { zone: at, fault: shown, reading })
  } else {
    @zones[at].health = :sound
    _ = alerts.raise(@now, :passed(@zones[at].plan.name))
  }
}

fn Controller.blame(edit self, test: FailedTest, edit alerts: Alerts) {
  edit zone = @zones[test.zone]
  if test.fault is :blocked and zone.health is :blocked(_) { return }  // The sitter already knows.

  alert = alerts.raise(@now, :found(zone.plan.name, test.fault, zone.plan.flow, test.reading))
  zone.health = match test.fault {
    :burst => :burst(alert)
    :blocked => :blocked(alert)
  }
}

// ## Setting the valves

fn Controller.may_water(self, weather: Weather) -> Bool {
  @main_valve is :open and weather.rain == 0 and @hours.permit(calendar.time_of(@now))
}

fn Controller.close_all(edit self) {
  for edit zone in @zones { zone.close(@now) }
}

// Only one zone opens in a minute. If a burst one and a blocked one opened together, their errors
// could cancel out.
fn Controller.open_next(edit self) {
  if @zones.find_where(zone => zone.is_due_for_test(@now)) is some(at) {
    // The runs that are under way finish first.
    if demand(@zones, @now) == 0 {
      @zones[at].run_ends = @now + 1
      @stage = :testing(at)
    }
  } else if schedule.next_run(@zones, @tap_flow, @now) is some(run) {
    @zones[run.zone].run_ends = @now + run.minutes
  }
}
