// The controller, which decides once a minute which valves are open.
import server/store
import ./calendar { Minute }
import ./plan { Flow, Hours, Plan }
import ./schedule
import ./weather { Weather }
import ./zone { Zone }

pub type Controller {
  pub readonly tap_flow: Flow,
  pub readonly hours: Hours,
  pub readonly zones: List<Zone>,
  pub readonly now: Minute = 0,
}

pub Controller is store.Row

pub fn Controller.new(garden_plan: Plan) -> Controller {
  Plan { tap_flow, hours, zones } = garden_plan
  Controller { tap_flow, hours, zones: zones.map(zone => Zone.new(zone)) }
}

pub fn Controller.plan(self) -> Plan {
  Plan { tap_flow: @tap_flow, hours: @hours, zones: @zones.map(zone => zone.plan) }
}

// Ends the current minute, which had this weather, and sets the valves for the next.
pub fn Controller.tick(edit self, weather: Weather) {
  for edit zone in @zones {
    zone.pass_minute(if zone.is_open(@now) { zone.plan.sprinkle() } else { 0 }, weather)
  }

  @now += 1
  if weather.rain > 0 or not @hours.permit(calendar.time_of(@now)) {
    @close_all()
  } else {
    @open_next()
  }
}

fn Controller.close_all(edit self) {
  for edit zone in @zones { zone.close(@now) }
}

fn Controller.open_next(edit self) {
  run = schedule.next_run(@zones, @tap_flow, @now) else return
  @zones[run.zone].run_ends = @now + run.minutes
}
