// The lines that the sitter reads.
import ./calendar { Minute, format_minute, format_time }
import ./garden { Garden }
import ./meter
import ./plan { Plan }
import ./zone { Zone, demand }

pub fn plan_lines(garden_plan: Plan) -> List<Text> {
  Plan { tap_flow, hours, zones } = garden_plan
  var lines: List<Text> = [
    "tap {tap_flow} L/min, hours {format_time(hours.from)} to {format_time(hours.until)}",
  ]
  for zone in zones {
    site = "{zone.area} m2 of {zone.plants} on {zone.slope} {zone.soil}"
    cycle = "run {zone.run_minutes()} min, soak {zone.soak_minutes()} min"
    lines.push("{zone.name}: {site}, {zone.flow} L/min, {cycle}")
  }

  lines
}

pub fn status_lines(garden: Garden) -> List<Text> {
  controller = garden.controller
  weather = garden.weather()
  flow = demand(controller.zones, controller.now)
  var lines: List<Text> = [
    "{format_minute(controller.now)}, {if weather.rain > 0 { "raining" } else { weather.sky.name }}",
    "asking {flow} of {controller.tap_flow} L/min, meter {meter.format(garden.reading())}",
  ]
  for zone in controller.zones {
    moisture = zone.ground.moisture(zone.plan)
    lines.push("{zone.plan.name}: {moisture}% moist, {activity(zone, controller.now)}")
  }

  lines
}

fn activity(zone: Zone, now: Minute) -> Text {
  if zone.is_open(now) { return "watering for {zone.run_ends - now} min" }
  if not zone.has_soaked(now) { return "soaking for {zone.soak_ends() - now} min" }
  if zone.is_thirsty { "waiting" } else { "idle" }
}
