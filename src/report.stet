// The lines that the sitter reads.
import ./calendar { format_time }
import ./plan { Plan }

pub fn plan_lines(garden_plan: Plan) -> List<Text> {
  Plan { tap_flow, hours, zones } = garden_plan
  var lines: List<Text> = [
    "tap {tap_flow} L/min, hours {format_time(hours.from)} to {format_time(hours.until)}",
  ]
  for zone in zones {
    site = "{zone.area} m2 of {zone.plants} on {zone.slope} {zone.soil}"
    cycle = "run {zone.run_minutes()} min, soak {zone.soak_minutes()} min"
    lines.push("{zone.name}: {site}, {zone.flow} L/min, {cycle}")
  }

  lines
}
