// The lines that the sitter reads.
import ./alerts { AlertNumber, Alerts, Event }
import ./calendar { Minute, format_minute, format_time, time_of }
import ./garden { Garden }
import ./meter
import ./orders { OrderNumber }
import ./plan { Hours, Plan }
import ./zone { Zone, demand, wilting_percent }

const alerts_per_reply = 8

pub fn plan_lines(garden_plan: Plan) -> List<Text> {
  Plan { tap_flow, hours, zones } = garden_plan
  var lines: List<Text> = [
    "tap {tap_flow} L/min, hours {format_time(hours.from)} to {format_time(hours.until)}",
  ]
  for zone in zones {
    site = "{zone.area} m2 of {zone.plants} on {zone.slope} {zone.soil}"
    cycle = "run {zone.run_minutes()} min, soak {zone.soak_minutes()} min"
    lines.push("{zone.name}: {site}, {zone.flow} L/min, {cycle}")
  }

  lines
}

pub fn status_lines(garden: Garden) -> List<Text> {
  controller = garden.controller
  weather = garden.weather()
  flow = demand(controller.zones, controller.now)
  var lines: List<Text> = [
    "{format_minute(controller.now)}, {if weather.rain > 0 { "raining" } else { weather.sky.name }}",
    "asking {flow} of {controller.supply()} L/min, meter {meter.format(garden.reading())}",
    match controller.main_valve {
      :open => "main: open"
      :shut(alert) => "main: shut until reset (alert {alert})"
    },
  ]
  for zone in controller.zones {
    moisture = zone.ground.moisture(zone.plan)
    doing = activity(zone, controller.hours, controller.now)
    needs = if zone.plan.flow > controller.supply() { ", needs {zone.plan.flow} L/min" } else { "" }
    held = if zone.is_held(controller.now) { ", held" } else { "" }
    lines.push("{zone.plan.name}: {moisture}% moist, {doing}{needs}{held}")
  }

  lines
}

fn activity(zone: Zone, hours: Hours, now: Minute) -> Text {
  match zone.health {
    :sound => watering_activity(zone, hours, now)
    :burst(alert) => "burst, off until reset (alert {alert})"
    :blocked(alert) => "blocked (alert {alert})"
    :suspect => if zone.is_open(now) { "being tested" } else { "waiting for a test" }
  }
}

fn watering_activity(zone: Zone, hours: Hours, now: Minute) -> Text {
  if zone.is_open(now) {
    return "watering for {hours.room_for(time_of(now), zone.run_ends - now)} min"
  }

  if not zone.has_soaked(now) { return "soaking for {zone.soak_minutes_left(now)} min" }
  if zone.wants_water() { "waiting" } else { "idle" }
}

pub fn order_lines(latest: OrderNumber, garden: Garden) -> List<Text> {
  var lines: List<Text> = ["latest order {latest}"]
  if garden.controller.ordered_flow is some(flow) { lines.push("tap {flow} L/min") }
  for zone in garden.controller.zones {
    var parts = List<Text>()
    if zone.top_up.owed > 0 { parts.push("owed {zone.top_up.owed} min") }
    if zone.is_held(garden.controller.now) {
      parts.push("held until {format_minute(zone.held_until)}")
    }

    if zone.ordered_level is some(level) { parts.push("keep {level}%") }
    if not parts.is_empty() { lines.push("{zone.plan.name}: {parts.join(", ")}") }
  }

  lines
}

pub fn alert_lines(alerts: Alerts, seen: AlertNumber) -> List<Text> {
  page = alerts.after(seen, alerts_per_reply)
  var lines =
    page.map(((number, alert)) => "{number} {format_minute(alert.minute)} {describe(alert.event)}")
  if page.last() is some((last, _)) and last < alerts.latest { lines.push("more after {last}") }
  lines
}

// The first word says what kind of event it is, for a client to act on.
fn describe(event: Event) -> Text {
  match event {
    :mismatch(suspects, asked, reading) =>
      "mismatch {suspects.join(" ")}: {meter.format(reading)}, not {asked}"
    :passed(zone) => "passed {zone}: back in service"
    :found(zone, :burst, asked, reading) =>
      "burst {zone}: {meter.format(reading)} alone, not {asked}, off until reset"
    :found(zone, :blocked, asked, reading) =>
      "blocked {zone}: {meter.format(reading)} alone, not {asked}, off until it flows"
    :dry(zone) => "dry {zone}: under {wilting_percent}% moist, and wilting"
    :leak(reading) => "leak main: {meter.format(reading)} with every zone closed, shut until reset"
    :reset(valve) => "reset {valve}"
    :watered(zone, paid, ordered) => "watered {zone}: {paid} of {ordered} min"
  }
}
