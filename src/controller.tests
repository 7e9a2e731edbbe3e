import ./calendar { minutes_per_day }
import ./samples { hours_of, lawns, sample_plan }

const heat = Weather { sky: :hot, rain: 0, evaporation: 10_000 }
const drizzle = Weather { sky: :showers, rain: 1000, evaporation: 0 }

fn Controller.open_names(self) -> List<Text> {
  @zones.filter(zone => zone.is_open(@now)).map(zone => zone.plan.name)
}

// Ticks with just the reading that the controller expects.
fn Controller.tick_soundly(edit self, weather: Weather) {
  var alerts = Alerts.new()
  @tick(demand(@zones, @now) * meter.litre, weather, edit alerts)
  expect alerts.latest == 0
}

// Returns the sample garden's controller, in the first minute that it has two zones open.
fn busy_controller() -> Controller {
  var controller = Controller.new(sample_plan())
  while controller.open_names().size < 2 { controller.tick_soundly(heat) }
  controller
}

test "one zone runs while another soaks" {
  var controller = busy_controller(), turns = List<Text>()
  for _ in 0..120 {
    before = controller.open_names()
    controller.tick_soundly(heat)
    turns.append(controller.open_names().filter(name => not before.has(name)))
  }

  expect turns == ["roses", "bank", "lawn", "roses", "bank", "roses", "bank", "roses"]
}

test "rain stops the watering until it's over" {
  var controller = busy_controller()
  for _ in 0..60 {
    controller.tick_soundly(drizzle)
    expect controller.open_names().is_empty()
  }

  controller.tick_soundly(heat)
  expect controller.open_names().size == 1
}

test "the sample garden stays moist all summer" {
  seed = each(1..=5)
  var controller = Controller.new(sample_plan())
  for minute in 0..90 * minutes_per_day {
    controller.tick_soundly(weather.at(seed, minute))
    expect controller.zones.all(zone => zone.ground.moisture(zone.plan) >= 20)
  }
}

test "even a trickle with every zone closed shuts the main valve, and nothing opens after it" {
  var controller = Controller.new(sample_plan()), alerts = Alerts.new()
  controller.tick(1, heat, edit alerts)
  for _ in 0..2 * minutes_per_day {
    controller.tick(0, heat, edit alerts)
    expect controller.main_valve == :shut(1) and controller.open_names().is_empty()
  }

  expect alerts.after(1, 100).all(((_, alert)) => alert.event is :dry(_))
}

test "a zone that wilts is reported once, and again only if it has recovered in between" {
  // One minute a night isn't enough for the lawn.
  zones: List<plan.ZonePlan> = [sample_plan().zones[0]]
  var controller = Controller.new(Plan { tap_flow: 14, hours: Hours { from: 0, until: 1 }, zones })
  var alerts = Alerts.new()
  downpour = Weather { sky: :stormy, rain: 300_000, evaporation: 0 }
  for drought in 1..=2 {
    for minute in 0..10 * minutes_per_day {
      reading = demand(controller.zones, controller.now) * meter.litre
      controller.tick(reading, if minute < 200 { downpour } else { heat }, edit alerts)
    }

    expect alerts.latest == drought
  }

  expect alerts.after(0, 2).all(((_, alert)) => alert.event == :dry("lawn"))
}

// Returns the minutes that each zone is open for, in heat that keeps them all thirsty.
fn minutes_watered(garden_plan: Plan, days: Int) -> List<Int> {
  desert = Weather { ..heat, evaporation: plan.millimetre }
  var controller = Controller.new(garden_plan), alerts = Alerts.new()
  var watered = List.filled(garden_plan.zones.size, 0)
  for _ in 0..days * minutes_per_day {
    controller.tick(demand(controller.zones, controller.now) * meter.litre, desert, edit alerts)
    for at, zone in controller.zones {
      if zone.is_open(controller.now) { watered[at] += 1 }
    }
  }

  watered
}

// Hours that are drawn at random seldom fall into step with the turns, so this tries those that do.
test "zones that are alike share the tap, wherever the hours end" {
  count = each(2..=4)
  open_at_once = each(1..=2)
  zones = lawns(count, area: each(10, 40), flow: 10)
  length = each(0..count) * zones[0].run_minutes() + each(1, 3, 7)
  hours = hours_of(length, from: 23 * 60)
  nights = 18
  watered = minutes_watered(Plan { tap_flow: 10 * open_at_once, hours, zones }, nights)

  // A turn may be a run that's cut short and then a whole one, so a zone can get twice another's
  // share. Only one opens in a minute, which can cost the others a few minutes a night.
  for minutes in watered {
    expect watered.all(other => other <= 2 * minutes + count * nights)
  }
}

// ## Orders

// Returns the sample lawn, after a still minute at this moisture.
fn after_minute_at(moisture: Int, take lawn: Zone) -> Zone {
  lawn.ground.in_soil = lawn.plan.capacity() * moisture / 100
  lawn.pass_minute(0, Weather { ..heat, evaporation: 0 })
  lawn
}

test "an ordered level replaces the plants' for thirst, but not for recovery from wilting" {
  level = each(20, 90)
  lawn = Zone { ..Zone.new(sample_plan().zones[0]), ordered_level: level, is_wilting: true }
  expect after_minute_at(level - 1, lawn).is_thirsty and not after_minute_at(level, lawn).is_thirsty
  expect after_minute_at(49, lawn).is_wilting and not after_minute_at(50, lawn).is_wilting
}
