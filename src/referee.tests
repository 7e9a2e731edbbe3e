// Runs a garden, and checks every minute against its own record of the valves and the orders. It
// works out the rules for itself, so that a slip in the controller can't change both.
import ./alerts { Alerts }
import ./calendar { minutes_per_day }
import ./garden { Garden }
import ./meter
import ./orders { Level, MinutesOwed, every_zone }
import ./plan { Flow, Hours, Plan }
import ./plumbing { Pipe }
import ./zone { Zone }

// `last_open` is the latest minute that the valve was open in, and `pipe_then` is the pipe as it
// was in that minute. `minutes_waited` counts only those in which a valve could have been open.
// The last four fields are what the sitter has ordered, and how much of it is paid.
pub data Record {
  last_open: Int? = none,
  pipe_then: Pipe = :sound,
  run_so_far: Int = 0,
  minutes_waited: Int = 0,
  is_reported_burst: Bool = false,
  held_until: Int = 0,
  level: Level? = none,
  ordered: Int = 0,
  paid: Int = 0,
}

// The open zones ask for `flow`, and `is_mid_run` says whether any was open the minute before too.
data OpenValves { flow: Int, is_mid_run: Bool }

pub type Referee {
  pub garden: Garden,
  alerts: Alerts = Alerts.new(),
  pub readonly records: List<Record>,
  supply: Flow,
  is_leak_reported: Bool = false,
  was_leaking: Bool = false,
  was_raining: Bool = false,
}

pub fn Referee.new(plan: Plan, seed: Int) -> Referee {
  records = List.filled(plan.zones.size, Record {})
  Referee { garden: Garden.new(plan, seed), records, supply: plan.tap_flow }
}

// ## Passing time, and checking each minute

pub fn Referee.pass_minutes(edit self, count: Int) {
  for _ in 0..count { @pass_minute() }
}

// Most of a day is quiet, so this goes straight to where a fault would matter.
pub fn Referee.wait_for_open_valve(edit self) {
  for _ in 0..minutes_per_day {
    @pass_minute()
    controller = @garden.controller
    if controller.zones.any(zone => zone.is_open(controller.now)) { return }
  }
}

pub fn Referee.pass_minute(edit self) {
  OpenValves { flow, is_mid_run } = @check_valves()
  @check_waits(is_mid_run)
  plumbing = @garden.plumbing
  is_leaking = plumbing.is_main_leaking or plumbing.pipes.has(:stuck)
  seen = @alerts.latest
  @count_payments(flow)
  @garden.pass_minute(edit @alerts)
  @check_water_orders(seen)

  for (_, alert) in @alerts.after(seen, 100) {
    if alert.event is :leak(_) {
      expect is_leaking
      @is_leak_reported = true
    }

    if alert.event is :found(name, fault, _, _) {
      edit record = @records[@garden.zone_called(name) catch _ { panic("no zone is {name}") }]
      record.is_reported_burst = fault is :burst

      // No meter can tell a burst from a leak that's mended just as the zone's test ends.
      expect record.pipe_then.name == fault.name
        or (fault is :burst and @was_leaking and not is_leaking)
    }
  }

  if flow == 0 and is_leaking { expect @is_leak_reported }
  expect @is_leak_reported == (@garden.controller.main_valve is :shut(_))
  @was_leaking = is_leaking
}

fn Referee.permitted_minutes(self) -> Int {
  Hours { from, until } = @garden.controller.hours
  (until - from - 1).floor_mod(minutes_per_day) + 1
}

fn Referee.is_in_hours(self) -> Bool {
  controller = @garden.controller
  (controller.now - controller.hours.from).floor_mod(minutes_per_day) < @permitted_minutes()
}

// Checks each open valve, and records that it was open.
fn Referee.check_valves(edit self) -> OpenValves {
  controller = @garden.controller
  now = controller.now
  is_permitted = @is_in_hours()

  var flow = 0, is_mid_run = false
  for at, zone in controller.zones {
    if not zone.is_open(now) { continue }
    edit record = @records[at]
    expect is_permitted and not record.is_reported_burst and not @is_leak_reported
    expect now >= record.held_until
    if record.last_open is some(last) and last < now - 1 {
      expect now - last - 1 >= zone.plan.soak_minutes()
      record.run_so_far = 0
    }

    record.run_so_far += 1
    expect record.run_so_far <= zone.plan.run_minutes()
    record.last_open = now
    record.pipe_then = @garden.plumbing.pipes[at]
    flow += zone.plan.flow
    if record.run_so_far > 1 { is_mid_run = true }
  }

  expect flow <= @supply
  OpenValves { flow, is_mid_run }
}

fn Referee.count_payments(edit self, flow: Int) {
  controller = @garden.controller
  for at, edit record in @records {
    zone = controller.zones[at]
    is_running = zone.is_open(controller.now) and zone.health is :sound
    if record.ordered > 0 and is_running and (@garden.reading() - 1000 * flow).abs() <= 500 {
      record.paid += 1
    }
  }
}

// Expects an alert for each order that the minute has ended, and for no other.
fn Referee.check_water_orders(edit self, seen: Int) {
  var endings = List<alerts.Event>()
  for at, edit record in @records {
    zone = @garden.controller.zones[at]
    if record.ordered > 0
        and (record.paid == record.ordered or zone.ground.minutes_to_fill(zone.plan) == 0) {
      endings.push(:watered(zone.plan.name, record.paid, record.ordered))
      record = Record { ..record, ordered: 0, paid: 0 }
    }

    expect zone.top_up.owed == record.ordered - record.paid
  }

  events = @alerts.after(seen, 100).map(((_, alert)) => alert.event)
  expect events.filter(event => event is :watered(_, _, _)) == endings
}

// No zone waits for ever. Each of the others may hold it up with a run, a test and the fault that
// comes between them, and none of those lasts over 30 minutes, or past the end of the hours.
fn Referee.check_waits(edit self, is_mid_run: Bool) {
  could_water = @is_in_hours() and not @was_raining and not @is_leak_reported
  @was_raining = @garden.weather().rain > 0
  if not could_water { return }

  longest_wait = 3 * @records.size * min(30, @permitted_minutes())
  controller = @garden.controller
  do_hours_end = @permitted_minutes() < minutes_per_day
  for at, edit record in @records {
    zone = controller.zones[at]
    is_waiting = zone.plan.flow <= @supply and wants_the_tap(zone, record, controller.now)

    // In hours that end, a retest may wait for as long as the runs overlap.
    if is_waiting and zone.health is :blocked(_) and is_mid_run and do_hours_end { continue }
    record.minutes_waited = if is_waiting { record.minutes_waited + 1 } else { 0 }
    expect record.minutes_waited <= longest_wait
  }
}

// This looks at the soil, and not at whether the controller calls the zone thirsty.
fn wants_the_tap(zone: Zone, record: Record, now: Int) -> Bool {
  minutes_since_open = now - (record.last_open else 0)
  level = record.level else zone.plan.plants.refill_below
  now >= record.held_until and minutes_since_open > zone.plan.soak_minutes() and match zone.health {
    :sound => (zone.ground.moisture(zone.plan) < level or record.paid < record.ordered)
      and zone.ground.minutes_to_fill(zone.plan) > 0
    :suspect => true
    :blocked(_) => minutes_since_open > 12 * 60
    :burst(_) => false
  }
}

// ## Faults and resets

// A new fault or a reset calls for more tests, so every wait is counted afresh.
pub fn Referee.restart_waits(edit self) {
  for edit record in @records { record.minutes_waited = 0 }
}

pub fn Referee.reset_everything(edit self) {
  edit controller = @garden.controller
  if controller.main_valve is :shut(alert) { controller.reset_main(alert, edit @alerts) }
  @is_leak_reported = false
  for at, edit record in @records {
    if controller.zones[at].health is :burst(alert) | :blocked(alert) {
      controller.reset_zone(at, alert, edit @alerts)
    }

    record.is_reported_burst = false
  }
}

pub fn Referee.break_pipes(edit self, faults: [meter.Fault?]) {
  for at, fault in faults {
    if fault is some(shown) {
      @garden.plumbing.pipes[at] = if shown is :burst { :burst } else { :blocked }
    }
  }

  @restart_waits()
}

// ## Orders

fn Referee.name_of(self, at: Size) -> Text { @garden.controller.zones[at].plan.name }

pub fn Referee.water(edit self, at: Size, minutes: MinutesOwed) {
  is_shut_off = @garden.controller.zones[at].health is :burst(_) | :blocked(_)
  if is_shut_off and minutes > 0 {
    expect @garden.carry_out(:water(@name_of(at), minutes)) fails :shut_off(_)
  } else {
    @garden.carry_out(:water(@name_of(at), minutes))
    @records[at] = Record { ..@records[at], ordered: minutes, paid: 0 }
  }
}

// Holds one zone, or all of them, for this many minutes.
pub fn Referee.hold(edit self, only: Size?, minutes: u8) {
  now = @garden.controller.now
  for at, edit record in @records {
    if only is not none and only != at { continue }
    record.held_until = now + minutes

    // Its soak starts now, even if it has only just opened.
    if minutes > 0 and @garden.controller.zones[at].is_open(now) { record.last_open = now - 1 }
  }

  @garden.carry_out(:hold(only.map(at => @name_of(at)) else every_zone, now + minutes))
}

pub fn Referee.keep(edit self, at: Size, level: Level?) {
  @garden.carry_out(:keep(@name_of(at), level))
  @records[at].level = level
}

// Orders a figure that's up to the garden file's, or goes back to that one.
pub fn Referee.set_tap(edit self, choice: u8?) {
  before = copy @garden.controller
  flow: Flow? = choice.map(number => 1 + Int(number) % before.tap_flow)
  @garden.carry_out(:tap(flow))
  @supply = flow else before.tap_flow

  zones = @garden.controller.zones
  asked = zones.filter(zone => zone.is_open(before.now)).sum(zone => zone.plan.flow)
  expect asked <= @supply
  for at, zone in zones {
    if zone.is_open(before.now) == before.zones[at].is_open(before.now) { continue }
    expect not zone.is_open(before.now) and asked + zone.plan.flow > @supply
    @records[at].last_open = before.now - 1
  }
}
