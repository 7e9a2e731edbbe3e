// Runs generated gardens under a referee, who keeps its own record of the valves.
import ./calendar { TimeOfDay, minutes_per_day }
import ./orders { Level, MinutesOwed }
import ./plan { Flow, Hours, Plants, Slope, Soil, ZonePlan }
import ./plumbing { Pipe }
import ./samples { hours_of, lawn, lawns, sample_plan }
import ./zone { Zone }

const zone_count = 5

type ZoneAt = Int where 0 <= it < zone_count
type SmallFlow = Int where 1 <= it <= 20
type AreaPerLitre = Int where 1 <= it <= 8

data Site {
  soil: Soil,
  slope: Slope,
  plants: Plants,
  flow: SmallFlow,
  area_per_litre: AreaPerLitre,
}

// The tap can supply the largest zone, and `spare_flow` more.
data Layout { sites: [Site; zone_count], spare_flow: u8, hours: Hours, seed: Int }

fn Layout.plan(self) -> Plan {
  zones = List.filled_by(zone_count, at => {
    Site { soil, slope, plants, flow, area_per_litre } = @sites[at]
    ZonePlan { name: "z{at}", soil, slope, plants, flow, area: flow * area_per_litre }
  })

  largest = zones.map(zone => zone.flow).max() else panic("there are zones")
  Plan { tap_flow: largest + Int(@spare_flow) % 30, hours: @hours, zones }
}

// `last_open` is the latest minute that the valve was open in, and `pipe_then` is the pipe as it
// was in that minute. `minutes_waited` counts only those in which a valve could have been open.
// The last four fields are what the sitter has ordered, and how much of it is paid.
data Record {
  last_open: Int? = none,
  pipe_then: Pipe = :sound,
  run_so_far: Int = 0,
  minutes_waited: Int = 0,
  is_reported_burst: Bool = false,
  held_until: Int = 0,
  level: Level? = none,
  ordered: Int = 0,
  paid: Int = 0,
}

type Referee {
  garden: Garden,
  alerts: Alerts = Alerts.new(),
  records: List<Record>,
  supply: Flow,
  is_leak_reported: Bool = false,
  was_leaking: Bool = false,
  was_raining: Bool = false,
}

fn Referee.new(plan: Plan, seed: Int) -> Referee {
  records = List.filled(plan.zones.size, Record {})
  Referee { garden: Garden.new(plan, seed), records, supply: plan.tap_flow }
}

fn Referee.pass_minutes(edit self, count: Int) {
  for _ in 0..count { @pass_minute() }
}

fn Referee.pass_minute(edit self) {
  flow = @check_valves()
  @check_waits()
  plumbing = @garden.plumbing
  is_leaking = plumbing.is_main_leaking or plumbing.pipes.has(:stuck)
  seen = @alerts.latest
  @count_payments(flow)
  @garden.pass_minute(edit @alerts)
  @check_water_orders(seen)

  for (_, alert) in @alerts.after(seen, 100) {
    if alert.event is :leak(_) {
      expect is_leaking
      @is_leak_reported = true
    }

    if alert.event is :found(name, fault, _, _) {
      edit record = @records[@garden.zone_called(name) catch _ { panic("no zone is {name}") }]
      record.is_reported_burst = fault is :burst

      // No meter can tell a burst from a leak that's mended just as the zone's test ends.
      expect record.pipe_then.name == fault.name
        or (fault is :burst and @was_leaking and not is_leaking)
    }
  }

  if flow == 0 and is_leaking { expect @is_leak_reported }
  expect @is_leak_reported == (@garden.controller.main_valve is :shut(_))
  @was_leaking = is_leaking
}

fn Referee.permitted_minutes(self) -> Int {
  Hours { from, until } = @garden.controller.hours
  (until - from - 1).floor_mod(minutes_per_day) + 1
}

fn Referee.is_in_hours(self) -> Bool {
  controller = @garden.controller
  (controller.now - controller.hours.from).floor_mod(minutes_per_day) < @permitted_minutes()
}

// Returns the flow that the open zones ask for.
fn Referee.check_valves(edit self) -> Int {
  controller = @garden.controller
  now = controller.now
  is_permitted = @is_in_hours()

  var flow = 0
  for at, zone in controller.zones {
    if not zone.is_open(now) { continue }
    edit record = @records[at]
    expect is_permitted and not record.is_reported_burst and not @is_leak_reported
    expect now >= record.held_until
    if record.last_open is some(last) and last < now - 1 {
      expect now - last - 1 >= zone.plan.soak_minutes()
      record.run_so_far = 0
    }

    record.run_so_far += 1
    expect record.run_so_far <= zone.plan.run_minutes()
    record.last_open = now
    record.pipe_then = @garden.plumbing.pipes[at]
    flow += zone.plan.flow
  }

  expect flow <= @supply
  flow
}

fn Referee.count_payments(edit self, flow: Int) {
  controller = @garden.controller
  for at, edit record in @records {
    zone = controller.zones[at]
    is_running = zone.is_open(controller.now) and zone.health is :sound
    if record.ordered > 0 and is_running and (@garden.reading() - 1000 * flow).abs() <= 500 {
      record.paid += 1
    }
  }
}

// Expects an alert for each order that the minute has ended, and for no other.
fn Referee.check_water_orders(edit self, seen: Int) {
  var endings = List<alerts.Event>()
  for at, edit record in @records {
    zone = @garden.controller.zones[at]
    if record.ordered > 0
        and (record.paid == record.ordered or zone.ground.minutes_to_fill(zone.plan) == 0) {
      endings.push(:watered(zone.plan.name, record.paid, record.ordered))
      record = Record { ..record, ordered: 0, paid: 0 }
    }

    expect zone.top_up.owed == record.ordered - record.paid
  }

  events = @alerts.after(seen, 100).map(((_, alert)) => alert.event)
  expect events.filter(event => event is :watered(_, _, _)) == endings
}

// No zone waits for ever. Each of the others may hold it up with a run, a test and the fault that
// comes between them, and none of those lasts over 30 minutes, or past the end of the hours.
fn Referee.check_waits(edit self) {
  could_water = @is_in_hours() and not @was_raining and not @is_leak_reported
  @was_raining = @garden.weather().rain > 0
  if not could_water { return }

  longest_wait = 3 * @records.size * min(30, @permitted_minutes())
  controller = @garden.controller
  is_mid_run = @records.any(record => record.last_open == controller.now and record.run_so_far > 1)
  do_hours_end = @permitted_minutes() < minutes_per_day
  for at, edit record in @records {
    zone = controller.zones[at]
    is_waiting = zone.plan.flow <= @supply and wants_the_tap(zone, record, controller.now)

    // In hours that end, a retest may wait for as long as the runs overlap.
    if is_waiting and zone.health is :blocked(_) and is_mid_run and do_hours_end { continue }
    record.minutes_waited = if is_waiting { record.minutes_waited + 1 } else { 0 }
    expect record.minutes_waited <= longest_wait
  }
}

// This looks at the soil, and not at whether the controller calls the zone thirsty.
fn wants_the_tap(zone: Zone, record: Record, now: Int) -> Bool {
  minutes_since_open = now - (record.last_open else 0)
  level = record.level else zone.plan.plants.refill_below
  now >= record.held_until and minutes_since_open > zone.plan.soak_minutes() and match zone.health {
    :sound => (zone.ground.moisture(zone.plan) < level or record.paid < record.ordered)
      and zone.ground.minutes_to_fill(zone.plan) > 0
    :suspect => true
    :blocked(_) => minutes_since_open > 12 * 60
    :burst(_) => false
  }
}

// A new fault or a reset calls for more tests, so every wait is counted afresh.
fn Referee.restart_waits(edit self) {
  for edit record in @records { record.minutes_waited = 0 }
}

fn Referee.reset_everything(edit self) {
  edit controller = @garden.controller
  if controller.main_valve is :shut(alert) { controller.reset_main(alert, edit @alerts) }
  @is_leak_reported = false
  for at, edit record in @records {
    if controller.zones[at].health is :burst(alert) | :blocked(alert) {
      controller.reset_zone(at, alert, edit @alerts)
    }

    record.is_reported_burst = false
  }
}

fn Referee.break_pipes(edit self, faults: [meter.Fault?]) {
  for at, fault in faults {
    if fault is some(shown) {
      @garden.plumbing.pipes[at] = if shown is :burst { :burst } else { :blocked }
    }
  }

  @restart_waits()
}

// ## Orders

fn Referee.water(edit self, at: ZoneAt, minutes: MinutesOwed) {
  is_shut_off = @garden.controller.zones[at].health is :burst(_) | :blocked(_)
  if is_shut_off and minutes > 0 {
    expect @garden.carry_out(:water("z{at}", minutes)) fails :shut_off(_)
  } else {
    @garden.carry_out(:water("z{at}", minutes))
    @records[at] = Record { ..@records[at], ordered: minutes, paid: 0 }
  }
}

// Holds one zone, or all of them, for this many minutes.
fn Referee.hold(edit self, only: ZoneAt?, minutes: u8) {
  now = @garden.controller.now
  for at, edit record in @records {
    if only is not none and only != at { continue }
    record.held_until = now + minutes

    // Its soak starts now, even if it has only just opened.
    if minutes > 0 and @garden.controller.zones[at].is_open(now) { record.last_open = now - 1 }
  }

  @garden.carry_out(:hold(only.map(at => "z{at}") else "main", now + minutes))
}

fn Referee.keep(edit self, at: ZoneAt, level: Level?) {
  @garden.carry_out(:keep("z{at}", level))
  @records[at].level = level
}

// Orders a figure that's up to the garden file's, or goes back to that one.
fn Referee.set_tap(edit self, choice: u8?) {
  before = copy @garden.controller
  flow: Flow? = choice.map(number => 1 + Int(number) % before.tap_flow)
  @garden.carry_out(:tap(flow))
  @supply = flow else before.tap_flow

  zones = @garden.controller.zones
  asked = zones.filter(zone => zone.is_open(before.now)).sum(zone => zone.plan.flow)
  expect asked <= @supply
  for at, zone in zones {
    if zone.is_open(before.now) == before.zones[at].is_open(before.now) { continue }
    expect not zone.is_open(before.now) and asked + zone.plan.flow > @supply
    @records[at].last_open = before.now - 1
  }
}

// ## The tests

// Most of a day is quiet, so this goes straight to where a fault would matter.
fn Referee.wait_for_open_valve(edit self) {
  for _ in 0..minutes_per_day {
    @pass_minute()
    controller = @garden.controller
    if controller.zones.any(zone => zone.is_open(controller.now)) { return }
  }
}

type Step =
  | wait(minutes: u8)
  | wait_for_open_valve
  | set_pipe(ZoneAt, Pipe)
  | set_main_leaking(Bool)
  | reset_everything

type OrderStep =
  | water(ZoneAt, MinutesOwed)
  | hold(only: ZoneAt?, minutes: u8)
  | keep(ZoneAt, Level?)
  | tap(choice: u8?)

fn Referee.take_step(edit self, step: Step) {
  match step {
    :wait(minutes) => @pass_minutes(minutes)
    :wait_for_open_valve => @wait_for_open_valve()
    :set_pipe(at, pipe) => @garden.plumbing.pipes[at] = pipe
    :set_main_leaking(is_leaking) => @garden.plumbing.is_main_leaking = is_leaking
    :reset_everything => @reset_everything()
  }

  if step is not (:wait(_) | :wait_for_open_valve) { @restart_waits() }
}

test "the rules hold whatever breaks, and whenever it's reset" (layout: Layout, steps: List<Step>) {
  var referee = Referee.new(layout.plan(), layout.seed)
  referee.pass_minutes(minutes_per_day / 2)
  for step in steps { referee.take_step(step) }

  referee.pass_minutes(minutes_per_day)
}

// Each order comes just as a valve has opened, or a little later, when it's likeliest to do harm.
test "the rules hold whatever is ordered" (layout: Layout, rounds: List<(Step, OrderStep)>) {
  var referee = Referee.new(layout.plan(), layout.seed)
  for (step, order) in rounds {
    referee.wait_for_open_valve()
    referee.take_step(step)
    match order {
      :water(at, minutes) => referee.water(at, minutes)
      :hold(only, minutes) => referee.hold(only, minutes)
      :keep(at, level) => referee.keep(at, level)
      :tap(choice) => referee.set_tap(choice)
    }
  }

  referee.pass_minutes(minutes_per_day)
}

test "every faulty zone is named within two days of running" (
  layout: Layout,
  faults: [meter.Fault?; zone_count],
  from: TimeOfDay,
) {
  hours = hours_of(4 * 60, from)
  var referee = Referee.new(Plan { ..layout.plan(), hours }, layout.seed)
  referee.wait_for_open_valve()
  referee.break_pipes(faults)

  referee.pass_minutes(2 * minutes_per_day)
  has_run = referee.records.map(record => record.pipe_then is not :sound)
  referee.pass_minutes(2 * minutes_per_day)
  for at, zone in referee.garden.controller.zones {
    if has_run[at] and faults[at] == :burst { expect zone.health is :burst(_) }
    if has_run[at] and faults[at] == :blocked { expect zone.health is :blocked(_) }
  }
}

// The shorter the hours, the easier it is for faulty zones to use them all.
table Night    | minutes: Int | days_to_watch: Int {
  one_minute   | 1            | 20
  two_minutes  | 2            | 20
  five_minutes | 5            | 20
  one_hour     | 60           | 10
  eight_hours  | 480          | 4
  all_day      | 1440         | 3
}

test "no zone waits for ever, whichever others are burst or blocked" (
  layout: Layout,
  faults: [meter.Fault?; zone_count],
  night: Night,
) {
  hours = hours_of(night.minutes, from: layout.hours.from)
  var referee = Referee.new(Plan { ..layout.plan(), hours }, layout.seed)
  referee.break_pipes(faults)
  referee.pass_minutes(night.days_to_watch * minutes_per_day)
}

test "no zone that fits waits for ever, however far the tap is turned down" (
  layout: Layout,
  faults: [meter.Fault?; zone_count],
  choice: u8,
  minutes_in: u8,
) {
  var referee = Referee.new(layout.plan(), layout.seed)
  referee.break_pipes(faults)
  referee.wait_for_open_valve()
  referee.pass_minutes(minutes_in)
  for figure in [some(choice), none] {
    referee.set_tap(figure)
    referee.pass_minutes(3 * minutes_per_day)
  }
}

test "the other zones stay moist for a month while one is burst and one is blocked" {
  burst = each(0..zone_count)
  blocked = (burst + 1) % zone_count
  var referee = Referee.new(sample_plan(), 1)
  referee.garden.plumbing.pipes[burst] = :burst
  referee.garden.plumbing.pipes[blocked] = :blocked
  for _ in 0..30 * 24 {
    referee.pass_minutes(60)
    for at, zone in referee.garden.controller.zones {
      if at != burst and at != blocked { expect zone.ground.moisture(zone.plan) >= 20 }
    }
  }

  zones = referee.garden.controller.zones
  expect zones[burst].health is :burst(_) and zones[blocked].health is :blocked(_)
}

test "no sound lawn wilts beside one or two blocked ones, wherever short hours end" {
  hours = hours_of(each(30, 31, 33, 35, 45, 60), from: 5 * 60)
  first = each(0..zone_count)
  second = each(first..zone_count)
  zones = lawns(zone_count, area: 30, flow: 6)
  var garden = Garden.new(Plan { tap_flow: 30, hours, zones }, 1), alerts = Alerts.new()
  for at in [first, second] { garden.plumbing.pipes[at] = :blocked }

  // Naming the faults takes the first few nights.
  for _ in 0..5 * minutes_per_day { garden.pass_minute(edit alerts) }

  seen = alerts.latest
  for _ in 0..25 * minutes_per_day { garden.pass_minute(edit alerts) }

  events = alerts.after(seen, 100).map(((_, alert)) => alert.event)
  for at, pipe in garden.plumbing.pipes {
    if pipe is :sound { expect not events.has(:dry(zones[at].name)) }
  }
}

// These lawns are too large ever to be full. The four sound ones each have a turn between two
// retests, which takes several nights if the hours are short. In very long ones, a retest that
// falls due just after they begin waits for them to begin again.
test "a blocked zone comes back by itself, however busy the tap is" {
  (length, days) = each((30, 4), (60, 2), (480, 1), (minutes_per_day - 1, 2), (minutes_per_day, 1))
  hours = hours_of(length, from: 5 * 60)
  zones = lawns(zone_count, area: 2000, flow: 6)
  var referee = Referee.new(Plan { tap_flow: 6 * each(2..=4), hours, zones }, 1)
  referee.break_pipes([none, :blocked])
  referee.pass_minutes(each(6..=8) * minutes_per_day)
  expect referee.garden.controller.zones[1].health is :blocked(_)

  referee.garden.plumbing.pipes[1] = :sound
  referee.pass_minutes(days * minutes_per_day)
  expect referee.garden.controller.zones[1].health is :sound
}

test "a burst and a blockage that would cancel out are both found" {
  // Together they draw 20 + 3 L/min, which is just what they ask for.
  zones: List<ZonePlan> = [lawn("a", area: 16, flow: 8), lawn("b", area: 30, flow: 15)]
  var referee = Referee.new(Plan { ..sample_plan(), zones }, 1)
  referee.garden.plumbing.pipes = [:burst, :blocked]
  referee.pass_minutes(minutes_per_day)
  [first, second] = referee.garden.controller.zones[..] else panic("there are two zones")
  expect first.health is :burst(_) and second.health is :blocked(_)
}

// Returns two lawns that may be watered for just one minute a night.
fn garden_with_one_minute() -> Referee {
  zones = lawns(2, area: 2, flow: 12)
  Referee.new(Plan { tap_flow: 12, hours: hours_of(1, from: 600), zones }, 1)
}

test "a blocked zone's retests don't keep another from being watered" {
  var referee = garden_with_one_minute()
  referee.break_pipes([:blocked, none])
  referee.pass_minutes(20 * minutes_per_day)
  expect referee.garden.controller.zones[0].health is :blocked(_)
  expect referee.records[1].last_open is some(last) and last > 18 * minutes_per_day
}

test "a blocked zone's retests don't keep another's burst from being found" {
  var referee = garden_with_one_minute()
  referee.break_pipes([:blocked, :burst])
  referee.pass_minutes(20 * minutes_per_day)
  expect referee.garden.controller.zones[1].health is :burst(_)
}

test "the same lawn isn't left with the last minute of every night" {
  // The hours have room for two whole runs and a minute of a third.
  zones = lawns(3, area: 60, flow: 14)
  hours = hours_of(61, from: 5 * 60)
  var referee = Referee.new(Plan { tap_flow: 14, hours, zones }, 1)
  for _ in 0..30 {
    referee.pass_minutes(minutes_per_day)
    moistures = referee.garden.controller.zones.map(zone => zone.ground.moisture(zone.plan))
    expect moistures.all(moisture => moisture > 0)
  }
}

test "a run that follows a storm soaks in" {
  // With this seed, a storm ends at 01:22 on day 3, and leaves the hedge thirsty under a puddle.
  var referee = Referee.new(sample_plan(), 12)
  referee.pass_minutes(2 * minutes_per_day + 82)
  before = referee.garden.controller.zones[4]
  expect before.is_thirsty and before.ground.puddle == before.plan.slope.max_puddle

  // Nothing evaporates before dawn, so all that's sprinkled should still be there.
  var sprinkled = 0
  for _ in 0..120 {
    controller = referee.garden.controller
    if controller.zones[4].is_open(controller.now) { sprinkled += before.plan.sprinkle() }
    referee.pass_minute()
  }

  after = referee.garden.controller.zones[4].ground
  expect sprinkled > 0
  expect after.in_soil + after.puddle - before.ground.in_soil - before.ground.puddle == sprinkled
}
