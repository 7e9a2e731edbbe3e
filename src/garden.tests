// Runs whole gardens, most of them generated, under the referee in referee.tests.
import ./calendar { TimeOfDay, minutes_per_day }
import ./orders { Level, MinutesOwed }
import ./plan { Hours, Plants, Slope, Soil, ZonePlan }
import ./plumbing { Pipe }
import ./referee { Referee }
import ./samples { hours_of, lawn, lawns, sample_plan }

const zone_count = 5

type ZoneAt = Int where 0 <= it < zone_count
type SmallFlow = Int where 1 <= it <= 20
type AreaPerLitre = Int where 1 <= it <= 8

data Site {
  soil: Soil,
  slope: Slope,
  plants: Plants,
  flow: SmallFlow,
  area_per_litre: AreaPerLitre,
}

// The tap can supply the largest zone, and `spare_flow` more.
data Layout { sites: [Site; zone_count], spare_flow: u8, hours: Hours, seed: Int }

fn Layout.plan(self) -> Plan {
  zones = List.filled_by(zone_count, at => {
    Site { soil, slope, plants, flow, area_per_litre } = @sites[at]
    ZonePlan { name: "z{at}", soil, slope, plants, flow, area: flow * area_per_litre }
  })

  largest = zones.map(zone => zone.flow).max() else panic("there are zones")
  Plan { tap_flow: largest + Int(@spare_flow) % 30, hours: @hours, zones }
}

// ## Whatever happens

type Step =
  | wait(minutes: u8)
  | wait_for_open_valve
  | set_pipe(ZoneAt, Pipe)
  | set_main_leaking(Bool)
  | reset_everything

type OrderStep =
  | water(ZoneAt, MinutesOwed)
  | hold(only: ZoneAt?, minutes: u8)
  | keep(ZoneAt, Level?)
  | tap(choice: u8?)

fn Referee.take_step(edit self, step: Step) {
  match step {
    :wait(minutes) => @pass_minutes(minutes)
    :wait_for_open_valve => @wait_for_open_valve()
    :set_pipe(at, pipe) => @garden.plumbing.pipes[at] = pipe
    :set_main_leaking(is_leaking) => @garden.plumbing.is_main_leaking = is_leaking
    :reset_everything => @reset_everything()
  }

  if step is not (:wait(_) | :wait_for_open_valve) { @restart_waits() }
}

test "the rules hold whatever breaks, and whenever it's reset" (layout: Layout, steps: List<Step>) {
  var referee = Referee.new(layout.plan(), layout.seed)
  referee.pass_minutes(minutes_per_day / 2)
  for step in steps { referee.take_step(step) }

  referee.pass_minutes(minutes_per_day)
}

// Each order comes just as a valve has opened, or a little later, when it's likeliest to do harm.
test "the rules hold whatever is ordered" (layout: Layout, rounds: List<(Step, OrderStep)>) {
  var referee = Referee.new(layout.plan(), layout.seed)
  for (step, order) in rounds {
    referee.wait_for_open_valve()
    referee.take_step(step)
    match order {
      :water(at, minutes) => referee.water(at, minutes)
      :hold(only, minutes) => referee.hold(only, minutes)
      :keep(at, level) => referee.keep(at, level)
      :tap(choice) => referee.set_tap(choice)
    }
  }

  referee.pass_minutes(minutes_per_day)
}

// ## Finding faults

test "every faulty zone is named within two days of running" (
  layout: Layout,
  faults: [meter.Fault?; zone_count],
  from: TimeOfDay,
) {
  hours = hours_of(4 * 60, from)
  var referee = Referee.new(Plan { ..layout.plan(), hours }, layout.seed)
  referee.wait_for_open_valve()
  referee.break_pipes(faults)

  referee.pass_minutes(2 * minutes_per_day)
  has_run = referee.records.map(record => record.pipe_then is not :sound)
  referee.pass_minutes(2 * minutes_per_day)
  for at, zone in referee.garden.controller.zones {
    if has_run[at] and faults[at] == :burst { expect zone.health is :burst(_) }
    if has_run[at] and faults[at] == :blocked { expect zone.health is :blocked(_) }
  }
}

test "a burst and a blockage that would cancel out are both found" {
  // Together they draw 20 + 3 L/min, which is just what they ask for.
  zones: List<ZonePlan> = [lawn("a", area: 16, flow: 8), lawn("b", area: 30, flow: 15)]
  var referee = Referee.new(Plan { ..sample_plan(), zones }, 1)
  referee.garden.plumbing.pipes = [:burst, :blocked]
  referee.pass_minutes(minutes_per_day)
  [first, second] = referee.garden.controller.zones[..] else panic("there are two zones")
  expect first.health is :burst(_) and second.health is :blocked(_)
}

// ## Taking turns

// The shorter the hours, the easier it is for faulty zones to use them all.
table Night    | minutes: Int | days_to_watch: Int {
  one_minute   | 1            | 20
  two_minutes  | 2            | 20
  five_minutes | 5            | 20
  one_hour     | 60           | 10
  eight_hours  | 480          | 4
  all_day      | 1440         | 3
}

test "no zone waits for ever, whichever others are burst or blocked" (
  layout: Layout,
  faults: [meter.Fault?; zone_count],
  night: Night,
) {
  hours = hours_of(night.minutes, from: layout.hours.from)
  var referee = Referee.new(Plan { ..layout.plan(), hours }, layout.seed)
  referee.break_pipes(faults)
  referee.pass_minutes(night.days_to_watch * minutes_per_day)
}

test "no zone that fits waits for ever, however far the tap is turned down" (
  layout: Layout,
  faults: [meter.Fault?; zone_count],
  choice: u8,
  minutes_in: u8,
) {
  var referee = Referee.new(layout.plan(), layout.seed)
  referee.break_pipes(faults)
  referee.wait_for_open_valve()
  referee.pass_minutes(minutes_in)
  for figure in [some(choice), none] {
    referee.set_tap(figure)
    referee.pass_minutes(3 * minutes_per_day)
  }
}

test "the same lawn isn't left with the last minute of every night" {
  // The hours have room for two whole runs and a minute of a third.
  zones = lawns(3, area: 60, flow: 14)
  hours = hours_of(61, from: 5 * 60)
  var referee = Referee.new(Plan { tap_flow: 14, hours, zones }, 1)
  for _ in 0..30 {
    referee.pass_minutes(minutes_per_day)
    moistures = referee.garden.controller.zones.map(zone => zone.ground.moisture(zone.plan))
    expect moistures.all(moisture => moisture > 0)
  }
}

// ## Blocked zones

// Returns two lawns that may be watered for just one minute a night.
fn garden_with_one_minute() -> Referee {
  zones = lawns(2, area: 2, flow: 12)
  Referee.new(Plan { tap_flow: 12, hours: hours_of(1, from: 600), zones }, 1)
}

test "a blocked zone's retests don't keep another from being watered" {
  var referee = garden_with_one_minute()
  referee.break_pipes([:blocked, none])
  referee.pass_minutes(20 * minutes_per_day)
  expect referee.garden.controller.zones[0].health is :blocked(_)
  expect referee.records[1].last_open is some(last) and last > 18 * minutes_per_day
}

test "a blocked zone's retests don't keep another's burst from being found" {
  var referee = garden_with_one_minute()
  referee.break_pipes([:blocked, :burst])
  referee.pass_minutes(20 * minutes_per_day)
  expect referee.garden.controller.zones[1].health is :burst(_)
}

test "the other zones stay moist for a month while one is burst and one is blocked" {
  burst = each(0..zone_count)
  blocked = (burst + 1) % zone_count
  var referee = Referee.new(sample_plan(), 1)
  referee.garden.plumbing.pipes[burst] = :burst
  referee.garden.plumbing.pipes[blocked] = :blocked
  for _ in 0..30 * 24 {
    referee.pass_minutes(60)
    for at, zone in referee.garden.controller.zones {
      if at != burst and at != blocked { expect zone.ground.moisture(zone.plan) >= 20 }
    }
  }

  zones = referee.garden.controller.zones
  expect zones[burst].health is :burst(_) and zones[blocked].health is :blocked(_)
}

test "no sound lawn wilts beside one or two blocked ones, wherever short hours end" {
  hours = hours_of(each(30, 31, 33, 35, 45, 60), from: 5 * 60)
  first = each(0..zone_count)
  second = each(first..zone_count)
  zones = lawns(zone_count, area: 30, flow: 6)
  var garden = Garden.new(Plan { tap_flow: 30, hours, zones }, 1), alerts = Alerts.new()
  for at in [first, second] { garden.plumbing.pipes[at] = :blocked }

  // Naming the faults takes the first few nights.
  for _ in 0..5 * minutes_per_day { garden.pass_minute(edit alerts) }

  seen = alerts.latest
  for _ in 0..25 * minutes_per_day { garden.pass_minute(edit alerts) }

  events = alerts.after(seen, 100).map(((_, alert)) => alert.event)
  for at, pipe in garden.plumbing.pipes {
    if pipe is :sound { expect not events.has(:dry(zones[at].name)) }
  }
}

// These lawns are too large ever to be full. The four sound ones each have a turn between two
// retests, which takes several nights if the hours are short. In very long ones, a retest that
// falls due just after they begin waits for them to begin again.
test "a blocked zone comes back by itself, however busy the tap is" {
  (length, days) = each((30, 4), (60, 2), (480, 1), (minutes_per_day - 1, 2), (minutes_per_day, 1))
  hours = hours_of(length, from: 5 * 60)
  zones = lawns(zone_count, area: 2000, flow: 6)
  var referee = Referee.new(Plan { tap_flow: 6 * each(2..=4), hours, zones }, 1)
  referee.break_pipes([none, :blocked])
  referee.pass_minutes(each(6..=8) * minutes_per_day)
  expect referee.garden.controller.zones[1].health is :blocked(_)

  referee.garden.plumbing.pipes[1] = :sound
  referee.pass_minutes(days * minutes_per_day)
  expect referee.garden.controller.zones[1].health is :sound
}

// ## Rain

test "a run that follows a storm soaks in" {
  // With this seed, a storm ends at 01:22 on day 3, and leaves the hedge thirsty under a puddle.
  var referee = Referee.new(sample_plan(), 12)
  referee.pass_minutes(2 * minutes_per_day + 82)
  before = referee.garden.controller.zones[4]
  expect before.is_thirsty and before.ground.puddle == before.plan.slope.max_puddle

  // Nothing evaporates before dawn, so all that's sprinkled should still be there.
  var sprinkled = 0
  for _ in 0..120 {
    controller = referee.garden.controller
    if controller.zones[4].is_open(controller.now) { sprinkled += before.plan.sprinkle() }
    referee.pass_minute()
  }

  after = referee.garden.controller.zones[4].ground
  expect sprinkled > 0
  expect after.in_soil + after.puddle - before.ground.in_soil - before.ground.puddle == sprinkled
}
