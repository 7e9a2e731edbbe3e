// These tests break each rule on purpose. No command does, so nothing else would notice if one
// were weakened.
import ./calendar { minutes_per_day }
import ./samples { sample_plan }

fn new_state() -> State {
  var state = State {}
  state.plant(sample_plan(), 1)
  state
}

// Returns the sample garden at the start of a day, with a fault that it has had all along.
fn state_on(day: Int, break_it: fn(edit State)) -> State {
  var state = new_state()
  break_it(edit state)
  state.pass_minutes((day - 1) * minutes_per_day)
  state
}

fn sound_state(day: Int) -> State {
  state_on(day, _ => {})
}

fn leaking_state(day: Int) -> State { state_on(day, state => state.set_main_leaking(true)) }

fn state_with_roses(pipe: Pipe, day: Int) -> State {
  state_on(day, state => state.garden_to_edit().plumbing.pipes[2] = pipe)
}

// Returns the name of the first rule that the change breaks.
fn verdict(before: State, change: fn(edit State) fails Refusal) -> Text {
  var after = copy before, tx = saved_state.fake_tx("", Moment.epoch())
  change(edit after) catch _ { return "refused" }
  saved_state.run_rules(before, after, edit tx)
  tx.broken_rule.map(rule => rule.text()) else "allowed"
}

test "the garden can't be removed, replanted or wound back" {
  rule = "the garden carries on from where it was"
  expect verdict(State {}, state => state.plant(sample_plan(), 1)) == "allowed"
  expect verdict(sound_state(2), state => state.planted = sound_state(3).planted) == "allowed"
  expect verdict(sound_state(2), state => state.planted = none) == rule

  var an_hour_in = new_state()
  an_hour_in.pass_minutes(60)
  expect verdict(an_hour_in, state => state.planted = new_state().planted) == rule

  sample = sample_plan()
  other = each(
    Plan { ..sample, tap_flow: 99 },
    Plan { ..sample, hours: plan.Hours { from: 0, until: 0 } },
    Plan { ..sample, zones: sample.zones.reversed() },
    Plan { ..sample, zones: sample.zones + sample.zones },
  )
  expect verdict(new_state(), state => state.planted = Garden.new(other, 1)) == rule

  // The leaking garden has never been watered, so its zones would owe no soak.
  expect verdict(sound_state(2), state => state.planted = leaking_state(3).planted) == rule
}

test "a burst can't be ended by replacing the controller, or by another zone's reset" {
  rule = "a burst zone stays off until it's reset"
  burst = state_with_roses(:burst, 2)
  expect verdict(burst, state => state.reset("roses", 2)) == "allowed"
  expect verdict(burst, state => state.planted = sound_state(9).planted) == rule

  named = each("lawn", "main", "roses")
  expect verdict(burst, state => {
    var elsewhere = Alerts.new()
    state.garden_to_edit().controller.reset_zone(2, 2, edit elsewhere)
    _ = state.alerts.raise(0, :reset(named))
  }) == if named == "roses" { "allowed" } else { rule }

  // Even after its own reset, it has to be tested.
  expect verdict(burst, state => {
    state.reset("roses", 2)
    state.planted = sound_state(9).planted
  }) == rule
}

test "the main can't be opened by replacing the controller, or by a zone's reset" {
  rule = "the main stays shut until it's reset"
  expect verdict(leaking_state(2), state => state.reset("main", 1)) == "allowed"
  expect verdict(leaking_state(2), state => state.planted = sound_state(2).planted) == rule
  expect verdict(leaking_state(2), state => {
    state.planted = sound_state(2).planted
    _ = state.alerts.raise(0, :reset("roses"))
  }) == rule
}

test "nothing can be shut off without an alert that names it" {
  rule = "whatever is shut off is reported"
  faulty = each(leaking_state(2), state_with_roses(:burst, 2), state_with_roses(:blocked, 2))
  expect verdict(new_state(), state => state = copy faulty) == "allowed"
  expect verdict(new_state(), state => state.planted = faulty.planted) == rule
  expect verdict(new_state(), state => {
    state.planted = faulty.planted
    for _ in 0..faulty.alerts.latest { _ = state.alerts.raise(0, :found("lawn", :burst, 14, 1)) }
  }) == rule
}

test "alerts can't be cleared or rewritten, but the oldest can make room" {
  rule = "no alert is rewritten or lost"
  expect verdict(leaking_state(2), state => state.alerts = Alerts.new()) == rule
  expect verdict(leaking_state(2), state => state.alerts = state_with_roses(:burst, 2).alerts)
    == rule
  expect verdict(leaking_state(2), state => {
    for _ in 0..10_000 { _ = state.alerts.raise(0, :dry("lawn")) }
  }) == "allowed"
}

test "an order can't be carried out or undone without the next number" {
  rule = "orders change only with the next number"
  var held = new_state()
  held.give_order(:hold("lawn", 500), 1)

  order: Order =
    each(:water("lawn", 5), :hold("lawn", 0), :hold("main", 500), :keep("lawn", 90), :tap(16))
  expect verdict(held, state => state.give_order(order, 2)) == "allowed"
  expect verdict(held, state => state.garden_to_edit().carry_out(order)) == rule
  expect verdict(held, state => state.planted = new_state().planted) == rule
  for number in [0, 1, 3] {
    expect verdict(held, state => state.latest_order = LatestOrder { number, order }) == rule
  }
}

test "what's owed can't be put back without an order" {
  var owed = new_state()
  owed.give_order(:water("hedge", 30), 1)
  owed.pass_minutes(60)
  expect verdict(owed, state => state.pass_minutes(minutes_per_day)) == "allowed"
  expect verdict(owed, state => state.garden_to_edit().carry_out(:water("hedge", 30)))
    == "orders change only with the next number"
}
