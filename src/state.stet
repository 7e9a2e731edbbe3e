// What's saved, and the changes that can be made to it.
import server/saved_state
import server/store
import ./alerts { AlertNumber, Alerts }
import ./calendar { Minute }
import ./garden { Garden }
import ./orders { LatestOrder, Order, OrderNumber }
import ./plan { Plan, main_valve_name }
import ./plumbing { Pipe }
import ./refusal { Refusal }
import ./saved_rules

// Other changes wait for a skip, so it has to be quick. A hold has the same limit.
const max_days_ahead = 30

// `planted` is none only until main has first started.
pub type State {
  planted: Garden? = none,
  pub readonly alerts: Alerts = Alerts.new(),
  pub readonly latest_order: LatestOrder = LatestOrder {},
}

pub State is store.Tables

pub State is saved_state.Stored {
  fn rules(before: State, after: State, edit tx: saved_state.Tx) {
    kept_history =
      tx.keeps_rule("no alert is rewritten or lost", after.alerts.keeps_history_of(before.alerts))
    proved require kept_history

    old_garden = before.planted else return
    kept_garden = tx.keeps_rule(
      "the garden carries on from where it was",
      after.planted is some(garden)
        and saved_rules.carries_on(old_garden.controller, garden.controller),
    )
    proved require kept_garden

    new_garden = after.planted else return
    old_controller = old_garden.controller
    new_controller = new_garden.controller
    reset = after.alerts.reset_since(before.alerts)
    kept_off = tx.keeps_rule(
      "a burst zone stays off until it's reset",
      saved_rules.keeps_bursts_off(old_controller, new_controller, reset),
    )
    proved require kept_off

    kept_shut = tx.keeps_rule(
      "the main stays shut until it's reset",
      saved_rules.keeps_main_shut(old_controller, new_controller, reset),
    )
    proved require kept_shut

    kept_told = tx.keeps_rule(
      "whatever is shut off is reported",
      saved_rules.reports_shut_offs(
        old_controller, new_controller, before.alerts.latest, after.alerts,
      ),
    )
    proved require kept_told

    kept_orders = tx.keeps_rule(
      "orders change only with the next number",
      after.latest_order.number - 1 == before.latest_order.number
        or (after.latest_order == before.latest_order
          and saved_rules.keeps_orders(old_controller, new_controller)),
    )
    proved require kept_orders
  }
}

pub const database = saved_state.Database<State>.new()

pub fn State.has_garden(self) -> Bool { @planted is not none }

pub fn State.plant(edit self, plan: Plan, seed: Int) {
  require not @has_garden()

  @planted = Garden.new(plan, seed)
}

pub fn State.garden(self) -> read Garden { @planted else panic("main plants the garden") }

fn State.garden_to_edit(edit self) -> edit Garden {
  edit garden = @planted else panic("main plants the garden")
  garden
}

pub fn State.set_pipe(edit self, zone: Str, pipe: Pipe) {
  at = @garden().zone_called(zone)
  @garden_to_edit().plumbing.pipes[at] = pipe
}

pub fn State.set_main_leaking(edit self, is_leaking: Bool) {
  @garden_to_edit().plumbing.is_main_leaking = is_leaking
}

pub fn State.pass_minutes(edit self, count: Int) {
  edit garden = @garden_to_edit()
  spec was = garden.controller
  for _ in 0..count {
    invariant @alerts.follows(old @alerts)
    invariant saved_rules.carries_on(was, garden.controller)
    invariant saved_rules.keeps_bursts_off(was, garden.controller, none)
    invariant saved_rules.keeps_main_shut(was, garden.controller, none)
    invariant saved_rules.keeps_orders(was, garden.controller)
    invariant saved_rules.reports_shut_offs(was, garden.controller, old @alerts.latest, @alerts)

    garden.pass_minute(edit @alerts)
  }
}

pub fn State.reset(edit self, valve: Str, answered: AlertNumber) {
  // It resets just the valve that's named, and always does if the alert is the right one.
  claim if old @planted is some(before) and @planted is some(after) {
    if valve == main_valve_name and before.controller.main_valve == :shut(answered) {
      succeeds and after.controller.main_valve is :open
    } else {
      after.controller.main_valve == before.controller.main_valve
    }
  }

  claim if old @planted is some(before) and @planted is some(after) {
    named = before.controller.zones.find_where(zone => zone.plan.name == valve)
    every at, zone in before.controller.zones {
      if named == at and zone.shut_off_by() == answered {
        succeeds and after.controller.zones[at].health is :suspect
      } else {
        after.controller.zones[at].health == zone.health
      }
    }
  }

  edit garden = @garden_to_edit()
  if valve == main_valve_name {
    garden.controller.reset_main(answered, edit @alerts)
  } else {
    garden.controller.reset_zone(garden.zone_called(valve), answered, edit @alerts)
  }
}

pub fn State.give_order(edit self, order: Order, number: OrderNumber) {
  // Any number but the next changes nothing, and is refused unless the latest order is repeated.
  claim if number != old @latest_order.number + 1 {
    identical(self, old self) and succeeds == (@latest_order == LatestOrder { number, order })
  }

  claim if fails { identical(self, old self) }
  claim if succeeds { @latest_order == LatestOrder { number, order } }
  claim if succeeds and number == old @latest_order.number + 1 {
    old @planted is some(before) and @planted is some(after) and after.obeys(before, order)
  }

  if not @latest_order.admits(order, number) { return }
  if order is :hold(_, until) { @check_not_too_far(until) }
  @garden_to_edit().carry_out(order)
  @latest_order = LatestOrder { number, order }
}

// A time that has already come changes nothing, so a datagram that arrives twice does no harm.
pub fn State.skip(edit self, to: Minute) {
  @check_not_too_far(to)
  @pass_minutes(to - @garden().controller.now)
}

fn State.check_not_too_far(self, time: Minute) {
  ahead = time - @garden().controller.now
  if ahead > max_days_ahead * calendar.minutes_per_day {
    fail Refusal.too_far_ahead(max_days_ahead)
  }
}
