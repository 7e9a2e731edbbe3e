// Carries out the sitter's commands.
import error
import net
import server/rules
import ./alerts { AlertNumber }
import ./calendar { format_minute }
import ./protocol { Command }
import ./refusal { Refusal }
import ./report
import ./state { State, database }
import ./watchers { Watchers }

// Returns the lines of the reply. A change is on disk by then.
pub fn run(command: Command, sender: net.Peer) -> List<Text> fails Refusal {
  // Only the reset command resets anything, and it isn't confirmed unless it was carried out.
  claim before State.reset(_, valve, answered) {
    command is :reset(named, number) and named == valve and number == answered
  }

  claim if succeeds and command is :reset(_, _) { State.reset returned _ }

  // The same goes for an order.
  claim before State.give_order(_, order, number) {
    command is :order(given, numbered) and given == order and numbered == number
  }

  claim if succeeds and command is :order(_, _) { State.give_order returned _ }

  // Alerts are sent only to the address that asked for them.
  claim before Watchers.watch(sitter, _, _) { command is :watch(_) and sitter == sender }

  match command {
    :plan => report.plan_lines(database.state().garden().controller.plan())
    :status => report.status_lines(database.state().garden())
    :orders => {
      state = database.state()
      report.order_lines(state.latest_order.number, state.garden())
    }
    :alerts(seen) => {
      check_was_raised(seen)
      report.alert_lines(database.state().alerts, seen)
    }
    :watch(seen) => {
      check_was_raised(seen)
      if not Watchers.watch(sender, seen, Clock.monotonic()) { fail Refusal.too_many_watchers }
      []
    }
    :reset(valve, answered) => {
      change(state => state.reset(valve, answered))
      []
    }
    :order(order, number) => {
      change(state => state.give_order(order, number))
      []
    }
    :skip(to) => {
      change(state => state.skip(to))
      [format_minute(database.state().garden().controller.now)]
    }
    :set_pipe(zone, pipe) => {
      change(state => state.set_pipe(zone, pipe))
      []
    }
    :set_main_leaking(is_leaking) => {
      change(state => state.set_main_leaking(is_leaking))
      []
    }
  }
}

// A sitter whose count is ahead, as from another garden, would otherwise miss alerts in silence.
fn check_was_raised(seen: AlertNumber) {
  latest = database.state().alerts.latest
  if seen > latest { fail Refusal.no_such_alert(latest) }
}

// Every command can safely be repeated, so it doesn't matter whether a failed save took effect.
fn change(make: pure fn(edit State) fails Refusal) fails Refusal {
  database.change(rules.no_caller(), (state, _) => make(edit state)) catch error.Error(e) {
    Log.line("a command couldn't be saved: {e}")
    fail Refusal.maybe_unsaved
  }
}
