// Listing alerts, and sending them to the sitters who are watching.
import server/scenarios { checkpoint, set_disk_fault, wait }
import ./server {
  ask, given, listen, parse_alerts, restart_after_power_loss, with_server, with_server_at,
}

with scenarios

const leak_pushed =
  "* alerts\n1 day 1 00:01 leak main: 3.1 L/min with every zone closed, shut until reset\n"

test "a long list of alerts comes in pages" {
  with_server(() => {
    given(["pipe main leaking"])
    for round in 0..5 {
      given(["skip 1 0{round + 1}:00", "reset main {2 * round + 1}"])
    }

    expect ask("alerts 0").ends_with("\n8 day 1 04:00 reset main\nmore after 8\n")
    expect ask("alerts 8").starts_with("t ok\n9 day 1 04:01 leak main")
    expect ask("alerts 2").ends_with("\n10 day 1 05:00 reset main\n")
    expect ask("alerts 10") == "t ok\n"
    expect ask("alerts 9223372036854775807") == "t error the latest alert is 10\n"
  })
}

test "each watcher is sent an alert until it acknowledges it" {
  with_server(() => {
    expect ask("watch 1", "ann") == "t error the latest alert is 0\n"
    expect ask("watch 0", "ann") == "t ok\n" and ask("watch 0", "bo") == "t ok\n"
    expect listen("ann") == ""

    given(["pipe main leaking", "skip 1 00:05"])
    expect listen("ann") == leak_pushed and listen("ann") == leak_pushed
    expect ask("watch 1", "ann") == "t ok\n"
    expect listen("ann") == "" and listen("bo") == leak_pushed

    given(["reset main 1"])
    expect listen("ann") == "* alerts\n2 day 1 00:05 reset main\n"
  })
}

test "a watch ends after five minutes unless it's renewed" {
  with_server(() => {
    given(["watch 0"], client: "ann")
    given(["watch 0"], client: "bo")
    wait(4m)
    given(["watch 0"], client: "bo")
    wait(1m)
    given(["pipe main leaking", "skip 1 00:05"])
    expect listen("ann") == "" and listen("bo") == leak_pushed
  })
}

test "the clock and the alerts outlast a disk that fails for a while" {
  with_server_at("1", () => {
    given(["watch 0"], client: "ann")
    since = checkpoint()
    set_disk_fault(:error)
    expect ask("pipe main leaking") == "t error that may not have been saved, so send it again\n"
    wait(10s)

    set_disk_fault(:ok)
    expect scenarios.becomes_true(1m, () => ask("pipe main leaking") == "t ok\n")
    wait(2s)
    expect listen("ann").contains("leak main") and since.exit_codes().is_empty()
  })
}

// ## A sitter who knows only what the alerts say

type SampleZone = lawn | roses | beans
type ZoneFault = sound | burst | blocked

type Action =
  | set_pipe(SampleZone, ZoneFault)
  | set_main_leaking(Bool)
  | skip_to_next_night
  | reset_everything
  | lose_power

type Actions = List<Action> where it.size <= 10

// `shut_off` has each valve that's off, with the kind and the number of the alert that said so.
type Sitter { day: Int = 0, seen: Int = 0, shut_off: Map<Text, (Text, Int)> = Map() }

// Watches until no more alerts are sent, and expects each of them once, in order.
fn Sitter.catch_up(edit self) {
  loop {
    expect ask("watch {@seen}", "ann") == "t ok\n"
    pushed = listen("ann")
    if not pushed.starts_with("* alerts\n") { return }
    for alert in parse_alerts(pushed) {
      @seen += 1
      expect alert.number == @seen
      if alert.kind is "burst" | "blocked" | "leak" {
        @shut_off[alert.valves] = (alert.kind, @seen)
      }

      if alert.kind is "passed" | "reset" { @shut_off.swap_remove(alert.valves) }
    }
  }
}

fn Sitter.check_status(self) {
  status = ask("status").lines().map(line => copy line)
  expect status.count(line => line.contains("(alert ")) == @shut_off.size
  for valve, (kind, number) in @shut_off {
    expect status.any(line => {
      line.starts_with("{valve}: ")
        and line.contains(if kind == "leak" { "shut" } else { kind })
        and line.ends_with("(alert {number})")
    })
  }
}

fn Sitter.act(edit self, action: Action) {
  match action {
    :set_pipe(zone, fault) => expect ask("pipe {zone} {fault}") == "t ok\n"
    :set_main_leaking(is_leaking) =>
      expect ask("pipe main {if is_leaking { "leaking" } else { "sound" }}") == "t ok\n"
    :skip_to_next_night => {
      @day += 1
      expect ask("skip {@day} 23:30").starts_with("t ok\n")
    }
    :reset_everything => for valve, (_, number) in @shut_off {
      expect ask("reset {valve} {number}") == "t ok\n"
    }
    :lose_power => restart_after_power_loss()
  }

  @catch_up()
  @check_status()
  if action is :reset_everything { expect @shut_off.is_empty() }
}

test "the alerts that a sitter is sent say just what's off, and how to reset it" (
  actions: Actions,
) {
  with_server(() => {
    var sitter = Sitter {}
    for action in actions + [:skip_to_next_night, :skip_to_next_night, :reset_everything] {
      sitter.act(action)
    }
  })
}
