// Tracing a burst or a leak. Blocked zones and resets have files of their own.
import server/scenarios { wait }
import ./server { ask, burst_roses, given, listen, restart_after_power_loss, with_server }

with scenarios

test "a burst is traced to its zone, which stays off through a power loss until it's reset" {
  with_server(() => {
    burst_roses()
    given(["skip 2 00:00"])
    expect ask("alerts 0") == """
      t ok
      1 day 1 22:11 mismatch lawn roses: 28.9 L/min, not 20
      2 day 1 22:37 burst roses: 14.9 L/min alone, not 6, off until reset
      3 day 1 22:47 passed lawn: back in service

      """

    restart_after_power_loss()
    given(["pipe roses sound", "skip 4 00:00"])
    expect ask("status").contains("moist, burst, off until reset (alert 2)\nbeans")
    expect ask("reset roses 1") == "t error it was shut off by alert 2\n"
    expect ask("reset pond 2") == "t error there's no such zone\n"

    expect ask("reset roses 2") == "t ok\n"
    given(["skip 4 01:00"])
    expect ask("alerts 3")
      == "t ok\n4 day 4 00:00 reset roses\n5 day 4 00:02 passed roses: back in service\n"
  })
}

test "a leak that begins during a run is put down to the main, and not to a zone" {
  with_server(() => {
    given(["skip 1 22:10", "pipe main leaking", "skip 2 00:00"])
    expect ask("alerts 0") == """
      t ok
      1 day 1 22:11 mismatch lawn roses: 22.9 L/min, not 20
      2 day 1 22:12 leak main: 3.1 L/min with every zone closed, shut until reset

      """
  })
}

test "a leak or a stuck valve shuts the main, and a late copy of a reset doesn't open it" {
  with_server(() => {
    expect ask("alerts 0") == "t ok\n"
    given(["pipe hedge stuck", "skip 1 23:00"])
    expect ask("status").contains("meter 0.0 L/min\nmain: shut until reset (alert 1)\n")

    expect ask("reset main 1") == "t ok\n" and ask("reset main 1") == "t ok\n"
    given(["skip 1 23:05"])
    expect ask("reset main 1") == "t error it was shut off by alert 3\n"
    expect ask("alerts 0") == """
      t ok
      1 day 1 00:01 leak main: 4.1 L/min with every zone closed, shut until reset
      2 day 1 23:00 reset main
      3 day 1 23:01 leak main: 4.1 L/min with every zone closed, shut until reset

      """

    given(["pipe hedge sound"])
    expect ask("reset main 3") == "t ok\n"
    given(["skip 1 23:10"])
    expect ask("status").contains("main: open\nlawn: 38% moist, watering")
  })
}

test "whatever fails, a burst that was reported stays off, and a confirmed skip is kept" {
  with_server(() => {
    burst_roses()
    given(["watch 0"], client: "ann")

    // The reply may come late, so it goes to a client that asks nothing else.
    (skipped, pushed) = simulate(() => (ask("skip 1 23:00", "bo"), listen("ann")))

    // A later save mustn't build on one that failed.
    wait(1m)
    expect ask("pipe roses sound") == "t ok\n"
    restart_after_power_loss()

    status = ask("status")
    if skipped.starts_with("t ok") or pushed.contains("burst roses") {
      expect status.contains("day 1 23:00") and status.contains("burst, off until reset (alert 2)")
    } else {
      expect status.contains("day 1 22:10") or status.contains("burst, off until reset (alert 2)")
    }
  })
}
