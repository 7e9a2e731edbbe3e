// Resets that are repeated, or that come during a test or a hold. faults.tests has the plain ones.
import tasks
import server/scenarios
import ./server { ask, burst_roses, given, headlines_after, with_server, zone_at }

with scenarios

// Blocks the lawn, which is alert 2, and stops just as its first retest has failed with this pipe.
fn fail_retest(pipe: Str) {
  given(["pipe lawn blocked", "skip 2 22:22", "pipe lawn {pipe}", "skip 2 22:23"])
}

test "a retest that's under way when its zone is reset still counts" {
  with_server(() => {
    given(["pipe lawn blocked", "skip 2 22:22", "pipe lawn sound", "reset lawn 2"])
    expect zone_at("2 22:22", "lawn") == "lawn: 17% moist, being tested"
    given(["skip 2 23:00"])
    expect ask("alerts 2")
      == "t ok\n3 day 2 22:22 reset lawn\n4 day 2 22:23 passed lawn: back in service\n"
  })
}

test "a zone that's mended and reset just after a failed retest soaks, and passes a new test" {
  with_server(() => {
    fail_retest(each("blocked", "burst"))
    given(["pipe lawn sound", "reset lawn 2", "skip 4 00:00"])
    expect ask("alerts 2")
      == "t ok\n3 day 2 22:23 reset lawn\n4 day 2 22:59 passed lawn: back in service\n"
  })
}

test "an unmended zone that's reset after a failed retest is shut off again, despite a repeat" {
  with_server(() => {
    fail_retest("blocked")
    given(["reset lawn 2", "skip 2 22:59", "reset lawn 2", "skip 4 00:00"])
    expect ask("alerts 3").starts_with("t ok\n4 day 2 23:00 blocked lawn")
  })
}

test "a leak still shuts the main in the minute after a reset drops a failed retest" {
  with_server(() => {
    fail_retest("blocked")
    given(["pipe lawn sound", "reset lawn 2", "pipe main leaking"])
    expect zone_at("4 00:00", "lawn").ends_with("waiting for a test")
    expect ask("alerts 3").starts_with("t ok\n4 day 2 22:24 leak main")
  })
}

test "a reset of a zone that's only a suspect does nothing, even just after its failed test" {
  with_server(() => {
    burst_roses()
    given(["skip 1 22:36", "pipe roses sound"])
    expect ask("reset roses 1") == "t ok\n"
    given(["skip 1 23:00"])
    expect headlines_after(0) == [
      "1 day 1 22:11 mismatch lawn roses",
      "2 day 1 22:37 burst roses",
      "3 day 1 22:47 passed lawn",
    ]
  })
}

test "a held zone can be reset, and is tested when its hold ends" {
  with_server(() => {
    burst_roses()
    given(["skip 1 23:00"])
    expect ask("hold roses 2 22:00 1") == "t ok\n" and ask("pipe roses sound") == "t ok\n"
    expect zone_at("1 23:00", "roses").ends_with("burst, off until reset (alert 2), held")
    expect ask("reset roses 2") == "t ok\n"
    expect zone_at("2 21:59", "roses").ends_with("waiting for a test, held")
    expect zone_at("2 22:00", "roses").ends_with("being tested")
  })
}

test "sitters who reset and skip at once reset a fault only once, and never a later one" {
  with_server(() => {
    given(["pipe main leaking", "skip 1 00:05"])
    requests = ["reset main 1", "skip 1 00:10", "reset main 1", "skip 1 00:15", "reset main 1"]
    _ = simulate(only: [], () => tasks.map_index(5, at => ask(requests[at], "sitter-{at}")))

    expect ask("skip 1 00:20") == "t ok\nday 1 00:20\n"
    alerts = ask("alerts 0")
    expect alerts.count("reset main") == 1 and alerts.count("leak main") == 2
    expect ask("status").contains("main: shut until reset (alert 3)")
  })
}
