// Blocked zones: their retests, and the sound zones beside them.
import server/scenarios
import ../plan { Plan }
import ../samples { hours_of, lawns, sample_plan }
import ./server { ask, events_until, given, headlines_after, with_garden, with_server, zone_at }

with scenarios

fn with_two_of_six_lawns_blocked(scenario: fn()) {
  zones = lawns(6, area: 30, flow: 6)
  with_garden(Plan { tap_flow: 36, hours: hours_of(30, from: 5 * 60), zones }, () => {
    given(["pipe b blocked", "pipe d blocked", "skip 4 00:00"])
    scenario()
  })
}

// ## Retests

test "a blocked zone is reported once, and goes back to work when it flows again" {
  with_server(() => {
    given(["pipe lawn blocked", "skip 4 12:00"])
    expect ask("status").contains("moist, blocked (alert 2)\nbank")
    given(["pipe lawn sound"])

    // The roses have waited longer, so the test comes after their run.
    given(["skip 4 22:00"])
    expect ask("status").contains("moist, watering for 12 min\nbeans")
    given(["skip 5 00:00"])
    expect ask("alerts 0") == """
      t ok
      1 day 1 22:01 mismatch lawn: 3.0 L/min, not 14
      2 day 1 22:38 blocked lawn: 2.7 L/min alone, not 14, off until it flows
      3 day 3 07:46 dry lawn: under 15% moist, and wilting
      4 day 4 22:13 passed lawn: back in service

      """
  })
}

test "a blocked zone's retest that a hold interrupts is redone the next night" {
  with_server(() => {
    given(["pipe lawn blocked", "skip 4 12:00", "pipe lawn sound", "skip 4 22:12"])
    expect ask("status").contains("asking 14 of 24") and ask("hold lawn 4 22:13 1") == "t ok\n"
    expect zone_at("5 12:00", "lawn").ends_with("blocked (alert 2)")
    given(["skip 6 00:00"])
    expect ask("alerts 3").contains("passed lawn")
  })
}

test "a blocked zone's retest that tap calls off is redone the next night" {
  with_server(() => {
    given(["pipe lawn blocked", "skip 2 22:22", "pipe lawn sound"])
    expect ask("tap 13 1") == "t ok\n" and ask("tap auto 2") == "t ok\n"
    given(["skip 4 00:00"])
    expect headlines_after(2) == ["3 day 3 07:46 dry lawn", "4 day 3 22:24 passed lawn"]
  })
}

test "in half-hour hours, a blocked zone comes back by itself" {
  with_two_of_six_lawns_blocked(() => {
    given(["skip 14 00:00", "pipe b sound"])
    expect events_until("18 00:00").has("passed b")
  })
}

test "a blocked zone comes back by itself where the tap is busy all day" {
  zones = lawns(4, area: 2000, flow: 6)
  with_garden(Plan { tap_flow: 12, hours: hours_of(24 * 60, from: 0), zones }, () => {
    given(["pipe b blocked", "skip 4 00:00", "pipe b sound"])
    expect events_until("5 00:00").has("passed b")
  })
}

// ## The sound zones

test "in half-hour hours, two blocked zones don't make the sound ones wilt" {
  with_two_of_six_lawns_blocked(() => {
    events = events_until("30 00:00") + events_until("60 00:00")
    expect events.filter(event => event is "dry a" | "dry c" | "dry e" | "dry f") == []
  })
}

test "in one-hour hours, only the roses wilt, whether they're blocked or burst" {
  with_garden(Plan { ..sample_plan(), hours: hours_of(60, from: 22 * 60) }, () => {
    given(["pipe roses {each("blocked", "burst")}"])
    expect events_until("30 00:00").filter(event => event.starts_with("dry")) == ["dry roses"]
  })
}
