// The `hold` order.
import server/scenarios
import ./server {
  alerts_after, ask, burst_roses, expect_opens_at, given, restart_after_power_loss, with_server,
  zone_at,
}

with scenarios

test "a hold closes a zone at once, and a late copy doesn't undo its release" {
  with_server(() => {
    given(["skip 1 22:05"])
    expect ask("hold lawn 2 08:00 1") == "t ok\n"
    expect ask("status").contains("asking 10 of 24")
    expect zone_at("1 22:05", "lawn") == "lawn: 39% moist, soaking for 35 min, held"

    expect ask("hold lawn 1 00:00 2") == "t ok\n"
    expect ask("hold lawn 2 08:00 1") == "t error the latest order is 2\n"
    expect ask("orders") == "t ok\nlatest order 2\n"
    expect_opens_at("lawn", "1 22:39", "1 22:40")

    // A time that has come doesn't close it.
    expect ask("hold lawn 1 22:40 3") == "t ok\n"
    expect zone_at("1 22:40", "lawn").ends_with("watering for 20 min")
  })
}

test "a hold lasts through a power loss, and the zone may open as it ends" {
  with_server(() => {
    expect ask("hold lawn 31 00:01 1") == "t error that's more than 30 days ahead\n"
    expect ask("hold lawn 31 00:01 2") == "t error the latest order is 0\n"
    expect ask("hold pond 2 00:00 1") == "t error there's no such zone\n"
    expect ask("hold main 31 00:00 1") == "t ok\n" and ask("hold lawn 1 23:00 2") == "t ok\n"
    restart_after_power_loss()

    expect zone_at("1 22:59", "lawn").ends_with("waiting, held")
    expect zone_at("1 23:00", "lawn").ends_with("watering for 20 min")
    expect not ask("orders").contains("lawn")
  })
}

test "hold main holds every zone, which can still be reported dry, and a leak shuts the main" {
  with_server(() => {
    expect ask("hold main 4 00:00 1") == "t ok\n"
    for day in 1..=3 {
      given(["skip {day} 23:00"])
      expect ask("status").contains("asking 0 of 24") and ask("status").count(", held\n") == 5
    }

    expect alerts_after(0).map(alert => alert.event())
      == ["dry beans", "dry lawn", "dry bank", "dry roses"]
    expect ask("orders") == """
      t ok
      latest order 1
      lawn: held until day 4 00:00
      bank: held until day 4 00:00
      roses: held until day 4 00:00
      beans: held until day 4 00:00
      hedge: held until day 4 00:00

      """

    given(["pipe main leaking", "skip 3 23:01"])
    expect ask("status").contains("main: shut until reset (alert 5)")
  })
}

test "a test that a hold interrupts is redone, and the others are watered meanwhile" {
  with_server(() => {
    burst_roses()
    expect zone_at("1 22:35", "roses").ends_with("being tested")
    expect ask("hold roses 2 02:00 1") == "t ok\n"
    expect zone_at("1 22:47", "roses").ends_with("waiting for a test, held")
    expect zone_at("1 22:47", "beans").contains("watering")

    given(["skip 2 03:00"])
    expect ask("alerts 1") == """
      t ok
      2 day 1 22:47 passed lawn: back in service
      3 day 2 02:02 burst roses: 15.0 L/min alone, not 6, off until reset

      """
    expect ask("water roses 5 2") == "t error it was shut off by alert 3\n"
  })
}

test "a test keeps its verdict if its minute is over, or if the hold isn't on its zone" {
  (time, hold) = each(
    ("1 22:36", "roses 2 02:00"),
    ("1 22:36", "main 2 02:00"),
    ("1 22:35", "lawn 2 02:00"),
    ("1 22:35", "roses 1 22:35"),
  )
  with_server(() => {
    burst_roses()
    given(["skip {time}"])
    expect ask("hold {hold} 1") == "t ok\n"
    given(["skip 1 22:37"])
    expect ask("alerts 1").starts_with("t ok\n2 day 1 22:37 burst roses")
  })
}
