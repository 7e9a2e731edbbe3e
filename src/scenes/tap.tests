// The `tap` order.
import server/scenarios
import ../plan { Plan }
import ../samples { hours_of, lawns }
import ./server {
  ask, burst_roses, expect_opens_at, given, headlines_after, restart_after_power_loss, with_garden,
  with_server, zone_at,
}

with scenarios

// ## The figure

test "the zones take turns under the tap figure that's ordered" {
  with_server(() => {
    expect ask("tap 16 1") == "t ok\n"
    expect zone_at("1 22:05", "lawn") == "lawn: 39% moist, watering for 15 min"
    expect zone_at("1 22:05", "bank") == "bank: 38% moist, waiting"
    expect ask("status").contains("asking 14 of 16 L/min")
    expect_opens_at("bank", "1 22:19", "1 22:20")
    expect_opens_at("roses", "1 22:20", "1 22:21")
    expect_opens_at("beans", "1 22:25", "1 22:26")
  })
}

test "the tap figure lasts through a restart with the same garden file, and plan shows the file's" {
  with_server(() => {
    expect ask("tap 16 1") == "t ok\n" and ask("keep hedge 30 2") == "t ok\n"
    for _ in 0..2 {
      expect ask("orders") == "t ok\nlatest order 2\ntap 16 L/min\nhedge: keep 30%\n"
      expect ask("plan").starts_with("t ok\ntap 24 L/min, hours 22:00 to 06:00\n")
      expect ask("status").contains("asking 0 of 16 L/min")
      restart_after_power_loss()
    }
  })
}

test "tap auto opens nothing until the next minute, and a late copy doesn't undo it" {
  with_server(() => {
    given(["tap 16 1", "skip 1 22:05"])
    expect ask("tap auto 2") == "t ok\n"
    expect ask("status").contains("asking 14 of 24 L/min")
    expect ask("orders") == "t ok\nlatest order 2\n"
    expect zone_at("1 22:06", "bank") == "bank: 38% moist, watering for 6 min"
    expect ask("tap 16 1") == "t error the latest order is 2\n"
    expect ask("status").contains("asking 24 of 24 L/min")
  })
}

test "a tap figure above the garden file's is refused, and any other replaces the last" {
  with_server(() => {
    expect ask("tap 25 1") == "t error the tap gives at most 24 L/min\n"
    expect ask("tap 25 2") == "t error the latest order is 0\n"
    expect ask("tap 24 1") == "t ok\n" and ask("tap 24 1") == "t ok\n"
    expect ask("tap auto 1") == "t error the latest order is 1\n"
    expect ask("orders") == "t ok\nlatest order 1\ntap 24 L/min\n"

    expect ask("tap 1 2") == "t ok\n" and ask("tap 20 3") == "t ok\n"
    expect ask("tap 1000 4") == "t error the tap gives at most 24 L/min\n"
    expect ask("orders") == "t ok\nlatest order 3\ntap 20 L/min\n"
  })
}

// At 22:05 the lawn is taking 14 L/min, and the bank 10.
test "the open zones that don't fit a new tap figure close at once, and then soak" {
  (flow, asked, lawn, bank) = each(
    (24, 24, "watering for 15 min", "watering for 2 min"),
    (23, 14, "watering for 15 min", "soaking for 29 min"),
    (14, 14, "watering for 15 min", "soaking for 29 min"),
    (13, 10, "soaking for 35 min, needs 14 L/min", "watering for 2 min"),
    (9, 0, "soaking for 35 min, needs 14 L/min", "soaking for 29 min, needs 10 L/min"),
  )
  with_server(() => {
    given(["skip 1 22:05"])
    expect ask("tap {flow} 1") == "t ok\n"
    expect ask("status").contains("asking {asked} of {flow} L/min")
    expect zone_at("1 22:05", "lawn").ends_with(lawn) and zone_at("1 22:05", "bank").ends_with(bank)

    given(["skip 1 23:00"])
    expect ask("alerts 0") == "t ok\n"
  })
}

test "a run that started too late for the hours keeps its zone's place, even if tap ends it" {
  zones = lawns(2, area: 200, flow: 10)
  with_garden(Plan { tap_flow: 10, hours: hours_of(60, from: 5 * 60), zones }, () => {
    given(["hold main 2 05:10 1", "skip 2 05:45", "tap 9 2", "skip 2 12:00", "tap auto 3"])
    expect zone_at("3 05:00", "a") == "a: 23% moist, waiting"
    expect zone_at("3 05:00", "b") == "b: 18% moist, watering for 30 min"
  })
}

// ## Zones that need more

test "a zone that needs more than the tap figure waits for it to rise, and others are watered" {
  with_server(() => {
    expect ask("tap 13 1") == "t ok\n" and ask("water lawn 5 2") == "t ok\n"
    expect zone_at("3 22:00", "lawn").ends_with("waiting, needs 14 L/min")
    expect ask("alerts 0") == "t ok\n1 day 3 07:46 dry lawn: under 15% moist, and wilting\n"
    expect ask("orders") == "t ok\nlatest order 2\ntap 13 L/min\nlawn: owed 5 min\n"

    given(["skip 4 21:00"])
    expect ask("tap 14 3") == "t ok\n"
    expect_opens_at("lawn", "4 21:59", "4 22:00")
  })
}

test "status says what a zone needs, for just as long as that's more than the tap figure" {
  with_server(() => {
    given(["tap 8 1", "hold lawn 2 00:00 2"])
    expect zone_at("1 22:05", "lawn") == "lawn: 36% moist, waiting, needs 14 L/min, held"
    expect zone_at("1 22:05", "bank") == "bank: 38% moist, waiting, needs 10 L/min"
    expect zone_at("1 22:05", "beans") == "beans: 36% moist, waiting"
    expect ask("tap auto 3") == "t ok\n" and not ask("status").contains("needs")

    expect ask("tap 3 4") == "t ok\n" and ask("status").count("needs") == 5
    expect zone_at("1 22:05", "hedge") == "hedge: 41% moist, idle, needs 4 L/min"
    expect ask("alerts 0") == "t ok\n"
  })
}

test "status says what a suspect or a burst zone needs, and a verdict waits for the tap" {
  with_server(() => {
    given(["pipe lawn burst", "skip 1 22:05", "tap 13 1"])
    expect zone_at("2 12:00", "lawn") == "lawn: 28% moist, waiting for a test, needs 14 L/min"
    expect ask("tap 14 2") == "t ok\n"
    expect zone_at("2 12:00", "lawn") == "lawn: 28% moist, waiting for a test"

    given(["skip 3 00:00"])
    expect ask("alerts 1").starts_with("t ok\n2 day 2 22:02 burst lawn")
    expect ask("tap 13 3") == "t ok\n"
    expect zone_at("3 00:00", "lawn").ends_with("burst, off until reset (alert 2), needs 14 L/min")
  })
}

// ## Faults and tests

test "a burst is traced under a lower tap figure, and the others are watered" {
  with_server(() => {
    given(["tap 16 1", "pipe roses burst", "skip 1 23:30"])
    expect headlines_after(0) == [
      "1 day 1 22:22 mismatch bank roses",
      "2 day 1 22:48 burst roses",
      "3 day 1 22:52 passed bank",
    ]
    expect ask("status").contains("asking 0 of 16 L/min")
    expect zone_at("1 23:30", "beans") == "beans: 99% moist, idle"
  })
}

test "under a lower tap figure, a burst still gushes as the garden file's tap lets it" {
  with_server(() => {
    given(["tap 14 1", "pipe lawn burst", "skip 1 22:00"])
    expect ask("status").contains("asking 14 of 14 L/min, meter 35.")
  })
}

test "a test that no longer fits the tap is called off, and is redone when the figure goes up" {
  with_server(() => {
    burst_roses()
    expect zone_at("1 22:35", "roses").ends_with("being tested")
    expect ask("tap 5 1") == "t ok\n" and ask("keep hedge 90 2") == "t ok\n"
    expect ask("status").contains("asking 0 of 5 L/min")
    expect zone_at("1 23:59", "hedge").contains("watering")
    expect zone_at("2 02:00", "roses").ends_with("waiting for a test, needs 6 L/min")
    expect ask("alerts 1") == "t ok\n"

    expect ask("tap 6 3") == "t ok\n"
    given(["skip 2 03:00"])
    expect ask("alerts 1").contains("burst roses")
    expect zone_at("2 03:00", "lawn").ends_with("waiting for a test, needs 14 L/min")
  })
}

test "a test keeps its verdict if it fits a new tap figure, or its minute is over" {
  (time, flow) = each(("1 22:35", 6), ("1 22:36", 5))
  with_server(() => {
    burst_roses()
    given(["skip {time}"])
    expect ask("tap {flow} 1") == "t ok\n"
    given(["skip 1 22:37"])
    expect ask("alerts 1").starts_with("t ok\n2 day 1 22:37 burst roses")
  })
}
