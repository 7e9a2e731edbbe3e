// These tests run the real main on a simulated network, disk and clock.
import tasks
import server/scenarios { checkpoint, send_sigterm, start, wait, write_file }
import ./plan { Plan }
import ./samples { garden_file, hours_of, lawns }
import ./scenes/server {
  alerts_after, ask, burst_roses, expect_opens_at, given, headlines_after, restart_after_power_loss,
  with_garden, with_server, zone_at,
}

with scenarios

test "the server stops when it's told to, and won't start on a bad garden file" {
  with_server(() => {
    since = checkpoint()
    send_sigterm()
    write_file("garden.json", garden_file.replace("bank", "lawn"))
    start([])
    expect since.exit_codes() == [0, 2]
    expect since.was_logged("two zones are called lawn")
  })
}

test "the server carries on where it was after a power loss, but not with another garden" {
  with_server(() => {
    given(["skip 1 22:10"])
    before = ask("status")
    restart_after_power_loss()
    expect ask("status") == before

    since = checkpoint()
    send_sigterm()
    write_file("garden.json", garden_file.replace("bank", "verge"))
    start([])
    expect since.exit_codes() == [0, 2] and since.was_logged("another garden is saved")
  })
}

test "the server won't start on its data while the garden file's hours are changed" {
  with_server(() => {
    since = checkpoint()
    send_sigterm()
    write_file("garden.json", garden_file.replace("06:00", "05:00"))
    start([])
    expect since.exit_codes() == [0, 2] and since.was_logged("another garden is saved there")

    write_file("garden.json", garden_file)
    start([])
    expect ask("orders") == "t ok\nlatest order 0\n" and since.exit_codes() == [0, 2]
  })
}

test "a saved garden keeps its weather, whatever seed it's restarted with" {
  var unbroken = ""
  with_server(() => {
    given(["skip 1 22:10", "skip 5 12:00"])
    unbroken = ask("status")
  })

  with_server(() => {
    given(["skip 1 22:10"])
    start(["--listen", "127.0.0.1:8090", "--garden", "garden.json", "--speed", "0", "--seed", "12"])
    given(["skip 5 12:00"])
    expect ask("status") == unbroken and unbroken.starts_with("t ok\nday 5 12:00, showers\n")
  })
}

test "a second server won't start on data that's in use, and the first carries on" {
  with_server(() => {
    second = scenarios.run_command("--listen 127.0.0.1:8091 --garden garden.json --speed 0")
    expect second.exit_code == 3
    expect ask("orders") == "t ok\nlatest order 0\n"
  })
}

// ## Orders

test "keep makes a zone thirsty sooner, and it's then watered until it's full" {
  with_server(() => {
    expect ask("orders") == "t ok\nlatest order 0\n"
    expect ask("keep hedge 90 1") == "t ok\n"
    expect ask("orders") == "t ok\nlatest order 1\nhedge: keep 90%\n"
    expect zone_at("1 00:57", "hedge") == "hedge: 45% moist, watering for 22 min"

    expect ask("keep hedge auto 2") == "t ok\n"
    expect ask("orders") == "t ok\nlatest order 2\n"
    expect_opens_at("hedge", "1 02:15", "1 02:16")
    expect_opens_at("hedge", "1 03:34", "1 03:35")
    expect_opens_at("hedge", "1 04:53", "1 04:54")
  })
}

test "a hold closes a zone at once, and a late copy doesn't undo its release" {
  with_server(() => {
    given(["skip 1 22:05"])
    expect ask("hold lawn 2 08:00 1") == "t ok\n"
    expect ask("status").contains("asking 10 of 24")
    expect zone_at("1 22:05", "lawn") == "lawn: 39% moist, soaking for 35 min, held"

    expect ask("hold lawn 1 00:00 2") == "t ok\n"
    expect ask("hold lawn 2 08:00 1") == "t error the latest order is 2\n"
    expect ask("orders") == "t ok\nlatest order 2\n"
    expect_opens_at("lawn", "1 22:39", "1 22:40")

    // A time that has come doesn't close it.
    expect ask("hold lawn 1 22:40 3") == "t ok\n"
    expect zone_at("1 22:40", "lawn").ends_with("watering for 20 min")
  })
}

test "a hold lasts through a power loss, and the zone may open as it ends" {
  with_server(() => {
    expect ask("hold lawn 31 00:01 1") == "t error that's more than 30 days ahead\n"
    expect ask("hold lawn 31 00:01 2") == "t error the latest order is 0\n"
    expect ask("hold pond 2 00:00 1") == "t error there's no such zone\n"
    expect ask("hold main 31 00:00 1") == "t ok\n" and ask("hold lawn 1 23:00 2") == "t ok\n"
    restart_after_power_loss()

    expect zone_at("1 22:59", "lawn").ends_with("waiting, held")
    expect zone_at("1 23:00", "lawn").ends_with("watering for 20 min")
    expect not ask("orders").contains("lawn")
  })
}

test "a test that a hold interrupts is redone, and the others are watered meanwhile" {
  with_server(() => {
    burst_roses()
    expect zone_at("1 22:35", "roses").ends_with("being tested")
    expect ask("hold roses 2 02:00 1") == "t ok\n"
    expect zone_at("1 22:47", "roses").ends_with("waiting for a test, held")
    expect zone_at("1 22:47", "beans").contains("watering")

    given(["skip 2 03:00"])
    expect ask("alerts 1") == """
      t ok
      2 day 1 22:47 passed lawn: back in service
      3 day 2 02:02 burst roses: 15.0 L/min alone, not 6, off until reset

      """
    expect ask("water roses 5 2") == "t error it was shut off by alert 3\n"
  })
}

test "a test keeps its verdict if its minute is over, or if the hold isn't on its zone" {
  (time, hold) = each(
    ("1 22:36", "roses 2 02:00"),
    ("1 22:36", "main 2 02:00"),
    ("1 22:35", "lawn 2 02:00"),
    ("1 22:35", "roses 1 22:35"),
  )
  with_server(() => {
    burst_roses()
    given(["skip {time}"])
    expect ask("hold {hold} 1") == "t ok\n"
    given(["skip 1 22:37"])
    expect ask("alerts 1").starts_with("t ok\n2 day 1 22:37 burst roses")
  })
}

test "hold main holds every zone, which can still be reported dry, and a leak shuts the main" {
  with_server(() => {
    expect ask("hold main 4 00:00 1") == "t ok\n"
    for day in 1..=3 {
      given(["skip {day} 23:00"])
      expect ask("status").contains("asking 0 of 24") and ask("status").count(", held\n") == 5
    }

    expect alerts_after(0).map(alert => alert.event())
      == ["dry beans", "dry lawn", "dry bank", "dry roses"]
    expect ask("orders") == """
      t ok
      latest order 1
      lawn: held until day 4 00:00
      bank: held until day 4 00:00
      roses: held until day 4 00:00
      beans: held until day 4 00:00
      hedge: held until day 4 00:00

      """

    given(["pipe main leaking", "skip 3 23:01"])
    expect ask("status").contains("main: shut until reset (alert 5)")
  })
}

test "water is paid in runs, through a power loss, and isn't ordered again by a repeat" {
  with_server(() => {
    expect ask("water hedge 30 1") == "t ok\n"
    expect zone_at("1 00:57", "hedge").ends_with("watering for 22 min")
    given(["skip 1 01:00"])
    expect ask("orders") == "t ok\nlatest order 1\nhedge: owed 27 min\n"
    restart_after_power_loss()
    expect ask("orders") == "t ok\nlatest order 1\nhedge: owed 27 min\n"

    expect zone_at("1 02:16", "hedge").ends_with("watering for 8 min")
    expect zone_at("1 06:00", "hedge") == "hedge: 52% moist, idle"
    expect ask("alerts 0") == "t ok\n1 day 1 02:24 watered hedge: 30 of 30 min\n"

    expect ask("water hedge 30 1") == "t ok\n" and ask("orders") == "t ok\nlatest order 1\n"
    expect ask("water hedge 20 1") == "t error the latest order is 1\n"
    expect ask("water hedge 20 3") == "t error the latest order is 1\n"
    expect ask("water hedge 601 2") == "t error that isn't a command\n"
    expect ask("water main 5 2") == "t error there's no such zone\n"
    expect ask("water hedge 20 2") == "t ok\n"
    expect zone_at("1 06:00", "hedge") == "hedge: 52% moist, waiting"
  })
}

test "a water order ends when the soil is full" {
  with_server(() => {
    expect ask("water beans 60 1") == "t ok\n"
    given(["skip 1 06:00"])
    expect ask("alerts 0") == "t ok\n1 day 1 00:29 watered beans: 11 of 60 min\n"

    expect ask("water beans 600 2") == "t ok\n"
    given(["skip 1 06:01"])
    expect ask("alerts 1") == "t ok\n2 day 1 06:01 watered beans: 0 of 600 min\n"
  })
}

test "replacing or cancelling a water order raises no alert, and doesn't shorten a run" {
  (minutes, alerts) = each((0, ""), (2, "1 day 1 01:02 watered hedge: 2 of 2 min\n"))
  with_server(() => {
    given(["water hedge 30 1", "skip 1 01:00"])
    expect ask("water hedge {minutes} 2") == "t ok\n"
    expect zone_at("1 01:18", "hedge").ends_with("watering for 1 min")
    expect zone_at("1 02:16", "hedge").ends_with("idle")
    expect ask("alerts 0") == "t ok\n{alerts}" and ask("orders") == "t ok\nlatest order 2\n"
  })
}

test "a water order waits through a fault and a hold, and neither a mismatch nor a test pays it" {
  with_server(() => {
    burst_roses()
    expect ask("water roses 5 1") == "t ok\n"
    given(["skip 1 23:00"])
    expect ask("water roses 5 1") == "t ok\n"
    expect ask("water roses 9 2") == "t error it was shut off by alert 2\n"
    expect ask("water roses 9 3") == "t error the latest order is 1\n"

    given(["pipe roses sound", "reset roses 2", "keep roses 90 2", "hold roses 2 02:00 3"])
    expect ask("orders").ends_with("\nroses: owed 5 min, held until day 2 02:00, keep 90%\n")
    given(["skip 2 02:01"])
    expect ask("alerts 4") == "t ok\n5 day 2 02:01 passed roses: back in service\n"
    expect ask("orders").ends_with("\nroses: owed 5 min, keep 90%\n")
    given(["skip 2 03:00"])
    expect ask("alerts 5") == "t ok\n6 day 2 02:30 watered roses: 5 of 5 min\n"
  })
}

test "a zone that's shut off refuses water, but what it's owed can be cancelled" {
  with_server(() => {
    given([
      "skip 1 12:00",
      "pipe lawn {each("burst", "blocked")}",
      "water lawn 5 1",
      "skip 1 23:00",
    ])
    expect ask("water lawn 1 2") == "t error it was shut off by alert 2\n"
    expect ask("orders") == "t ok\nlatest order 1\nlawn: owed 5 min\n"
    expect ask("water lawn 0 2") == "t ok\n" and ask("orders") == "t ok\nlatest order 2\n"
  })
}

test "an order needs the next number, and only the latest can be repeated" {
  with_server(() => {
    expect ask("keep lawn 20 {each(0, 2, Int.max_value())}") == "t error the latest order is 0\n"
    expect ask("keep lawn 20 1") == "t ok\n" and ask("keep lawn 95 2") == "t ok\n"
    restart_after_power_loss()

    expect ask("keep lawn 95 2") == "t ok\n"
    for order in ["lawn 20 1", "lawn 95 1", "lawn 20 2", "bank 95 2", "lawn 95 4", "pond 95 4"] {
      expect ask("keep {order}") == "t error the latest order is 2\n"
    }

    expect ask("keep {each("pond", "main")} 50 3") == "t error there's no such zone\n"
    expect ask("orders") == "t ok\nlatest order 2\nlawn: keep 95%\n"
  })
}

const malformed_orders: List<Text> = [
  "water lawn 601 1",
  "water lawn -1 1",
  "water lawn 5",
  "hold lawn 0 08:00 1",
  "hold lawn 2 24:00 1",
  "hold lawn 2 08:00",
  "keep lawn 19 1",
  "keep lawn 96 1",
  "keep lawn 96 7",
  "keep lawn 50% 1",
  "keep lawn 50",
  "keep lawn 50 -1",
  "keep lawn auto 9223372036854775808",
  "tap 0 1",
  "tap 1001 1",
  "tap 16.5 1",
  "tap -1 1",
  "tap 16",
  "tap auto",
  "orders 1",
]

test "an order that's malformed or out of range isn't a command" {
  with_server(() => {
    for order in malformed_orders { expect ask(order) == "t error that isn't a command\n" }

    expect ask("orders") == "t ok\nlatest order 0\n"
  })
}

test "of the sitters who send orders with one number at once, just one is obeyed" {
  with_server(() => {
    orders = [
      "water lawn 5 1",
      "hold bank 2 00:00 1",
      "water lawn 5 1",
      "keep roses 90 1",
      "tap 9 1",
    ]
    lines = ["lawn: owed 5", "bank: held", "lawn: owed 5", "roses: keep", "tap 9"]
    replies = simulate(only: [], () => tasks.map_index(5, at => ask(orders[at], "sitter-{at}")))

    in_force = ask("orders")
    expect in_force.starts_with("t ok\nlatest order 1\n") and in_force.lines().size == 3
    for at, reply in replies {
      expect reply
        == if in_force.contains(lines[at]) { "t ok\n" } else { "t error the latest order is 1\n" }
    }
  })
}

test "whatever fails, an order is saved with its number, and is kept if either copy was confirmed" {
  (order, line) =
    each(("hold lawn 2 08:00 1", "lawn: held until day 2 08:00"), ("tap 16 1", "tap 16 L/min"))
  with_server(() => {
    replies = simulate(() => tasks.map_index(2, at => ask(order, "sitter-{at}")))
    wait(1m)
    restart_after_power_loss()

    obeyed = "t ok\nlatest order 1\n{line}\n"
    saved = ask("orders")
    expect saved == obeyed or (saved == "t ok\nlatest order 0\n" and not replies.has("t ok\n"))
    expect ask(order) == "t ok\n" and ask("orders") == obeyed
  })
}

// ## Turning the tap down

test "the zones take turns under the tap figure that's ordered" {
  with_server(() => {
    expect ask("tap 16 1") == "t ok\n"
    expect zone_at("1 22:05", "lawn") == "lawn: 39% moist, watering for 15 min"
    expect zone_at("1 22:05", "bank") == "bank: 38% moist, waiting"
    expect ask("status").contains("asking 14 of 16 L/min")
    expect_opens_at("bank", "1 22:19", "1 22:20")
    expect_opens_at("roses", "1 22:20", "1 22:21")
    expect_opens_at("beans", "1 22:25", "1 22:26")
  })
}

test "the tap figure lasts through a restart with the same garden file, and plan shows the file's" {
  with_server(() => {
    expect ask("tap 16 1") == "t ok\n" and ask("keep hedge 30 2") == "t ok\n"
    for _ in 0..2 {
      expect ask("orders") == "t ok\nlatest order 2\ntap 16 L/min\nhedge: keep 30%\n"
      expect ask("plan").starts_with("t ok\ntap 24 L/min, hours 22:00 to 06:00\n")
      expect ask("status").contains("asking 0 of 16 L/min")
      restart_after_power_loss()
    }
  })
}

test "tap auto opens nothing until the next minute, and a late copy doesn't undo it" {
  with_server(() => {
    given(["tap 16 1", "skip 1 22:05"])
    expect ask("tap auto 2") == "t ok\n"
    expect ask("status").contains("asking 14 of 24 L/min")
    expect ask("orders") == "t ok\nlatest order 2\n"
    expect zone_at("1 22:06", "bank") == "bank: 38% moist, watering for 6 min"
    expect ask("tap 16 1") == "t error the latest order is 2\n"
    expect ask("status").contains("asking 24 of 24 L/min")
  })
}

test "a tap figure above the garden file's is refused, and any other replaces the last" {
  with_server(() => {
    expect ask("tap 25 1") == "t error the tap gives at most 24 L/min\n"
    expect ask("tap 25 2") == "t error the latest order is 0\n"
    expect ask("tap 24 1") == "t ok\n" and ask("tap 24 1") == "t ok\n"
    expect ask("tap auto 1") == "t error the latest order is 1\n"
    expect ask("orders") == "t ok\nlatest order 1\ntap 24 L/min\n"

    expect ask("tap 1 2") == "t ok\n" and ask("tap 20 3") == "t ok\n"
    expect ask("tap 1000 4") == "t error the tap gives at most 24 L/min\n"
    expect ask("orders") == "t ok\nlatest order 3\ntap 20 L/min\n"
  })
}

test "a burst is traced under a lower tap figure, and the others are watered" {
  with_server(() => {
    given(["tap 16 1", "pipe roses burst", "skip 1 23:30"])
    expect headlines_after(0) == [
      "1 day 1 22:22 mismatch bank roses",
      "2 day 1 22:48 burst roses",
      "3 day 1 22:52 passed bank",
    ]
    expect ask("status").contains("asking 0 of 16 L/min")
    expect zone_at("1 23:30", "beans") == "beans: 99% moist, idle"
  })
}

test "under a lower tap figure, a burst still gushes as the garden file's tap lets it" {
  with_server(() => {
    given(["tap 14 1", "pipe lawn burst", "skip 1 22:00"])
    expect ask("status").contains("asking 14 of 14 L/min, meter 35.")
  })
}

// At 22:05 the lawn is taking 14 L/min, and the bank 10.
test "the open zones that don't fit a new tap figure close at once, and then soak" {
  (flow, asked, lawn, bank) = each(
    (24, 24, "watering for 15 min", "watering for 2 min"),
    (23, 14, "watering for 15 min", "soaking for 29 min"),
    (14, 14, "watering for 15 min", "soaking for 29 min"),
    (13, 10, "soaking for 35 min, needs 14 L/min", "watering for 2 min"),
    (9, 0, "soaking for 35 min, needs 14 L/min", "soaking for 29 min, needs 10 L/min"),
  )
  with_server(() => {
    given(["skip 1 22:05"])
    expect ask("tap {flow} 1") == "t ok\n"
    expect ask("status").contains("asking {asked} of {flow} L/min")
    expect zone_at("1 22:05", "lawn").ends_with(lawn) and zone_at("1 22:05", "bank").ends_with(bank)

    given(["skip 1 23:00"])
    expect ask("alerts 0") == "t ok\n"
  })
}

test "a zone that needs more than the tap figure waits for it to rise, and others are watered" {
  with_server(() => {
    expect ask("tap 13 1") == "t ok\n" and ask("water lawn 5 2") == "t ok\n"
    expect zone_at("3 22:00", "lawn").ends_with("waiting, needs 14 L/min")
    expect ask("alerts 0") == "t ok\n1 day 3 07:46 dry lawn: under 15% moist, and wilting\n"
    expect ask("orders") == "t ok\nlatest order 2\ntap 13 L/min\nlawn: owed 5 min\n"

    given(["skip 4 21:00"])
    expect ask("tap 14 3") == "t ok\n"
    expect_opens_at("lawn", "4 21:59", "4 22:00")
  })
}

test "a test that no longer fits the tap is called off, and is redone when the figure goes up" {
  with_server(() => {
    burst_roses()
    expect zone_at("1 22:35", "roses").ends_with("being tested")
    expect ask("tap 5 1") == "t ok\n" and ask("keep hedge 90 2") == "t ok\n"
    expect ask("status").contains("asking 0 of 5 L/min")
    expect zone_at("1 23:59", "hedge").contains("watering")
    expect zone_at("2 02:00", "roses").ends_with("waiting for a test, needs 6 L/min")
    expect ask("alerts 1") == "t ok\n"

    expect ask("tap 6 3") == "t ok\n"
    given(["skip 2 03:00"])
    expect ask("alerts 1").contains("burst roses")
    expect zone_at("2 03:00", "lawn").ends_with("waiting for a test, needs 14 L/min")
  })
}

test "a test keeps its verdict if it fits a new tap figure, or its minute is over" {
  (time, flow) = each(("1 22:35", 6), ("1 22:36", 5))
  with_server(() => {
    burst_roses()
    given(["skip {time}"])
    expect ask("tap {flow} 1") == "t ok\n"
    given(["skip 1 22:37"])
    expect ask("alerts 1").starts_with("t ok\n2 day 1 22:37 burst roses")
  })
}

test "status says what a zone needs, for just as long as that's more than the tap figure" {
  with_server(() => {
    given(["tap 8 1", "hold lawn 2 00:00 2"])
    expect zone_at("1 22:05", "lawn") == "lawn: 36% moist, waiting, needs 14 L/min, held"
    expect zone_at("1 22:05", "bank") == "bank: 38% moist, waiting, needs 10 L/min"
    expect zone_at("1 22:05", "beans") == "beans: 36% moist, waiting"
    expect ask("tap auto 3") == "t ok\n" and not ask("status").contains("needs")

    expect ask("tap 3 4") == "t ok\n" and ask("status").count("needs") == 5
    expect zone_at("1 22:05", "hedge") == "hedge: 41% moist, idle, needs 4 L/min"
    expect ask("alerts 0") == "t ok\n"
  })
}

test "status says what a suspect or a burst zone needs, and a verdict waits for the tap" {
  with_server(() => {
    given(["pipe lawn burst", "skip 1 22:05", "tap 13 1"])
    expect zone_at("2 12:00", "lawn") == "lawn: 28% moist, waiting for a test, needs 14 L/min"
    expect ask("tap 14 2") == "t ok\n"
    expect zone_at("2 12:00", "lawn") == "lawn: 28% moist, waiting for a test"

    given(["skip 3 00:00"])
    expect ask("alerts 1").starts_with("t ok\n2 day 2 22:02 burst lawn")
    expect ask("tap 13 3") == "t ok\n"
    expect zone_at("3 00:00", "lawn").ends_with("burst, off until reset (alert 2), needs 14 L/min")
  })
}

test "a run that started too late for the hours keeps its zone's place, even if tap ends it" {
  zones = lawns(2, area: 200, flow: 10)
  with_garden(Plan { tap_flow: 10, hours: hours_of(60, from: 5 * 60), zones }, () => {
    given(["hold main 2 05:10 1", "skip 2 05:45", "tap 9 2", "skip 2 12:00", "tap auto 3"])
    expect zone_at("3 05:00", "a") == "a: 23% moist, waiting"
    expect zone_at("3 05:00", "b") == "b: 18% moist, watering for 30 min"
  })
}
