// What all orders share, and the `keep` and `water` orders. `hold` and `tap` have their own files.
import tasks
import server/scenarios { wait }
import ./server {
  ask, burst_roses, expect_opens_at, given, restart_after_power_loss, with_server, zone_at,
}

with scenarios

const malformed_orders: List<Text> = [
  "water lawn 601 1",
  "water lawn -1 1",
  "water lawn 5",
  "hold lawn 0 08:00 1",
  "hold lawn 2 24:00 1",
  "hold lawn 2 08:00",
  "keep lawn 19 1",
  "keep lawn 96 1",
  "keep lawn 96 7",
  "keep lawn 50% 1",
  "keep lawn 50",
  "keep lawn 50 -1",
  "keep lawn auto 9223372036854775808",
  "tap 0 1",
  "tap 1001 1",
  "tap 16.5 1",
  "tap -1 1",
  "tap 16",
  "tap auto",
  "orders 1",
]

// ## Every order

test "an order needs the next number, and only the latest can be repeated" {
  with_server(() => {
    expect ask("keep lawn 20 {each(0, 2, Int.max_value())}") == "t error the latest order is 0\n"
    expect ask("keep lawn 20 1") == "t ok\n" and ask("keep lawn 95 2") == "t ok\n"
    restart_after_power_loss()

    expect ask("keep lawn 95 2") == "t ok\n"
    for order in ["lawn 20 1", "lawn 95 1", "lawn 20 2", "bank 95 2", "lawn 95 4", "pond 95 4"] {
      expect ask("keep {order}") == "t error the latest order is 2\n"
    }

    expect ask("keep {each("pond", "main")} 50 3") == "t error there's no such zone\n"
    expect ask("orders") == "t ok\nlatest order 2\nlawn: keep 95%\n"
  })
}

test "an order that's malformed or out of range isn't a command" {
  with_server(() => {
    for order in malformed_orders { expect ask(order) == "t error that isn't a command\n" }

    expect ask("orders") == "t ok\nlatest order 0\n"
  })
}

test "of the sitters who send orders with one number at once, just one is obeyed" {
  with_server(() => {
    orders = [
      "water lawn 5 1",
      "hold bank 2 00:00 1",
      "water lawn 5 1",
      "keep roses 90 1",
      "tap 9 1",
    ]
    lines = ["lawn: owed 5", "bank: held", "lawn: owed 5", "roses: keep", "tap 9"]
    replies = simulate(only: [], () => tasks.map_index(5, at => ask(orders[at], "sitter-{at}")))

    in_force = ask("orders")
    expect in_force.starts_with("t ok\nlatest order 1\n") and in_force.lines().size == 3
    for at, reply in replies {
      expect reply
        == if in_force.contains(lines[at]) { "t ok\n" } else { "t error the latest order is 1\n" }
    }
  })
}

test "whatever fails, an order is saved with its number, and is kept if either copy was confirmed" {
  (order, line) =
    each(("hold lawn 2 08:00 1", "lawn: held until day 2 08:00"), ("tap 16 1", "tap 16 L/min"))
  with_server(() => {
    replies = simulate(() => tasks.map_index(2, at => ask(order, "sitter-{at}")))
    wait(1m)
    restart_after_power_loss()

    obeyed = "t ok\nlatest order 1\n{line}\n"
    saved = ask("orders")
    expect saved == obeyed or (saved == "t ok\nlatest order 0\n" and not replies.has("t ok\n"))
    expect ask(order) == "t ok\n" and ask("orders") == obeyed
  })
}

// ## keep

test "keep makes a zone thirsty sooner, and it's then watered until it's full" {
  with_server(() => {
    expect ask("orders") == "t ok\nlatest order 0\n"
    expect ask("keep hedge 90 1") == "t ok\n"
    expect ask("orders") == "t ok\nlatest order 1\nhedge: keep 90%\n"
    expect zone_at("1 00:57", "hedge") == "hedge: 45% moist, watering for 22 min"

    expect ask("keep hedge auto 2") == "t ok\n"
    expect ask("orders") == "t ok\nlatest order 2\n"
    expect_opens_at("hedge", "1 02:15", "1 02:16")
    expect_opens_at("hedge", "1 03:34", "1 03:35")
    expect_opens_at("hedge", "1 04:53", "1 04:54")
  })
}

// ## water

test "water is paid in runs, through a power loss, and isn't ordered again by a repeat" {
  with_server(() => {
    expect ask("water hedge 30 1") == "t ok\n"
    expect zone_at("1 00:57", "hedge").ends_with("watering for 22 min")
    given(["skip 1 01:00"])
    expect ask("orders") == "t ok\nlatest order 1\nhedge: owed 27 min\n"
    restart_after_power_loss()
    expect ask("orders") == "t ok\nlatest order 1\nhedge: owed 27 min\n"

    expect zone_at("1 02:16", "hedge").ends_with("watering for 8 min")
    expect zone_at("1 06:00", "hedge") == "hedge: 52% moist, idle"
    expect ask("alerts 0") == "t ok\n1 day 1 02:24 watered hedge: 30 of 30 min\n"

    expect ask("water hedge 30 1") == "t ok\n" and ask("orders") == "t ok\nlatest order 1\n"
    expect ask("water hedge 20 1") == "t error the latest order is 1\n"
    expect ask("water hedge 20 3") == "t error the latest order is 1\n"
    expect ask("water hedge 601 2") == "t error that isn't a command\n"
    expect ask("water main 5 2") == "t error there's no such zone\n"
    expect ask("water hedge 20 2") == "t ok\n"
    expect zone_at("1 06:00", "hedge") == "hedge: 52% moist, waiting"
  })
}

test "a water order ends when the soil is full" {
  with_server(() => {
    expect ask("water beans 60 1") == "t ok\n"
    given(["skip 1 06:00"])
    expect ask("alerts 0") == "t ok\n1 day 1 00:29 watered beans: 11 of 60 min\n"

    expect ask("water beans 600 2") == "t ok\n"
    given(["skip 1 06:01"])
    expect ask("alerts 1") == "t ok\n2 day 1 06:01 watered beans: 0 of 600 min\n"
  })
}

test "replacing or cancelling a water order raises no alert, and doesn't shorten a run" {
  (minutes, alerts) = each((0, ""), (2, "1 day 1 01:02 watered hedge: 2 of 2 min\n"))
  with_server(() => {
    given(["water hedge 30 1", "skip 1 01:00"])
    expect ask("water hedge {minutes} 2") == "t ok\n"
    expect zone_at("1 01:18", "hedge").ends_with("watering for 1 min")
    expect zone_at("1 02:16", "hedge").ends_with("idle")
    expect ask("alerts 0") == "t ok\n{alerts}" and ask("orders") == "t ok\nlatest order 2\n"
  })
}

test "a water order waits through a fault and a hold, and neither a mismatch nor a test pays it" {
  with_server(() => {
    burst_roses()
    expect ask("water roses 5 1") == "t ok\n"
    given(["skip 1 23:00"])
    expect ask("water roses 5 1") == "t ok\n"
    expect ask("water roses 9 2") == "t error it was shut off by alert 2\n"
    expect ask("water roses 9 3") == "t error the latest order is 1\n"

    given(["pipe roses sound", "reset roses 2", "keep roses 90 2", "hold roses 2 02:00 3"])
    expect ask("orders").ends_with("\nroses: owed 5 min, held until day 2 02:00, keep 90%\n")
    given(["skip 2 02:01"])
    expect ask("alerts 4") == "t ok\n5 day 2 02:01 passed roses: back in service\n"
    expect ask("orders").ends_with("\nroses: owed 5 min, keep 90%\n")
    given(["skip 2 03:00"])
    expect ask("alerts 5") == "t ok\n6 day 2 02:30 watered roses: 5 of 5 min\n"
  })
}

test "a zone that's shut off refuses water, but what it's owed can be cancelled" {
  with_server(() => {
    given([
      "skip 1 12:00",
      "pipe lawn {each("burst", "blocked")}",
      "water lawn 5 1",
      "skip 1 23:00",
    ])
    expect ask("water lawn 1 2") == "t error it was shut off by alert 2\n"
    expect ask("orders") == "t ok\nlatest order 1\nlawn: owed 5 min\n"
    expect ask("water lawn 0 2") == "t ok\n" and ask("orders") == "t ok\nlatest order 2\n"
  })
}
