// Looking at the garden, moving its clock and breaking its pipes.
import server/scenarios { set_disk_fault, wait }
import ./server { ask, given, send, token, with_server, with_server_at }

with scenarios

test "plan describes the garden" {
  with_server(() => {
    expect ask("plan") == """
      t ok
      tap 24 L/min, hours 22:00 to 06:00
      lawn: 30 m2 of grass on flat loam, 14 L/min, run 20 min, soak 35 min
      bank: 25 m2 of grass on steep clay, 10 L/min, run 6 min, soak 29 min
      roses: 12 m2 of flowers on gentle loam, 6 L/min, run 12 min, soak 24 min
      beans: 12 m2 of vegetables on flat sand, 8 L/min, run 17 min, soak 18 min
      hedge: 16 m2 of shrubs on gentle clay, 4 L/min, run 22 min, soak 57 min

      """
  })
}

test "status shows the weather, the tap and each zone" {
  with_server(() => {
    expect ask("skip 1 22:10") == "t ok\nday 1 22:10\n"
    expect ask("status") == """
      t ok
      day 1 22:10, sunny
      asking 20 of 24 L/min, meter 19.9 L/min
      main: open
      lawn: 42% moist, watering for 10 min
      bank: 40% moist, soaking for 26 min
      roses: 45% moist, watering for 9 min
      beans: 36% moist, waiting
      hedge: 41% moist, idle

      """
  })
}

test "a skip that's repeated or late changes nothing, and one that's too far is refused" {
  with_server(() => {
    expect ask("skip 32 00:00") == "t error that's more than 30 days ahead\n"
    expect ask("skip 31 00:00") == "t ok\nday 31 00:00\n"
    expect ask("skip 31 00:00") == "t ok\nday 31 00:00\n"
    expect ask("skip 2 00:00") == "t ok\nday 31 00:00\n"
  })
}

test "the clock runs at its speed, and stands still while nothing can be saved" {
  with_server_at("60", () => {
    wait(3.2s)
    expect ask("status").contains("day 1 03:00")

    set_disk_fault(:full)
    wait(3s)
    expect ask("status").contains("day 1 03:00")

    set_disk_fault(:ok)
    expect scenarios.becomes_true(10s, () => ask("status").contains("day 1 05:00"))
  })
}

// With this seed, the meter reads 0.1 L/min low at 22:10.
test "a pipe can be broken and mended, and the meter shows it" {
  with_server(() => {
    given(["skip 1 22:10"])
    expect ask("pipe roses burst") == "t ok\n"
    expect ask("status").contains("meter 28.9 L/min")
    expect ask("pipe roses sound") == "t ok\n" and ask("pipe main leaking") == "t ok\n"
    expect ask("status").contains("meter 22.9 L/min")
    expect ask("pipe pond burst") == "t error there's no such zone\n"
    expect ask("pipe roses leaking") == "t error that isn't a command\n"
  })
}

test "a bad command gets an error, under its own tag" {
  with_server(() => {
    expect send("sitter", "{token} 17 dance") == "17 error that isn't a command\n"
    expect ask("") == "t error that isn't a command\n"
  })
}
