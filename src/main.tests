// These tests run the real main on a simulated network, disk and clock.
import server/scenarios {
  checkpoint, power_loss, send_sigterm, set_disk_fault, start, udp_connect_to, wait, write_bytes,
  write_file,
}
import ./protocol
import ./samples { garden_file }

with scenarios

const token = "0123456789abcdef"

fn with_server(scenario: fn()) { with_server_at("0", scenario) }

fn with_server_at(speed: Str, scenario: fn()) {
  scenarios.run(
    main,
    settings: [
      "GARDEN_TOKEN={token}",
      "--listen",
      "127.0.0.1:8090",
      "--garden",
      "garden.json",
      "--speed",
      speed,
    ],
    files: [("garden.json", garden_file)],
    scenario,
  )
}

// Sends a datagram, and returns the next one that arrives.
fn send(client: Str, datagram: [u8]) -> Text {
  udp_connect_to(client, 8090)
  write_bytes(client, datagram, 1s).bytes().utf8_lossy()
}

fn ask(command: Str, client: Str = "sitter") -> Text { send(client, "{token} t {command}\n") }

test "plan describes the garden" {
  with_server(() => {
    expect ask("plan") == """
      t ok
      tap 24 L/min, hours 22:00 to 06:00
      lawn: 30 m2 of grass on flat loam, 14 L/min, run 20 min, soak 35 min
      bank: 25 m2 of grass on steep clay, 10 L/min, run 6 min, soak 29 min
      roses: 12 m2 of flowers on gentle loam, 6 L/min, run 12 min, soak 24 min
      beans: 12 m2 of vegetables on flat sand, 8 L/min, run 17 min, soak 18 min
      hedge: 16 m2 of shrubs on gentle clay, 4 L/min, run 22 min, soak 57 min

      """
  })
}

test "a bad command gets an error, under its own tag" {
  with_server(() => {
    expect send("sitter", "{token} 17 dance") == "17 error that isn't a command\n"
    expect ask("") == "t error that isn't a command\n"
  })
}

test "a datagram without the token gets no reply" {
  with_server(() => {
    for datagram in ["plan", "t plan", "0123456789abcde t plan", "{token}0 t plan"] {
      expect send("stranger", datagram) == ""
    }

    expect send("stranger", [0xff, 0, 1]) == ""
    expect ask("plan {" ".repeat(protocol.max_request_size)}") == ""
    expect ask("plan").starts_with("t ok\n")
  })
}

test "it stops when it's told to, and won't start on a bad garden file" {
  with_server(() => {
    since = checkpoint()
    send_sigterm()
    write_file("garden.json", garden_file.replace("bank", "lawn"))
    start([])
    expect since.exit_codes() == [0, 2]
    expect since.was_logged("two zones are called lawn")
  })
}

test "status shows the weather, the tap and each zone" {
  with_server(() => {
    expect ask("skip 1 22:10") == "t ok\nday 1 22:10\n"
    expect ask("status") == """
      t ok
      day 1 22:10, sunny
      asking 20 of 24 L/min, meter 19.9 L/min
      lawn: 42% moist, watering for 10 min
      bank: 40% moist, soaking for 26 min
      roses: 45% moist, watering for 9 min
      beans: 36% moist, waiting
      hedge: 41% moist, idle

      """
  })
}

test "a skip that's repeated or late changes nothing, and one that's too far is refused" {
  with_server(() => {
    expect ask("skip 32 00:00") == "t error that's more than 30 days ahead\n"
    expect ask("skip 31 00:00") == "t ok\nday 31 00:00\n"
    expect ask("skip 31 00:00") == "t ok\nday 31 00:00\n"
    expect ask("skip 2 00:00") == "t ok\nday 31 00:00\n"
  })
}

test "the clock runs at its speed, and stands still while nothing can be saved" {
  with_server_at("60", () => {
    wait(3.2s)
    expect ask("status").contains("day 1 03:00")

    set_disk_fault(:full)
    wait(3s)
    expect ask("status").contains("day 1 03:00")

    set_disk_fault(:ok)
    expect scenarios.becomes_true(10s, () => ask("status").contains("day 1 05:00"))
  })
}

test "it carries on where it was after a power loss, but not with another garden" {
  with_server(() => {
    _ = ask("skip 1 22:10")
    before = ask("status")
    power_loss()
    start([])
    expect ask("status") == before

    since = checkpoint()
    send_sigterm()
    write_file("garden.json", garden_file.replace("bank", "verge"))
    start([])
    expect since.exit_codes() == [0, 2] and since.was_logged("another garden is saved")
  })
}

// With this seed, the meter reads 0.1 L/min low at 22:10.
test "a pipe can be broken and mended, and the meter shows it" {
  with_server(() => {
    _ = ask("skip 1 22:10")
    expect ask("pipe roses burst") == "t ok\n"
    expect ask("status").contains("meter 28.9 L/min")
    expect ask("pipe roses sound") == "t ok\n" and ask("pipe main leaking") == "t ok\n"
    expect ask("status").contains("meter 22.9 L/min")
    expect ask("pipe pond burst") == "t error there's no such zone\n"
    expect ask("pipe roses leaking") == "t error that isn't a command\n"
  })
}
