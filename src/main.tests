// These tests run the real main on a simulated network, disk and clock.
import server/scenarios { checkpoint, send_sigterm, start, udp_connect_to, write_bytes, write_file }
import ./protocol
import ./samples { garden_file }

with scenarios

const token = "0123456789abcdef"

fn with_server(scenario: fn()) {
  scenarios.run(
    main,
    settings: ["GARDEN_TOKEN={token}", "--listen", "127.0.0.1:8090", "--garden", "garden.json"],
    files: [("garden.json", garden_file)],
    scenario,
  )
}

// Sends a datagram, and returns the next one that arrives.
fn send(client: Str, datagram: [u8]) -> Text {
  udp_connect_to(client, 8090)
  write_bytes(client, datagram, 1s).bytes().utf8_lossy()
}

fn ask(command: Str, client: Str = "sitter") -> Text { send(client, "{token} t {command}\n") }

test "plan describes the garden" {
  with_server(() => {
    expect ask("plan") == """
      t ok
      tap 24 L/min, hours 22:00 to 06:00
      lawn: 30 m2 of grass on flat loam, 14 L/min, run 20 min, soak 35 min
      bank: 25 m2 of grass on steep clay, 10 L/min, run 6 min, soak 29 min
      roses: 12 m2 of flowers on gentle loam, 6 L/min, run 12 min, soak 24 min
      beans: 12 m2 of vegetables on flat sand, 8 L/min, run 17 min, soak 18 min
      hedge: 16 m2 of shrubs on gentle clay, 4 L/min, run 22 min, soak 57 min

      """
  })
}

test "a bad command gets an error, under its own tag" {
  with_server(() => {
    expect send("sitter", "{token} 17 dance") == "17 error that isn't a command\n"
    expect ask("") == "t error that isn't a command\n"
  })
}

test "a datagram without the token gets no reply" {
  with_server(() => {
    for datagram in ["plan", "t plan", "0123456789abcde t plan", "{token}0 t plan"] {
      expect send("stranger", datagram) == ""
    }

    expect send("stranger", [0xff, 0, 1]) == ""
    expect ask("plan {" ".repeat(protocol.max_request_size)}") == ""
    expect ask("plan").starts_with("t ok\n")
  })
}

test "it stops when it's told to, and won't start on a bad garden file" {
  with_server(() => {
    since = checkpoint()
    send_sigterm()
    write_file("garden.json", garden_file.replace("bank", "lawn"))
    start([])
    expect since.exit_codes() == [0, 2]
    expect since.was_logged("two zones are called lawn")
  })
}
