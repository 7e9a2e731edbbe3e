// What the scenes share. A scene runs the real main on a simulated network, disk and clock.
import server/scenarios { power_loss, start, udp_connect_to, write_bytes }
import ../main
import ../plan { Plan }
import ../samples { file_of, garden_file }

// ## Running the server

pub const token = "0123456789abcdef"

// Runs a scene on the sample garden, whose clock moves only by `skip`.
pub fn with_server(scenario: fn()) { with_server_at("0", scenario) }

pub fn with_server_at(speed: Str, scenario: fn()) { run_server(garden_file, speed, scenario) }

pub fn with_garden(garden: Plan, scenario: fn()) { run_server(file_of(garden), "0", scenario) }

fn run_server(garden: Str, speed: Str, scenario: fn()) {
  scenarios.run(
    main.main,
    settings: [
      "GARDEN_TOKEN={token}",
      "--listen",
      "127.0.0.1:8090",
      "--garden",
      "garden.json",
      "--speed",
      speed,
    ],
    files: [("garden.json", garden)],
    scenario,
  )
}

pub fn restart_after_power_loss() {
  power_loss()
  start([])
}

// ## Talking to it

// Sends a datagram, and returns the next one that arrives.
pub fn send(client: Str, datagram: [u8]) -> Text {
  udp_connect_to(client, 8090)
  write_bytes(client, datagram, 1s).bytes().utf8_lossy()
}

pub fn ask(command: Str, client: Str = "sitter") -> Text { send(client, "{token} t {command}\n") }

// Returns the next datagram that arrives within three seconds.
pub fn listen(client: Str) -> Text { write_bytes(client, "", 3s).bytes().utf8_lossy() }

// Sets a scene up. It sends each command in turn, and expects it to be accepted.
pub fn given(commands: [Str], client: Str = "sitter") {
  for command in commands {
    reply = ask(command, client)
    expect if command.starts_with("skip") { reply.starts_with("t ok\n") } else { reply == "t ok\n" }
  }
}

// Bursts the roses while they and the lawn are open. Their test is then in the minute from 22:35.
pub fn burst_roses() { given(["skip 1 22:10", "pipe roses burst"]) }

// Skips to this time, and returns the zone's line in the status.
pub fn zone_at(time: Str, zone: Str) -> Text {
  expect ask("skip {time}") == "t ok\nday {time}\n"
  status = ask("status")
  status.lines().first_where(line => line.starts_with("{zone}: ")) else panic("no such line")
}

pub fn expect_opens_at(zone: Str, minute_before: Str, time: Str) {
  expect not zone_at(minute_before, zone).contains("watering")
  expect zone_at(time, zone).contains("watering")
}

// ## Reading alerts

// "2 day 1 22:37 burst roses: …" has the time "day 1 22:37" and the kind "burst". Only a mismatch
// names several valves.
pub data AlertLine { number: Int, time: Text, kind: Text, valves: Text }

// As in "burst roses".
pub fn AlertLine.event(self) -> Text { "{@kind} {@valves}" }

// Returns the alerts in a reply, or in a datagram that a watcher was sent.
pub fn parse_alerts(datagram: Str) -> List<AlertLine> {
  datagram.lines()[1..].filter(line => not line.starts_with("more after")).map(line => {
    words = line.cut_text(": ").0.words().list()
    [number, _, _, _, kind, ..] = words[..] else panic("a short alert")
    AlertLine {
      number: number.to_int() else panic("an alert begins with its number"),
      time: words[1..4].join(" "),
      kind,
      valves: words[5..].join(" "),
    }
  })
}

// Reads every page of the alerts after this number.
pub fn alerts_after(seen: Int) -> List<AlertLine> {
  var alerts = List<AlertLine>()
  loop {
    reply = ask("alerts {seen + alerts.size}")
    expect reply.starts_with("t ok\n")
    alerts.append(parse_alerts(reply))
    if not reply.contains("more after") { return alerts }
  }
}

// Returns the alerts after this number without their details, as in "2 day 1 22:37 burst roses".
pub fn headlines_after(seen: Int) -> List<Text> {
  alerts_after(seen).map(alert => "{alert.number} {alert.time} {alert.event()}")
}

// Skips to this time, and returns the event of each alert on the way.
pub fn events_until(time: Str) -> List<Text> {
  seen = alerts_after(0).size
  expect ask("skip {time}") == "t ok\nday {time}\n"
  alerts_after(seen).map(alert => alert.event())
}
