// Who may use the server, and which tokens it starts with.
import system
import server/scenarios { checkpoint, send_sigterm, start }
import ../protocol
import ./server { ask, burst_roses, given, listen, send, token, with_server }

with scenarios

// A program gets its settings with any bytes that aren't UTF-8 escaped.
fn restart_with_token(bytes: [u8]) { start(["GARDEN_TOKEN={system.decode_file_name(bytes)}"]) }

// A setting escapes the private character too, although it's valid UTF-8.
table TokenPart     | bytes: [u8]         | can_be_sent: Bool {
  letter            | "a"                 | true
  sixty_letters     | "abcdef".repeat(10) | true
  umlaut            | "ü"                 | true
  no_break_space    | "\u{a0}"            | true
  vertical_tab      | "\u{b}"             | true
  private_character | "\u{10fefc}"        | true
  form_feed         | "\u{c}"             | false
  latin_1           | [0xfc]              | false
  half_a_character  | [0xc3]              | false
}

// Each of these would be carried out if it had the token, once the roses have burst (alert 2) and
// the main has shut (alert 4).
const every_command: List<Text> = [
  "plan",
  "status",
  "orders",
  "alerts 0",
  "watch 0",
  "watch 4",
  "reset roses 2",
  "reset main 4",
  "water lawn 5 1",
  "hold main 3 00:00 1",
  "keep lawn 90 1",
  "tap 16 1",
  "pipe roses sound",
  "pipe lawn burst",
  "pipe main sound",
  "skip 2 00:00",
]

// ## Strangers

test "a datagram without the token gets no reply" {
  with_server(() => {
    for datagram in ["plan", "t plan", "0123456789abcde t plan", "{token}0 t plan"] {
      expect send("stranger", datagram) == ""
    }

    expect send("stranger", [0xff, 0, 1]) == ""
    expect ask("plan {" ".repeat(protocol.max_request_size)}") == ""
    expect ask("plan").starts_with("t ok\n")
  })
}

// The stranger may also forge the address of a sitter who is watching.
test "no command without the token shows or changes anything" {
  command = each(every_command)
  with_server(() => {
    burst_roses()
    given(["skip 1 23:00", "pipe main leaking", "skip 1 23:30"])
    before = ask("status") + ask("alerts 0") + ask("orders")
    expect before.contains("burst, off until reset (alert 2)")
    expect before.contains("main: shut until reset (alert 4)")

    for guess in ["", "t", token[1..], token[..15], "{token}0", token.upper_ascii(), "x {token}"] {
      expect send("stranger", "{guess} t {command}") == ""
    }

    expect listen("stranger") == ""

    given(["watch 0"], client: "ann")
    _ = send("ann", "{token}0 t {command}")
    expect listen("ann").starts_with("* alerts\n1 ") and listen("ann").starts_with("* alerts\n1 ")
    expect ask("status") + ask("alerts 0") + ask("orders") == before
    expect ask(command).starts_with("t ok\n")
  })
}

// ## The token's setting

test "the server won't start with a token that could be guessed, or couldn't be sent" {
  with_server(() => {
    since = checkpoint()
    send_sigterm()
    start(["GARDEN_TOKEN={each("", "0123456789abcde", "{token} x", "x".repeat(257))}"])
    expect since.exit_codes() == [0, 2] and since.was_logged("GARDEN_TOKEN")
  })
}

test "the server starts with a token in UTF-8, and not with the same one in Latin-1" {
  with_server(() => {
    restart_with_token("gartenschlüssel-42")
    expect send("sitter", "gartenschlüssel-42 t orders") == "t ok\nlatest order 0\n"

    since = checkpoint()
    restart_with_token(concat(["gartenschl", [0xfc], "ssel-42"]))
    expect since.exit_codes() == [0, 2] and since.was_logged("GARDEN_TOKEN: must be UTF-8")
  })
}

test "whatever the token, the server either answers to it or won't start" (parts: List<TokenPart>) {
  bytes = parts.flat_map(part => copy part.bytes)
  with_server(() => {
    since = checkpoint()
    restart_with_token(bytes)
    if parts.all(part => part.can_be_sent) and 16 <= bytes.size <= 256 {
      expect send("sitter", concat([bytes, " t orders"])) == "t ok\nlatest order 0\n"
    } else {
      expect since.exit_codes() == [0, 2] and since.was_logged("GARDEN_TOKEN")
    }
  })
}
