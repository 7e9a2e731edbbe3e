// Requests and replies. A request is one datagram, `TOKEN TAG COMMAND`, and its reply is another,
// which begins `TAG ok` or `TAG error`. The client picks the tag, to tell its replies apart.
import sha256
import ./alerts { AlertNumber }
import ./calendar { Minute }
import ./orders { Level, MinutesOwed, Order, OrderNumber }
import ./plan { Flow }
import ./plumbing { Pipe }
import ./refusal { Refusal }

pub const max_request_size = 512

pub type TokenHash = [u8; 32]

pub type Command =
  | plan
  | status
  | orders
  | alerts(seen: AlertNumber)
  | watch(seen: AlertNumber)
  | reset(valve: Text, answered: AlertNumber)
  | order(Order, number: OrderNumber)
  | skip(to: Minute)
  | set_pipe(zone: Text, Pipe)
  | set_main_leaking(Bool)

// `command` is none if it wasn't understood.
pub data Request { tag: Text, command: Command? }

// Returns none for a token that a request couldn't carry, or that's short enough to guess. Guesses
// can't be slowed by address, since addresses can be forged.
pub fn hash_token(token: Str) -> TokenHash? {
  if not (16 <= token.size <= 256) or token.bytes.any(byte => byte.is_space()) { return none }
  sha256.sha256(token)
}

// Returns none for a datagram that gets no reply. A sender's address can be forged, so answering
// strangers would let them flood someone else.
pub fn parse_request(datagram: [u8], token_hash: TokenHash) -> Request? {
  claim if result is not none { carries_token(datagram, token_hash) }

  words = (try datagram.utf8()).words().list()
  [token, tag, ..] = words[..] else return none
  if not sha256.constant_time_eq(sha256.sha256(token), token_hash) { return none }
  Request { tag, command: parse_command(words[2..]) }
}

pub spec fn carries_token(datagram: [u8], token_hash: TokenHash) -> Bool {
  datagram.word_list().first() is some(word) and sha256.sha256(word) == token_hash
}

fn parse_command(words: [Str]) -> Command? {
  match words {
    ["plan"] => :plan
    ["status"] => :status
    ["orders"] => :orders
    ["alerts", seen] => :alerts(try parse_alert_number(seen))
    ["watch", seen] => :watch(try parse_alert_number(seen))
    ["reset", valve, answered] => :reset(valve, try parse_alert_number(answered))
    ["water", zone, minutes, number] =>
      numbered(:water(zone, try MinutesOwed.of(try minutes.parse_digits(10))), number)
    ["hold", valve, day, time, number] =>
      numbered(:hold(valve, try calendar.parse_minute(day, time)), number)
    ["keep", zone, "auto", number] => numbered(:keep(zone, none), number)
    ["keep", zone, percent, number] =>
      numbered(:keep(zone, try Level.of(try percent.parse_digits(10))), number)
    ["tap", "auto", number] => numbered(:tap(none), number)
    ["tap", flow, number] => numbered(:tap(try Flow.of(try flow.parse_digits(10))), number)
    ["skip", day, time] => :skip(try calendar.parse_minute(day, time))
    ["pipe", plan.main_valve_name, "leaking"] => :set_main_leaking(true)
    ["pipe", plan.main_valve_name, "sound"] => :set_main_leaking(false)
    ["pipe", zone, pipe] => :set_pipe(zone, try Pipe.from_name(pipe))
    else => none
  }
}

fn numbered(take order: Order, number: Str) -> Command? {
  :order(order, try OrderNumber.of(try number.parse_digits(10)))
}

fn parse_alert_number(text: Str) -> AlertNumber? { AlertNumber.of(try text.parse_digits(10)) }

pub fn ok(tag: Str, lines: [Text]) -> Text { with_heading("{tag} ok", lines) }

pub fn error(tag: Str, refusal: Refusal) -> Text { "{tag} error {refusal.reason()}\n" }

// The datagram that a watcher is sent without asking.
pub fn pushed_alerts(lines: [Text]) -> Text { with_heading("* alerts", lines) }

fn with_heading(heading: Str, lines: [Text]) -> Text {
  "{heading}\n" + lines.map(line => "{line}\n").join("")
}
