// A simulated sprinkler controller, which a plant sitter talks to over UDP. README.md lists the
// commands.
import cli
import error
import io
import net
import serving
import settings
import system
import tasks
import server/rules
import server/saved_state
import ./commands
import ./controller { Controller }
import ./garden { Garden }
import ./plan { Plan }
import ./protocol { TokenHash }
import ./serve
import ./state { State, database }
import ./watchers { Watchers }

// Nothing is reset except by the sitter's command.
claim never uses Controller.reset_zone except [State.reset]
claim never uses Controller.reset_main except [State.reset]
claim never uses State.reset except [commands.run]

// No order is carried out except by the sitter's command, and under its number.
claim never uses Controller.water except [State.give_order]
claim never uses Controller.hold except [State.give_order]
claim never uses Controller.keep except [State.give_order]
claim never uses Controller.set_tap except [State.give_order]
claim never uses State.give_order except [commands.run]

// There's one controller, and it sees only the garden's own meter and weather.
claim never uses Controller.new except [State.plant]
claim never uses Controller.tick except [Garden.pass_minute]

// Nothing is carried out or sent except by the functions that are proved to need the token.
claim never uses commands.run except [serve.answer]
claim never uses Watchers.watch except [commands.run]
claim never uses Udp except [net.listen_udp, Udp.receive, serve.answer, serve.push_once]

claim before serve.answer(_, hash, _) {
  any read_token_hash() returned token_hash { hash == token_hash }
}

type Speed = Int where 0 <= it <= 1440

data Options is cli.Cli {
  listen: net.Address,  // where requests arrive
  garden: cli.File,     // the JSON file that describes the garden
  data: cli.File?,      // the folder that the simulation is saved in (data by default)
  speed: Speed = 1,     // simulated minutes a second, or 0 to move only by skip
  seed: Int = 1,        // chooses a new garden's weather
}

fn read_token_hash() -> TokenHash {
  secret = settings.secret("GARDEN_TOKEN") else fail settings.invalid("GARDEN_TOKEN", "isn't set")

  // A setting's own text has escapes in it, which a request wouldn't.
  bytes = secret.expose().exact_bytes()
  token = bytes.utf8() else fail settings.invalid("GARDEN_TOKEN", "must be UTF-8")
  protocol.hash_token(token)
    else fail settings.invalid("GARDEN_TOKEN", "must be 16 to 256 bytes, with no spaces")
}

fn read_plan(file: cli.File) -> Plan {
  contents = io.read(file.path()) catch e { fail settings.invalid("--garden", "{e}") }
  plan.parse(contents) catch e { fail settings.invalid("--garden", "{e.reason}") }
}

// Moves the simulation on once a second, until it's canceled. While nothing can be saved, simulated
// time stands still.
fn run_clock(speed: Speed) {
  while tasks.sleep(1s) is :woke {
    if speed == 0 { continue }
    database.change(rules.no_caller(), (state, _) => state.pass_minutes(speed)) catch e {
      Log.line("the garden couldn't be saved: {e}")
    }
  }
}

fn run_server(options: Options, token_hash: TokenHash) {
  socket = net.listen_udp(options.listen.host, options.listen.port)
  Console.line("listening on {options.listen}")
  with Watchers = watchers.new() {
    was_told_to_stop = tasks.cancel_when(
      () => serve.answer_requests(socket, token_hash),
      () => tasks.cancel_when(
        () => { _ = Signal.wait_for_term() },
        () => {
          _ = tasks.all(() => run_clock(options.speed), () => serve.push_alerts(socket))
        },
      ),
    )
    if not was_told_to_stop { fail error.other("the socket failed") }
  }
}

// The exit code is 2 for a bad setting, 3 if the data is in use, 4 if it's damaged, and 1 for any
// other failure.
fn main() {
  system.private_file_modes()
  options = cli.read<Options>("garden")
  token_hash = read_token_hash()
  garden_plan = read_plan(options.garden)
  folder: Path = options.data?.path() else "data"
  _serving = serving.begin()
  with saved_state.Store = database.open_in(folder) {
    if not database.state().has_garden() {
      database.change(rules.no_caller(), (state, _) => state.plant(garden_plan, options.seed))
    }

    if database.state().garden().controller.plan() != garden_plan {
      fail settings.invalid("--garden", "another garden is saved there, so choose a new --data")
    }

    database.upkeep().run(() => run_server(options, token_hash))
  }
}
