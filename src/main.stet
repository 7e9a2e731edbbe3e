// A simulated sprinkler controller, which a plant sitter talks to over UDP. README.md lists the
// commands.
import cli
import error
import io
import net
import serving
import settings
import tasks
import server/config
import ./plan { Plan }
import ./serve

data Options is cli.Cli {
  listen: net.Address,  // where requests arrive
  garden: cli.File,     // the JSON file that describes the garden
}

fn read_plan(file: cli.File) -> Plan {
  contents = io.read(file.path()) catch e { fail settings.invalid("--garden", "{e}") }
  plan.parse(contents) catch e { fail settings.invalid("--garden", "{e.reason}") }
}

// The exit code is 2 for a bad setting, and 1 for any other failure.
fn main() {
  options = cli.read<Options>("garden")
  token_hash = config.secret_hash("GARDEN_TOKEN")
  garden_plan = read_plan(options.garden)
  _serving = serving.begin()
  socket = net.listen_udp(options.listen.host, options.listen.port)
  Console.line("listening on {options.listen}")
  was_told_to_stop = tasks.cancel_when(
    () => {
      serve.answer_requests(socket, token_hash, garden_plan)
      tasks.is_canceled()
    },
    () => { _ = Signal.wait_for_term() },
  )
  if not was_told_to_stop { fail error.other("the socket failed") }
}
