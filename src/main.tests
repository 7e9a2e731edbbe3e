// Starting, stopping and restarting the real main, on a simulated network, disk and clock. The
// scenes for each other subject are in scenes/.
import server/scenarios { checkpoint, send_sigterm, start, write_file }
import ./samples { garden_file }
import ./scenes/server { ask, given, restart_after_power_loss, with_server }

with scenarios

test "the server stops when it's told to, and won't start on a bad garden file" {
  with_server(() => {
    since = checkpoint()
    send_sigterm()
    write_file("garden.json", garden_file.replace("bank", "lawn"))
    start([])
    expect since.exit_codes() == [0, 2]
    expect since.was_logged("two zones are called lawn")
  })
}

test "the server carries on where it was after a power loss, but not with another garden" {
  with_server(() => {
    given(["skip 1 22:10"])
    before = ask("status")
    restart_after_power_loss()
    expect ask("status") == before

    since = checkpoint()
    send_sigterm()
    write_file("garden.json", garden_file.replace("bank", "verge"))
    start([])
    expect since.exit_codes() == [0, 2] and since.was_logged("another garden is saved")
  })
}

test "the server won't start on its data while the garden file's hours are changed" {
  with_server(() => {
    since = checkpoint()
    send_sigterm()
    write_file("garden.json", garden_file.replace("06:00", "05:00"))
    start([])
    expect since.exit_codes() == [0, 2] and since.was_logged("another garden is saved there")

    write_file("garden.json", garden_file)
    start([])
    expect ask("orders") == "t ok\nlatest order 0\n" and since.exit_codes() == [0, 2]
  })
}

test "a saved garden keeps its weather, whatever seed it's restarted with" {
  var unbroken = ""
  with_server(() => {
    given(["skip 1 22:10", "skip 5 12:00"])
    unbroken = ask("status")
  })

  with_server(() => {
    given(["skip 1 22:10"])
    start(["--listen", "127.0.0.1:8090", "--garden", "garden.json", "--speed", "0", "--seed", "12"])
    given(["skip 5 12:00"])
    expect ask("status") == unbroken and unbroken.starts_with("t ok\nday 5 12:00, showers\n")
  })
}

test "a second server won't start on data that's in use, and the first carries on" {
  with_server(() => {
    second = scenarios.run_command("--listen 127.0.0.1:8091 --garden garden.json --speed 0")
    expect second.exit_code == 3
    expect ask("orders") == "t ok\nlatest order 0\n"
  })
}
