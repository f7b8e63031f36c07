// annealer STUDIO
//
// Runs several glass kilns under one electrical limit. It reads firing requests from standard
// input, and prints what happens on standard output.
import cli
import io
import settings
import system
import unix
import ./config { Config }
import ./devices { Devices }
import ./tcp_devices { TcpDevices }
import ./worker

// Runs glass kilns under one power limit. Reads firing requests from standard input, one on each
// line.
data Options {
  studio: cli.File,  // a folder whose studio.json has the power limit and the kilns
}

Options is cli.Cli { studio as "STUDIO" }

fn load_config() -> Config {
  settings.load(() => {
    folder = cli.given<Options>().studio.path()
    config.check(settings.read_json<config.StudioFile>("{folder}/studio.json"))
  })
}

fn run(studio: Config) -> u8 {
  // It's 1 if a heater may still be on, and only then.
  claim last worker.run(_, _, _, _) returned ending
    and (result == 1) == not ending.heaters_on.is_empty()

  // It's only 0 if no input or output was lost.
  claim last worker.run(_, _, _, _) returned ending
    and (result != 0 or (ending.input_error is none and not ending.was_output_lost))

  with Devices = TcpDevices { wiring: studio.wiring } {
    ending = worker.run(studio.limit, studio.kilns, studio.turn, may_lose_terminal())

    // Every problem is reported, and the last one decides the code.
    var exit_code: u8 = 0
    if ending.input_error is some(error) { exit_code = report(3, "couldn't read {error}") }
    if ending.was_output_lost { exit_code = report(3, "some output was lost") }
    if not ending.heaters_on.is_empty() {
      exit_code = report(1, "these heaters may still be on: {ending.heaters_on.join(", ")}")
    }

    exit_code
  }
}

// Ctrl-Z suspends a script that started the worker, and the shell then takes the terminal back. A
// worker that leads its own job keeps it, since the shell goes on waiting for that.
fn may_lose_terminal() -> Bool {
  Terminal.is_terminal(:input) and unix.Process.identity().process_group != unix.Process.pid()
}

fn report(exit_code: u8, message: Str) -> u8 {
  io.report(exit_code, "annealer: {system.unquoted_line(message)}")
}

fn main() -> u8 {
  // Once the worker has run, exit codes 0 and 3 mean that every heater is confirmed off.
  claim every worker.run(_, _, _, _) returned ending { result == 1 or ending.heaters_on.is_empty() }

  options = cli.read<Options>("annealer") catch e { return cli.report(e) }
  studio = load_config() catch e {
    return match e {
      cli.Error(error) => cli.report(error)
      config.Invalid(invalid) => report(2, invalid.reason)
      settings.Invalid(invalid) => report(2, "{invalid}")
    }
  }

  // Two workers would each think that they had the whole limit.
  _lock = io.lock("{options.studio.path()}/lock", wait: 0s) catch e {
    return report(
      2,
      if e.reason is :busy { "another worker is running this studio" } else { "{e}" },
    )
  }

  run(studio)
}
