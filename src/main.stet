// annealer STUDIO
//
// Runs several glass kilns under one electrical limit.
import cli
import io
import settings
import system
import ./config { Config }

// Runs glass kilns under one power limit.
data Options {
  studio: cli.File,  // a JSON file with the power limit and the kilns
}

Options is cli.Cli { studio as "STUDIO" }

fn load_config() -> Config {
  settings.load(() => {
    config.check(settings.read_json<config.StudioFile>(cli.given<Options>().studio.path()))
  })
}

fn report(exit_code: u8, message: Str) -> u8 {
  io.report(exit_code, "annealer: {system.unquoted_line(message)}")
}

fn main() -> u8 {
  _ = cli.read<Options>("annealer") catch e { return cli.report(e) }
  _ = load_config() catch e {
    return match e {
      cli.Error(error) => cli.report(error)
      config.Invalid(invalid) => report(2, invalid.reason)
      settings.Invalid(invalid) => report(2, "{invalid}")
    }
  }

  0
}
