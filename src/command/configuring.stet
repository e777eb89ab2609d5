// Reads the config, which a run does before it waits for its turn and again after.
part of main

import settings

fn load_config() -> Config {
  settings.load(() => settings.read_json<Config>(cli.given<Options>().config.path())) catch e {
    fail Failure.bad_usage("{e}")
  }
}

// Returns the config, unless an output would overwrite something.
fn load_checked_config(options: Options) -> Config {
  config = load_config()
  refuse_overwriting(options, config)
  config
}

// Reads the config again, unless it came from a pipe, which can only be read once.
fn config_as_it_stands(options: Options, take earlier: Config) -> Config {
  claim if succeeds {
    (last is_stream returned true and identical(result, old earlier))
      or (last load_config returned fresh and identical(result, fresh))
  }

  if is_stream(options.config.path()) { earlier } else { load_checked_config(options) }
}

// If it can't be looked up, reading it will say why.
fn is_stream(path: Path) -> Bool {
  (io.stat(path) catch _ { none }) is some(found) and found.kind is not (:file | :folder)
}
