// onefeed CONFIG --state FOLDER [--out FILE]
//
// Merges the saved feeds that CONFIG lists into one Atom feed.
import cli
import io
import json
import settings
import system
import ./articles { Article }
import ./atom
import ./config { Config }
import ./decoding { NotAFeed }
import ./entries { Entry, Source }
import ./record { Record }

// Merges saved RSS and Atom feeds into one Atom feed, with each article in it once.
data Options {
  config: cli.File,  // a JSON file that lists the saved feeds
  state: cli.File,   // the folder that keeps the record of past decisions
  out: cli.File?,    // save the feed here instead of printing it
}

Options is cli.Cli {
  config as "CONFIG", state as "--state FOLDER", out as "--out FILE"
}

// Each holds the message for the user.
type Failure = bad_input(Text) | bad_usage(Text)

fn load_config() -> Config {
  settings.load(() => settings.read_json<Config>(cli.given<Options>().config.path())) catch e {
    fail Failure.bad_usage("{e}")
  }
}

// One bad file stops the run, since going on would take all of its blog's posts off the page.
fn read_entries(config: Config) -> List<Entry> {
  var listed = List<Entry>()
  for saved in config.feeds {
    source = Source { blog: saved.blog, file: saved.name(), url: saved.url }
    bytes = io.read(saved.file) catch e { fail Failure.bad_input(e.unquoted()) }
    feed = entries.read(source, bytes) catch NotAFeed(e) {
      fail Failure.bad_input("{source.file}: {e.reason}")
    }

    for warning in feed.warnings { warn(source.file, warning) }
    listed.append(feed.entries)
  }

  listed
}

// Only a missing record means a first run. Starting afresh after damage would change identifiers.
fn load_record(path: Path) -> Record {
  saved = io.read(path) catch e {
    if e.reason is :missing { return Record.new() }
    fail Failure.bad_input(e.unquoted())
  }

  json.decode_saved<Record>(saved) catch e { fail Failure.bad_input("{path}: {e}") }
}

fn save_record(history: Record, path: Path, out: Path?) {
  claim if succeeds { io.save returned _ }

  // The feed won't be written over it. A link to a file can only be told once the file exists.
  claim before io.is_same_file(_, _) { io.save returned _ }
  claim if succeeds and out is some(feed) { io.is_same_file(feed, path) returned false }

  io.save(path, json.pretty(json.encode(history)) + "\n")
  if out is some(feed) and io.is_same_file(feed, path) {
    fail Failure.bad_usage("--out is a link to the record")
  }
}

fn refuse_overwriting(out: Path, config_path: Path, config: Config, state: Path) {
  if io.is_within(out, state) {
    fail Failure.bad_usage("--out can't be in the --state folder")
  }

  // A feed that can't be looked at is bad input, and not a failure to write.
  for saved in config.feeds {
    _ = io.stat(saved.file) catch e { fail Failure.bad_input(e.unquoted()) }
  }

  if io.is_same_file(out, config_path)
      or config.feeds.any(saved => io.is_same_file(out, saved.file)) {
    fail Failure.bad_usage("--out is one of the inputs")
  }
}

fn run(config_path: Path, state: Path, out: Path?) {
  // No feed goes out until the record is saved, so a crash can't forget a published identifier.
  claim before io.save_or_print(_, _) { io.save returned _ }

  // The record is only saved once this run's entries have been merged.
  claim before io.save(_, _) { Record.merge returned _ }

  // The feed that's written is the one that was merged, and it keeps to the config's own limits.
  claim before atom.write(_, _, articles) {
    (last Record.merge returned merged and identical(articles, merged))
      and last load_config returned settings_read
      and keeps_to(articles, settings_read)
  }

  config = load_config()
  if out is some(path) { refuse_overwriting(path, config_path, config, state) }

  io.make_folders(state)
  _lock = io.lock("{state}/")

  record_path: Path = "{state}/record.json"
  var history = load_record(record_path)
  listed = read_entries(config)
  now = Moment.from_seconds(Clock.now().seconds())
  feed = history.merge(listed, config.blogs(), config.limits(), now)
  for ignored in history.backdated(listed) {
    warn(ignored.file, "ignored a backdated copy of {ignored.id}")
  }

  save_record(history, record_path, out)
  io.save_or_print(out, add => add(atom.write(config.title, config.url, feed)))
}

spec fn keeps_to(feed: [Article], config: Config) -> Bool {
  feed.size <= config.max_entries and every blog: Text {
    feed.count(article => article.home.blog == blog) <= config.max_per_blog
  }
}

fn report(exit_code: u8, message: Str) -> u8 {
  io.report(exit_code, "onefeed: {system.unquoted_line(message)}")
}

fn warn(file: Str, message: Str) { _ = report(0, "{file}: warning: {message}") }

fn main() -> u8 {
  options = cli.read<Options>("onefeed") catch e { return cli.report(e) }
  run(options.config.path(), options.state.path(), options.out?.path()) catch e {
    return match e {
      Failure(:bad_input(message)) => report(1, message)
      Failure(:bad_usage(message)) => report(2, message)
      io.Error(error) => report(3, error.unquoted())
    }
  }

  0
}
