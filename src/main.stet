// onefeed CONFIG --state FOLDER [--out FILE] [--keep-going] [--report FILE]
//
// Merges the saved feeds that CONFIG lists into one Atom feed. This file has the steps of a
// run, and its parts in command/ have the chores.
part command/configuring, command/inputs, command/last_good
part command/messages, command/overwriting, command/state

import cli
import io
import json
import ./articles { Article }
import ./atom
import ./config { Config, SavedFeed }
import ./links
import ./record { Record }
import ./reports

// Merges saved RSS and Atom feeds into one Atom feed, with each article in it once.
data Options {
  config: cli.File,   // a JSON file that lists the saved feeds
  state: cli.File,    // the folder that keeps the record of past decisions
  out: cli.File?,     // save the feed here instead of printing it
  keep_going: Bool,   // if a file is down, go on with its last good contents
  report: cli.File?,  // save how each file fared here, as JSON
}

Options is cli.Cli {
  config as "CONFIG", state as "--state FOLDER", out as "--out FILE", report as "--report FILE"
}

// Each holds the message for the user.
type Failure = bad_input(Text) | bad_usage(Text)

// Returns the exit code.
fn run(options: Options) -> u8 {
  // No feed goes out until the record is saved, so a crash can't forget a published identifier.
  claim before io.save_or_print(_, _) { io.save returned _ }

  // The record is only saved once this run's entries have been merged.
  claim before io.save(_, _) { Record.merge returned _ }

  // New contents are saved before the record that names them, and old ones only removed after it.
  claim before io.save(_, _) { save_contents returned _ }
  claim before io.Folder.remove(_, _) { io.save returned _ }

  // The report is only saved once the feed is written.
  claim before save_report(_, _) { io.save_or_print returned _ }

  // The feed that's written is the one that was merged, and it keeps to the config's own limits.
  claim before atom.write(_, _, articles) {
    (last Record.merge returned merged and identical(articles, merged))
      and last config_as_it_stands returned settings_read
      and keeps_to(articles, settings_read)
  }

  // No article that's written has had the address of a URL that the config hides.
  claim before atom.write(_, _, articles) {
    last config_as_it_stands returned settings_read and hides_all(articles, settings_read)
  }

  // All that's written comes of the config as it stands once the run has its turn.
  claim before config_as_it_stands(_, earlier) {
    io.lock returned _ and last load_config returned first and identical(earlier, first)
  }

  claim before read_inputs(used, _, _, _) {
    last config_as_it_stands returned current and identical(used, current)
  }

  claim before atom.write(title, url, _) {
    last config_as_it_stands returned current and title == current.title and url == current.url
  }

  // A mistake in the config is reported at once, and leaves no state folder behind.
  earlier = load_checked_config(options)
  _lock = take_turn(options.state.path())
  config = config_as_it_stands(options, earlier)

  var history = load_record(options.record_path())
  Inputs { listed, sites: named_sites, findings, unsaved } =
    read_inputs(config, options.keep_going, history.files, options.last_good_folder())
  now = Moment.from_seconds(Clock.now().seconds())
  history.files.note(findings, now)
  down = warn_of_down_files(findings, history.files)
  save_contents(unsaved, options.last_good_folder())

  hide = config.hidden_addresses()
  history.note_sites(named_sites)
  feed = history.merge(listed, config.blogs(), config.limits(), now, hide)
  proof hides_each_link(feed, config, hide)
  warn_of_backdated_copies(history.backdated(listed), down)
  warn_of_unmatched_links(config.links_to(history.unmatched(hide)), options.config.path())

  // This is the last use of `listed`, which is then freed before the record is encoded.
  rows = reports.rows(findings, history.files, listed, feed)

  save_state(history, options)
  write_feed(feed, config, options.out?.path())
  if options.report?.path() is some(path) { save_report(rows, path) }
  if down.is_empty() { 0 } else { 4 }
}

fn write_feed(feed: [Article], config: Config, out: Path?) {
  io.save_or_print(out, add => add(atom.write(config.title, config.url, feed)))
}

fn save_report(rows: [reports.Row], path: Path) {
  io.save_or_print(path, add => add(json.pretty(json.encode(rows)) + "\n"))
}

spec fn keeps_to(feed: [Article], config: Config) -> Bool {
  feed.size <= config.max_entries and every blog: Text {
    feed.count(article => article.home.blog == blog) <= config.max_per_blog
  }
}

spec fn hides_all(feed: [Article], config: Config) -> Bool {
  every article in feed {
    every address in article.addresses {
      every link in config.hide { links.clean(link) != entries.unscoped(address) }
    }
  }
}

proof fn hides_each_link(feed: [Article], config: Config, hide: Set<links.Address>) {
  require every address: links.Address {
    hide.has(address) == any link in config.hide { links.clean(link) == address }
  }

  require every article in feed {
    every address in article.addresses { not hide.has(entries.unscoped(address)) }
  }

  claim hides_all(feed, config)
}

fn main() -> u8 {
  options = cli.read<Options>("onefeed") catch e { return cli.report(e) }
  run(options) catch e {
    match e {
      Failure(:bad_input(message)) => print_message(1, message)
      Failure(:bad_usage(message)) => print_message(2, message)
      io.Error(error) => print_message(3, error.unquoted())
    }
  }
}
