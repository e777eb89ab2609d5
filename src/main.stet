// onefeed CONFIG --state FOLDER [--out FILE] [--keep-going] [--report FILE]
//
// Merges the saved feeds that CONFIG lists into one Atom feed.
import cli
import file_details
import file_trees
import io
import json
import settings
import system
import ./articles { Article }
import ./atom
import ./config { Config, SavedFeed }
import ./decoding { NotAFeed }
import ./entries { Entry, Feed, Source }
import ./file_states { FileStates, Finding, Problem }
import ./links
import ./record { Record }
import ./reports
import ./sites { Site }

// Merges saved RSS and Atom feeds into one Atom feed, with each article in it once.
data Options {
  config: cli.File,   // a JSON file that lists the saved feeds
  state: cli.File,    // the folder that keeps the record of past decisions
  out: cli.File?,     // save the feed here instead of printing it
  keep_going: Bool,   // if a file is down, go on with its last good contents
  report: cli.File?,  // save how each file fared here, as JSON
}

Options is cli.Cli {
  config as "CONFIG", state as "--state FOLDER", out as "--out FILE", report as "--report FILE"
}

// Each holds the message for the user.
type Failure = bad_input(Text) | bad_usage(Text)

fn load_config() -> Config {
  settings.load(() => settings.read_json<Config>(cli.given<Options>().config.path())) catch e {
    fail Failure.bad_usage("{e}")
  }
}

// Returns the config, unless an output would overwrite something.
fn load_checked_config(options: Options) -> Config {
  config = load_config()
  out = options.out?.path()
  if out is some(path) { refuse_overwriting("--out", path, options, config) }
  if options.report?.path() is some(path) {
    refuse_overwriting("--report", path, options, config)
    if out is some(other) and names_one_file(path, other) {
      fail Failure.bad_usage("--report and --out name one file")
    }
  }

  config
}

// Reads the config again, unless it came from a pipe, which can only be read once.
fn config_as_it_stands(options: Options, take earlier: Config) -> Config {
  claim if succeeds {
    (last is_stream returned true and identical(result, old earlier))
      or (last load_config returned fresh and identical(result, fresh))
  }

  if is_stream(options.config.path()) { earlier } else { load_checked_config(options) }
}

// If it can't be looked up, reading it will say why.
fn is_stream(path: Path) -> Bool {
  (io.stat(path) catch _ { none }) is some(found) and found.kind is not (:file | :folder)
}

// The entries and the findings are both in the config's order.
data Inputs {
  listed: List<Entry> = [],
  sites: Map<Text, Site> = Map(),
  findings: List<Finding> = [],
  unkept: Map<Text, List<u8>> = Map(),  // by digest, the good contents that have yet to be saved
}

fn Inputs.add(edit self, blog: Text, take feed: Feed) {
  @sites.get_or_insert(blog, Set()).add_all(feed.site)
  @listed.append(take feed.entries)
}

// `kept` is the folder of last good contents.
fn read_inputs(config: Config, keep_going: Bool, states: FileStates, kept: Path) -> Inputs {
  // Nothing stands in without --keep-going, and only what the record names for that very file.
  claim before stand_in(source, _, digest) { keep_going and states.of(source).last_good == digest }

  var inputs = Inputs {}
  for saved in config.feeds {
    source = Source { blog: saved.blog, file: saved.name(), url: saved.url }
    last_good = states.of(source).last_good
    (bytes, feed) = read_feed(saved.file, source) catch problem {
      if not keep_going { fail Failure.bad_input(problem.message) }
      inputs.findings.push(Finding { source, outcome: :down(problem) })
      if last_good is some(digest) { inputs.add(source.blog, stand_in(source, kept, digest)) }
      continue
    }

    for warning in feed.warnings { warn(source.file, warning) }
    inputs.add(source.blog, feed)

    // Only a saved record shows that they've reached the disk, and they may be damaged since.
    digest = file_states.digest(bytes)
    is_kept = last_good == digest and ((io.read("{kept}/{digest}") == bytes) catch _ { false })
    if not is_kept { inputs.unkept[digest] = bytes }
    inputs.findings.push(Finding { source, outcome: :good(digest) })
  }

  problems = inputs.findings.filter_map(finding => finding.problem())
  if problems.size == config.feeds.size and problems.first() is some(first) {
    fail Failure.bad_input(first.message)
  }

  inputs
}

fn read_feed(path: Path, source: Source) -> (List<u8>, Feed) {
  bytes = io.read(path) catch e { fail Problem { reason: "{e.reason}", message: e.unquoted() } }
  feed = entries.read(source, bytes) catch NotAFeed(e) {
    fail Problem { reason: e.reason, message: "{source.file}: {e.reason}" }
  }

  (bytes, feed)
}

// Last good contents are part of the record, so damage to them stops the run too.
fn stand_in(source: Source, kept: Path, digest: Str) -> Feed {
  claim before entries.read(read_as, bytes) {
    read_as == source and file_states.digest(bytes) == digest
  }

  path: Path = "{kept}/{digest}"
  context = "the last good contents of {source.file}: {path}"
  bytes = io.read(path) catch e { fail Failure.bad_input("{context}: {e.reason}") }
  if file_states.digest(bytes) != digest { fail Failure.bad_input("{context}: it's damaged") }

  entries.read(source, bytes) catch e { fail Failure.bad_input("{context}: {e.reason}") }
}

// New contents go beside the old, so a crash leaves either record with all that it names.
fn keep_contents(take unkept: Map<Text, List<u8>>, kept: Path) {
  folder = io.Folder.open_or_create(kept)
  for digest, bytes in unkept { folder.save(digest, bytes) }
}

// Removes the contents that the record doesn't name, and any that a crash left half saved.
fn forget_contents(states: FileStates, kept: Path) {
  claim before io.Folder.remove(_, name) {
    every source: Source { states.of(source).last_good != name }
  }

  needed = states.needed()
  folder = io.Folder.open_to_edit(kept)
  for name in folder.list_names() {
    is_ours = file_states.is_digest(name) or file_trees.is_unfinished(name)
    if is_ours and not needed.has(name) { folder.remove(name, durable: false) }
  }

  folder.sync()
}

// Returns the names of the files that are down.
fn warn_of_down_files(findings: [Finding], states: FileStates) -> Set<Text> {
  var down = Set<Text>()
  for finding in findings {
    problem = finding.problem() else continue
    since = states.of(finding.source).down_since else panic("each finding was noted")
    warn(finding.source.file, "down since {since}: {problem.reason}")
    down.add(finding.source.file)
  }

  down
}

// Only a missing record means a first run. Starting afresh after damage would change identifiers.
fn load_record(path: Path) -> Record {
  saved = io.read(path) catch e {
    if e.reason is :missing { return Record.new() }
    fail Failure.bad_input(e.unquoted())
  }

  var history = json.decode_saved<Record>(saved) catch e { fail Failure.bad_input("{path}: {e}") }
  history.renew_addresses()
  history
}

fn save_record(history: Record, path: Path, out: Path?, report_path: Path?) {
  claim if succeeds { io.save returned _ }

  // No output will be written over it. A link to a file can only be told once the file exists.
  claim before io.is_same_file(_, _) { io.save returned _ }
  claim if succeeds and out is some(feed) { io.is_same_file(feed, path) returned false }
  claim if succeeds and report_path is some(rows) { io.is_same_file(rows, path) returned false }

  io.save(path, json.pretty(json.encode(history)) + "\n")
  if out is some(feed) and io.is_same_file(feed, path) {
    fail Failure.bad_usage("--out is a link to the record")
  }

  if report_path is some(rows) and io.is_same_file(rows, path) {
    fail Failure.bad_usage("--report is a link to the record")
  }
}

fn save_report(rows: [reports.Row], path: Path) {
  io.save_or_print(path, add => add(json.pretty(json.encode(rows)) + "\n"))
}

// `option` is the one that names the output.
fn refuse_overwriting(option: Str, out: Path, options: Options, config: Config) {
  if options.keep_going and config.feeds.any(saved => names_one_file(out, saved.file)) {
    fail Failure.bad_usage("{option} is one of the inputs")
  }

  if io.is_within(out, options.state.path()) {
    fail Failure.bad_usage("{option} can't be in the --state folder")
  }

  // A feed that can't be looked at is bad input, and not a failure to write.
  needed: [SavedFeed] = if options.keep_going { [] } else { config.feeds }
  for saved in needed {
    _ = io.stat(saved.file) catch e { fail Failure.bad_input(e.unquoted()) }
  }

  if io.is_same_file(out, options.config.path())
      or needed.any(saved => io.is_same_file(out, saved.file)) {
    fail Failure.bad_usage("{option} is one of the inputs")
  }
}

// Neither has to exist, even at the end of a link. A path that can't be looked up leads to no file,
// so only its spelling is compared.
fn names_one_file(first: Path, second: Path) -> Bool {
  {
    if (io.stat(first) else io.stat(second)) is not none { return io.is_same_file(first, second) }

    // Looking into a missing folder makes the runtime complain, so the names are compared first.
    (one, other) = (file_details.resolve_link(first), file_details.resolve_link(second))
    one.name() == other.name() and io.is_within(one, other) and io.is_within(other, one)
  } catch _ {
    "{first}" == "{second}"
  }
}

// Returns the exit code.
fn run(options: Options) -> u8 {
  // No feed goes out until the record is saved, so a crash can't forget a published identifier.
  claim before io.save_or_print(_, _) { io.save returned _ }

  // The record is only saved once this run's entries have been merged.
  claim before io.save(_, _) { Record.merge returned _ }

  // New contents are saved before the record that names them, and old ones only removed after it.
  claim before io.save(_, _) { keep_contents returned _ }
  claim before io.Folder.remove(_, _) { io.save returned _ }

  // The report is only saved once the feed is written.
  claim before save_report(_, _) { io.save_or_print returned _ }

  // The feed that's written is the one that was merged, and it keeps to the config's own limits.
  claim before atom.write(_, _, articles) {
    (last Record.merge returned merged and identical(articles, merged))
      and last config_as_it_stands returned settings_read
      and keeps_to(articles, settings_read)
  }

  // No article that's written has had the address of a URL that the config hides.
  claim before atom.write(_, _, articles) {
    last config_as_it_stands returned settings_read and hides_all(articles, settings_read)
  }

  // All that's written comes of the config as it stands once the run has its turn.
  claim before config_as_it_stands(_, earlier) {
    io.lock returned _ and last load_config returned first and identical(earlier, first)
  }

  claim before read_inputs(used, _, _, _) {
    last config_as_it_stands returned current and identical(used, current)
  }

  claim before atom.write(title, url, _) {
    last config_as_it_stands returned current and title == current.title and url == current.url
  }

  // A mistake in the config is reported at once, and leaves no state folder behind.
  earlier = load_checked_config(options)
  (state, out, report_path) = (options.state.path(), options.out?.path(), options.report?.path())
  io.make_folders(state)
  _lock = io.lock("{state}/")
  config = config_as_it_stands(options, earlier)

  record_path: Path = "{state}/record.json"
  kept: Path = "{state}/last-good"
  var history = load_record(record_path)
  Inputs { listed, sites: named_sites, findings, unkept } =
    read_inputs(config, options.keep_going, history.files, kept)
  now = Moment.from_seconds(Clock.now().seconds())
  history.files.note(findings, now)
  down = warn_of_down_files(findings, history.files)
  keep_contents(unkept, kept)

  hide = config.hidden_addresses()
  history.note_sites(named_sites)
  feed = history.merge(listed, config.blogs(), config.limits(), now, hide)
  for ignored in history.backdated(listed) {
    if down.has(ignored.file) { continue }
    warn(ignored.file, "ignored a backdated copy of {ignored.id}")
  }

  for link in config.links_to(history.unmatched(hide)) {
    warn("{options.config.path()}", "nothing to hide at {link}")
  }

  // This is the last use of `listed`, which is then freed before the record is encoded.
  rows = reports.rows(findings, history.files, listed, feed)

  save_record(history, record_path, out, report_path)
  forget_contents(history.files, kept) catch e {
    warn("{kept}", "couldn't remove old contents: {e.reason}")
  }

  io.save_or_print(out, add => add(atom.write(config.title, config.url, feed)))
  if report_path is some(path) { save_report(rows, path) }
  if down.is_empty() { 0 } else { 4 }
}

spec fn keeps_to(feed: [Article], config: Config) -> Bool {
  feed.size <= config.max_entries and every blog: Text {
    feed.count(article => article.home.blog == blog) <= config.max_per_blog
  }
}

spec fn hides_all(feed: [Article], config: Config) -> Bool {
  every article in feed {
    every address in article.addresses {
      every link in config.hide { links.clean(link) != entries.unscoped(address) }
    }
  }
}

fn report(exit_code: u8, message: Str) -> u8 {
  io.report(exit_code, "onefeed: {system.unquoted_line(message)}")
}

fn warn(file: Str, message: Str) { _ = report(0, "{file}: warning: {message}") }

fn main() -> u8 {
  options = cli.read<Options>("onefeed") catch e { return cli.report(e) }
  run(options) catch e {
    match e {
      Failure(:bad_input(message)) => report(1, message)
      Failure(:bad_usage(message)) => report(2, message)
      io.Error(error) => report(3, error.unquoted())
    }
  }
}
