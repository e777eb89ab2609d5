// Keeps --out and --report from overwriting an input, the state folder or each other.
part of main

import file_details

fn refuse_overwriting(options: Options, config: Config) {
  out = options.out?.path()
  if out is some(path) { check_output("--out", path, options, config) }
  if options.report?.path() is some(path) {
    check_output("--report", path, options, config)
    if out is some(other) and names_one_file(path, other) {
      fail Failure.bad_usage("--report and --out name one file")
    }
  }
}

// `option` is the one that names the output. How it's compared with the feeds depends on whether
// one may be down. If it breaks two rules, the order here decides which is reported.
fn check_output(option: Str, out: Path, options: Options, config: Config) {
  if options.keep_going and takes_place_of_feed(out, config.feeds) { refuse_input(option) }
  if io.is_within(out, options.state.path()) {
    fail Failure.bad_usage("{option} can't be in the --state folder")
  }

  needed: [SavedFeed] = if options.keep_going { [] } else { config.feeds }
  look_up_feeds(needed)
  if io.is_same_file(out, options.config.path()) or is_one_of_feeds(out, needed) {
    refuse_input(option)
  }
}

fn refuse_input(option: Str) { fail Failure.bad_usage("{option} is one of the inputs") }

// With --keep-going, the run goes on past a feed that's missing or can't be looked at. An output
// mustn't be written in its place either, so they're compared by where their names lead.
fn takes_place_of_feed(out: Path, feeds: [SavedFeed]) -> Bool {
  feeds.any(saved => names_one_file(out, saved.file))
}

// Without it, such a feed stops the run before anything is written, so only the files that are
// there need comparing.
fn is_one_of_feeds(out: Path, feeds: [SavedFeed]) -> Bool {
  feeds.any(saved => io.is_same_file(out, saved.file))
}

// A feed that can't be looked at is bad input. Comparing it would take it for a failure to write.
fn look_up_feeds(feeds: [SavedFeed]) {
  for saved in feeds {
    _ = io.stat(saved.file) catch e { fail Failure.bad_input(e.unquoted()) }
  }
}

// Neither has to exist, even at the end of a link. A path that can't be looked up leads to no file,
// so only its spelling is compared.
fn names_one_file(first: Path, second: Path) -> Bool {
  {
    if (io.stat(first) else io.stat(second)) is not none { return io.is_same_file(first, second) }

    // Looking into a missing folder makes the runtime complain, so the names are compared first.
    (one, other) = (file_details.resolve_link(first), file_details.resolve_link(second))
    one.name() == other.name() and io.is_within(one, other) and io.is_within(other, one)
  } catch _ {
    "{first}" == "{second}"
  }
}
