// Reads the blogs' files, with last good contents in place of those that are down.
part of main

import ../decoding { NotAFeed }
import ../entries { Entry, Feed, Source }
import ../file_states { FileStates, Finding, Problem }
import ../sites { Site }

// The entries and the findings are both in the config's order.
data Inputs {
  listed: List<Entry> = [],
  sites: Map<Text, Site> = Map(),
  findings: List<Finding> = [],
  unsaved: Map<Text, List<u8>> = Map(),  // by digest, the good contents that have yet to be saved
}

fn Inputs.add(edit self, blog: Text, take feed: Feed) {
  @sites.get_or_insert(blog, Set()).add_all(feed.site)
  @listed.append(take feed.entries)
}

fn read_inputs(
  config: Config,
  keep_going: Bool,
  states: FileStates,
  last_good_folder: Path,
) -> Inputs {
  // Nothing stands in without --keep-going, and only what the record names for that very file.
  claim before stand_in(source, _, digest) { keep_going and states.of(source).last_good == digest }

  var inputs = Inputs {}
  for saved in config.feeds {
    source = Source { blog: saved.blog, file: saved.name(), url: saved.url }
    last_good = states.of(source).last_good
    (bytes, feed) = read_feed(saved.file, source) catch problem {
      if not keep_going { fail Failure.bad_input(problem.message) }
      inputs.findings.push(Finding { source, outcome: :down(problem) })
      if last_good is some(digest) {
        inputs.add(source.blog, stand_in(source, last_good_folder, digest))
      }

      continue
    }

    for warning in feed.warnings { warn(source.file, warning) }
    inputs.add(source.blog, feed)

    // Only a saved record shows that they've reached the disk, and they may be damaged since.
    digest = file_states.digest(bytes)
    is_saved = last_good == digest and has_contents(last_good_folder, digest, bytes)
    if not is_saved { inputs.unsaved[digest] = bytes }
    inputs.findings.push(Finding { source, outcome: :good(digest) })
  }

  problems = inputs.findings.filter_map(finding => finding.problem())
  if problems.size == config.feeds.size and problems.first() is some(first) {
    fail Failure.bad_input(first.message)
  }

  inputs
}

fn read_feed(path: Path, source: Source) -> (List<u8>, Feed) {
  bytes = io.read(path) catch e { fail Problem { reason: "{e.reason}", message: e.unquoted() } }
  feed = entries.read(source, bytes) catch NotAFeed(e) {
    fail Problem { reason: e.reason, message: "{source.file}: {e.reason}" }
  }

  (bytes, feed)
}
