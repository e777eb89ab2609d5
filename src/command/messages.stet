// What the command prints on standard error.
part of main

import system
import ../record { Backdated }

// Returns the exit code that it's given.
fn print_message(exit_code: u8, message: Str) -> u8 {
  io.report(exit_code, "onefeed: {system.unquoted_line(message)}")
}

fn warn(file: Str, message: Str) { _ = print_message(0, "{file}: warning: {message}") }

// Returns the names of the files that are down.
fn warn_of_down_files(findings: [Finding], states: FileStates) -> Set<Text> {
  var down = Set<Text>()
  for finding in findings {
    problem = finding.problem() else continue
    since = states.of(finding.source).down_since else panic("each finding was noted")
    warn(finding.source.file, "down since {since}: {problem.reason}")
    down.add(finding.source.file)
  }

  down
}

// A file that's `down` has had its one warning.
fn warn_of_backdated_copies(copies: [Backdated], down: Set<Text>) {
  for ignored in copies {
    if not down.has(ignored.file) {
      warn(ignored.file, "ignored a backdated copy of {ignored.id}")
    }
  }
}

fn warn_of_unmatched_links(unmatched: Set<Text>, config_path: Path) {
  for link in unmatched { warn("{config_path}", "nothing to hide at {link}") }
}
