// The state folder, which has the record and the last good contents that it names.
part of main

fn Options.record_path(self) -> Path { "{@state.path()}/record.json" }

fn Options.last_good_folder(self) -> Path { "{@state.path()}/last-good" }

// Waits until no other run has the folder, which this one then has until the result is dropped.
fn take_turn(state: Path) -> io.Lock {
  io.make_folders(state)
  io.lock("{state}/")
}

// Only a missing record means a first run. Starting afresh after damage would change identifiers.
fn load_record(path: Path) -> Record {
  saved = io.read(path) catch e {
    if e.reason is :missing { return Record.new() }
    fail Failure.bad_input(e.unquoted())
  }

  var history = json.decode_saved<Record>(saved) catch e { fail Failure.bad_input("{path}: {e}") }
  history.renew_addresses()
  history
}

// Saves the record, and then removes the contents that it no longer names.
fn save_state(history: Record, options: Options) {
  save_record(history, options.record_path(), options.out?.path(), options.report?.path())
  forget_contents(history.files, options.last_good_folder()) catch e {
    warn("{options.last_good_folder()}", "couldn't remove old contents: {e.reason}")
  }
}

fn save_record(history: Record, path: Path, out: Path?, report_path: Path?) {
  claim if succeeds { io.save returned _ }

  // No output will be written over it. A link to a file can only be told once the file exists.
  claim before io.is_same_file(_, _) { io.save returned _ }
  claim if succeeds and out is some(feed) { io.is_same_file(feed, path) returned false }
  claim if succeeds and report_path is some(rows) { io.is_same_file(rows, path) returned false }

  io.save(path, json.pretty(json.encode(history)) + "\n")
  if out is some(feed) and io.is_same_file(feed, path) {
    fail Failure.bad_usage("--out is a link to the record")
  }

  if report_path is some(rows) and io.is_same_file(rows, path) {
    fail Failure.bad_usage("--report is a link to the record")
  }
}
