// Looks after the folder of last good contents, in which each file is named by its digest.
part of main

import file_trees

// Last good contents are part of the record, so damage to them stops the run too.
fn stand_in(source: Source, last_good_folder: Path, digest: Str) -> Feed {
  claim before entries.read(read_as, bytes) {
    read_as == source and file_states.digest(bytes) == digest
  }

  path: Path = "{last_good_folder}/{digest}"
  context = "the last good contents of {source.file}: {path}"
  bytes = io.read(path) catch e { fail Failure.bad_input("{context}: {e.reason}") }
  if file_states.digest(bytes) != digest { fail Failure.bad_input("{context}: it's damaged") }

  entries.read(source, bytes) catch e { fail Failure.bad_input("{context}: {e.reason}") }
}

fn has_contents(last_good_folder: Path, digest: Str, bytes: [u8]) -> Bool {
  (io.read("{last_good_folder}/{digest}") == bytes) catch _ { false }
}

// New contents go beside the old, so a crash leaves either record with all that it names.
fn save_contents(take unsaved: Map<Text, List<u8>>, last_good_folder: Path) {
  folder = io.Folder.open_or_create(last_good_folder)
  for digest, bytes in unsaved { folder.save(digest, bytes) }
}

// Removes the contents that the record doesn't name, and any that a crash left half saved.
fn forget_contents(states: FileStates, last_good_folder: Path) {
  claim before io.Folder.remove(_, name) {
    every source: Source { states.of(source).last_good != name }
  }

  needed = states.needed()
  folder = io.Folder.open_to_edit(last_good_folder)
  for name in folder.list_names() {
    is_ours = file_states.is_digest(name) or file_trees.is_unfinished(name)
    if is_ours and not needed.has(name) { folder.remove(name, durable: false) }
  }

  folder.sync()
}
