// What the record remembers of each file in the config, for the runs in which it's down.
import codec
import json { Json }
import sha256
import ./entries { Source }

// Why a file is down, and the message that names it too, for a run that it stops.
pub data Problem { reason: Text, message: Text }

// What a run found of one file.
pub data Finding { source: Source, problem: Problem? }

// A URL may hold a password, which the record mustn't.
data Key { blog: Text, file: Text, url_digest: Text }

fn key_of(source: Source) -> Key {
  Key { blog: source.blog, file: source.file, url_digest: digest(source.url) }
}

fn digest(bytes: [u8]) -> Text { codec.hex(sha256.sha256(bytes)) }

pub data FileState { down_since: Moment? = none }

pub type FileStates { by_key: Map<Key, FileState> = Map() }

pub FileStates is Json

pub fn FileStates.new() -> FileStates { FileStates {} }

pub fn FileStates.of(self, source: Source) -> FileState {
  @by_key.get(key_of(source)) else FileState {}
}

// Takes in what a run found of each file in the config, and forgets any other.
pub fn FileStates.note(edit self, findings: [Finding], now: Moment) {
  var noted = Map<Key, FileState>()
  for finding in findings {
    noted[key_of(finding.source)] = @of(finding.source).after(finding, now)
  }

  @by_key = noted
}

fn FileState.after(self, finding: Finding, now: Moment) -> FileState {
  if finding.problem is none { return FileState {} }
  FileState { down_since: @down_since else now }
}
