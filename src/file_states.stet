// What the record remembers of each file in the config, for the runs in which it's down.
import codec
import json { Json }
import sha256
import ./entries { Source }

// Why a file is down, and the message that names it too, for a run that it stops.
pub data Problem { reason: Text, message: Text }

// What a run found of one file. Contents are known by their digest.
pub data Finding { source: Source, outcome: Outcome }
pub type Outcome = good(contents: Text) | down(Problem)

pub fn Finding.problem(self) -> Problem? {
  if @outcome is :down(problem) { problem } else { none }
}

// A URL may hold a password, which the record mustn't.
data Key { blog: Text, file: Text, url_digest: Text }

fn key_of(source: Source) -> Key {
  Key { blog: source.blog, file: source.file, url_digest: digest(source.url) }
}

pub fn digest(bytes: [u8]) -> Text { codec.hex(sha256.sha256(bytes)) }

pub fn is_digest(text: Str) -> Bool { codec.from_hex(text)?.size == 32 }

// The record has only the digest of the last good contents, which are in a file of that name.
pub data FileState { last_good: Text? = none, down_since: Moment? = none }

pub type FileStates { by_key: Map<Key, FileState> = Map() }

pub FileStates is Json

pub fn FileStates.new() -> FileStates { FileStates {} }

pub fn FileStates.of(self, source: Source) -> FileState {
  @by_key.get(key_of(source)) else FileState {}
}

// The digests of all the last good contents.
pub fn FileStates.needed(self) -> Set<Text> {
  Set.of(@by_key.filter_map((_, state) => state.last_good))
}

// Takes in what a run found of each file in the config, and forgets any other.
pub fn FileStates.note(edit self, findings: [Finding], now: Moment) {
  var noted = Map<Key, FileState>()
  for finding in findings {
    noted[key_of(finding.source)] = @of(finding.source).after(finding, now)
  }

  @by_key = noted
}

fn FileState.after(self, finding: Finding, now: Moment) -> FileState {
  match finding.outcome {
    :good(contents) => FileState { last_good: contents }
    :down(_) => FileState { last_good: @last_good, down_since: @down_since else now }
  }
}
