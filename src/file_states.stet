// What the record remembers of each file in the config, for the runs in which it's down.
import codec
import json { Json }
import sha256
import ./entries { Source }

// Why a file is down, and the message that names it too, for a run that it stops.
pub data Problem { reason: Text, message: Text }

// What a run found of one file. Contents are known by their digest.
pub data Finding { source: Source, outcome: Outcome }
pub type Outcome = good(contents: Text) | down(Problem)

pub fn Finding.problem(self) -> Problem? {
  if @outcome is :down(problem) { problem } else { none }
}

// A URL may hold a password, which the record mustn't.
data Key { blog: Text, file: Text, url_digest: Text }

fn key_of(source: Source) -> Key {
  Key { blog: source.blog, file: source.file, url_digest: digest(source.url) }
}

pub fn digest(bytes: [u8]) -> Text { codec.hex(sha256.sha256(bytes)) }

pub fn is_digest(text: Str) -> Bool { codec.from_hex(text)?.size == 32 }

// The record has only the digest of the last good contents, which are in a file of that name.
pub data FileState { last_good: Text? = none, down_since: Moment? = none }

pub type FileStates { by_key: Map<Key, FileState> = Map() }

pub FileStates is Json

pub fn FileStates.new() -> FileStates { FileStates {} }

pub fn FileStates.of(self, source: Source) -> FileState {
  @by_key.get(key_of(source)) else FileState {}
}

// The digests of all the last good contents.
pub fn FileStates.needed(self) -> Set<Text> {
  claim every source: Source {
    if @of(source).last_good is some(contents) { result.has(contents) }
  }

  Set.of(@by_key.filter_map((_, state) => state.last_good))
}

// Takes in what a run found of each file in the config, and forgets any other.
pub fn FileStates.note(edit self, findings: [Finding], now: Moment) {
  // A file that's read has new contents. One that's down keeps its old ones, and its first time.
  claim every finding in findings {
    if every other in findings { other.source.file != finding.source.file or other == finding } {
      follows(@of(finding.source), (old self).of(finding.source), finding.outcome, now)
    }
  }

  claim every source: Source {
    @of(source) == FileState {} or any finding in findings { is_same(finding.source, source) }
  }

  // No file is ever given contents that were read under another blog, file name or URL.
  claim every source: Source {
    if @of(source).last_good is some(contents) {
      (old self).of(source).last_good == contents or any finding in findings {
        is_same(finding.source, source) and finding.outcome == :good(contents)
      }
    }
  }

  var noted = Map<Key, FileState>()
  for at, finding in findings {
    invariant every done in findings[..at] { noted.has(key_of(done.source)) }
    invariant every key, state in noted {
      any done in findings[..at] {
        key == key_of(done.source) and follows(state, @of(done.source), done.outcome, now)
      }
    }

    noted[key_of(finding.source)] = @of(finding.source).after(finding, now)
  }

  @by_key = noted
}

spec fn is_same(one: Source, other: Source) -> Bool {
  one.blog == other.blog and one.file == other.file and digest(one.url) == digest(other.url)
}

spec fn follows(state: FileState, was: FileState, outcome: Outcome, now: Moment) -> Bool {
  if outcome is :good(contents) {
    return state.last_good == contents and state.down_since is none
  }

  state.last_good == was.last_good
    and state.down_since == if was.down_since is none { now } else { was.down_since }
}

fn FileState.after(self, finding: Finding, now: Moment) -> FileState {
  match finding.outcome {
    :good(contents) => FileState { last_good: contents }
    :down(_) => FileState { last_good: @last_good, down_since: @down_since else now }
  }
}
