// Tells the operator how each file fared in a run.
import json { Json }
import ./articles { Article }
import ./entries { Entry }
import ./file_states { FileStates, Finding }

pub type Status = ok | held | absent

pub data Row {
  blog: Text,
  file: Text,
  status: Status,
  problem: Text?,
  down_since: Moment?,
  entries: Int,  // how many it lists, or its last good contents do
  shown: Int,    // how many articles in the feed it lists, of those that belong to its blog
}

pub Row is Json { writes_null = true }

// `states` has taken in the findings, and `feed` is what came of merging `listed`.
pub fn rows(
  findings: [Finding],
  states: FileStates,
  listed: [Entry],
  feed: [Article],
) -> List<Row> {
  positions = articles.positions(feed)
  var counts = Map<Text, Int>(), shown = Map<Text, Set<Size>>()
  for entry in listed {
    counts.increment(entry.file)
    if positions.get(entry.identifier) is some(at) and feed[at].home.blog == entry.blog {
      shown.get_or_insert(entry.file, Set()).add(at)
    }
  }

  findings.map(finding => {
    source = finding.source
    state = states.of(source)
    Row {
      blog: source.blog,
      file: source.file,
      status: match finding.outcome {
        :good(_) => :ok
        :down(_) => if state.last_good is none { :absent } else { :held }
      },
      problem: finding.problem()?.reason,
      down_since: state.down_since,
      entries: counts.get(source.file) else 0,
      shown: shown.get(source.file)?.size else 0,
    }
  })
}
