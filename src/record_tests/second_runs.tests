// Running again on unchanged files.
import ../record { Record }
import ../samples { day }
import ./drawn { Fetch, History, Runs, Several, entries_of }
import ./helpers { everyone, expect_same_again, roomy, tight }

// Run n is on day n, so some of the drawn dates are in the future, and pass between two runs.
test "running again gives the same feed, at any later time" (history: History, delay: Several) {
  var record = Record.new()
  for today, listing in history {
    feed = record.merge(entries_of(listing), everyone, tight, day(today))
    _ = expect_same_again(record, feed, entries_of(listing), everyone, tight, day(today + delay))
  }
}

test "running again gives the same feed, however articles pass between blogs" (runs: Runs) {
  var record = Record.new()
  for today, run in runs {
    feed = record.merge(run.listed(), run.blogs(), roomy, day(today))
    _ = expect_same_again(record, feed, run.listed(), run.blogs(), roomy, day(today + 1))
  }
}

// Two fetches in one run give a file two copies of the post.
type DoubleFetches = List<(Fetch, Fetch?)> where it.size <= 30

test "running again changes nothing, however texts go back and forth" (runs: DoubleFetches) {
  var record = Record.new()
  for today, (fetch, extra) in runs {
    listed = fetch.listed() + (extra?.listed() else [])
    feed = record.merge(listed, everyone, roomy, day(today))
    _ = expect_same_again(record, feed, listed, everyone, roomy, day(today + 2))
  }
}
