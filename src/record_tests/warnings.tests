// Which backdated copies are warned of.
import ../entries { Entry, Revision }
import ../record { Backdated, Record }
import ../samples { day }
import ../selection { Limits }
import ./drawn { Fetches }
import ./helpers { everyone, feed_after, post, roomy }

// Returns the backdated copies of a run as "file:id" words. The feed has room for one article.
fn warnings_after(edit record: Record, listed: [Entry]) -> Text {
  _ = feed_after(edit record, listed, Limits { max_entries: 1, max_per_blog: 1 })
  record.backdated(listed).map(ignored => "{ignored.file}:{ignored.id}").join(" ")
}

test "a backdated copy is named once, by its best file and its article's identifier" {
  var record = Record.new()
  newest = post("b", "2", "y", "newest", 9)
  expect warnings_after(edit record, [post("a", "1", "x", "first", 5), newest]) == ""

  older = post("a", "new id", "x", "older", 2)
  best = Entry { ..post("a", "new id", "x", "corrected", 4), file: "second.xml" }
  listed = [
    older,
    best,
    Entry { ..best, file: "third.xml" },
    post("c", "7", "x", "pick", 6),
    newest,
  ]
  expect warnings_after(edit record, listed) == "second.xml:1"
  expect warnings_after(edit record, listed) == "second.xml:1"
}

test "there's no warning for the text that's shown, a repost, or a copy that lost" {
  var record = Record.new()
  archived = Entry { ..post("a", "1", "x", "old", 1), file: "archive.xml" }
  expect warnings_after(edit record, [
    post("a", "1", "x", "new", 5),
    archived,
    post("c", "7", "x", "pick", 6),
  ]) == ""
  expect warnings_after(edit record, [post("a", "1", "x", "new", 4)]) == ""
  expect warnings_after(edit record, [post("c", "7", "x", "pick, edited", 5)]) == ""
  expect warnings_after(edit record, [archived]) == ""
  expect warnings_after(edit record, [Entry { ..archived, file: "a.xml" }]) == "a.xml:1"
}

test "a best copy that isn't shown is warned of, unless it has lost to another file" (
  fetches: Fetches,
) {
  var record = Record.new(), latest_date = day(-1)
  var ever_outranked = Set<(Text, Revision)>()
  for today, fetch in fetches {
    listed = fetch.listed()
    [article] = record.merge(listed, everyone, roomy, day(today)) else continue
    date = listed.filter_map(entry => entry.changed).max()
    best = listed.first_where(entry => entry.changed == date) else panic("one has that date")

    warnings = record.backdated(listed)
    if best.revision == article.revision or (date else latest_date) >= latest_date {
      expect warnings.is_empty()
    } else if not ever_outranked.has((best.file, best.revision)) {
      expect warnings == [Backdated { file: best.file, id: "1" }]
    }

    for entry in listed {
      if entry.changed is some(given) and given <= day(today) {
        latest_date = max(latest_date, given)
      }

      if entry.revision == best.revision { continue }
      ever_outranked.add((entry.file, entry.revision))

      // The copy that has just lost is no news once it's the only one left.
      var later = copy record
      _ = later.merge([entry], everyone, roomy, day(today))
      expect later.backdated([entry]).is_empty()
    }
  }
}
