// Copies that have lost to another of their blog's files, as an archive's may.
import ../entries { Entry }
import ../record { Record }
import ../samples { day }
import ./drawn { Fetches }
import ./helpers { everyone, feed_after, post, reloaded, roomy, shown_after }

test "an archive's copy doesn't undo an undated edit when the post leaves the current file" {
  var record = Record.new()
  archived = Entry { ..post("a", "1", "x", "old", 1), file: "archive.xml" }
  expect feed_after(edit record, [post("a", "1", "x", "new", 1), archived]) == "1=new"
  expect feed_after(edit record, [archived]) == "1=new"
  expect feed_after(edit record, [archived]) == "1=new"
}

test "an archive's copy doesn't undo an undated edit by missing a run, unless it's redated" {
  var record = Record.new()
  archived = Entry { ..post("a", "1", "x", "old", 1), file: "archive.xml" }
  _ = feed_after(edit record, [post("a", "1", "x", "new", 1), archived])
  _ = feed_after(edit record, [post("a", "1", "x", "new", 1)])
  (date, expected) = each((1, "1=new"), (2, "1=old"))
  expect feed_after(edit record, [Entry { ..archived, changed: day(date) }]) == expected
}

test "an archive's copy doesn't undo an edit by having had a date in the future all along" {
  var record = Record.new()
  archived = Entry { ..post("a", "1", "x", "old", 900), file: "archive.xml" }
  _ = feed_after(edit record, [post("a", "1", "x", "new", 900), archived])
  expect feed_after(edit record, [post("a", "1", "x", "newer", each(1, none))]) == "1=newer"
  expect feed_after(edit record, [archived]) == "1=newer"
}

test "once its date has come, a copy that lost keeps out earlier-dated ones" {
  var record = Record.new()
  (file, expected) = each(("archive.xml", "1=new"), ("a.xml", "1=old"))
  (winner, loser) =
    (post("a", "1", "x", "new", 50), Entry { ..post("a", "1", "x", "old", 50), file })
  _ = record.merge([winner, loser], everyone, roomy, day(10))
  expect feed_after(edit record, [loser, winner]) == expected
  expect feed_after(edit record, [post("a", "1", "x", "older", 1)]) == expected
}

test "an archive's copy doesn't undo an edit because a cache served its text with no date" {
  var record = Record.new()
  archived = Entry { ..post("a", "1", "x", "old", 2), file: "archive.xml" }
  fresh = Entry { ..post("a", "1", "x", "new", 2), file: "fresh.xml" }
  _ = feed_after(edit record, [fresh, archived])
  _ = feed_after(edit record, [fresh, post("a", "1", "x", "old", 1)])
  _ = feed_after(edit record, [post("a", "1", "x", "old", none)])
  expect feed_after(edit record, [archived]) == "1=new"
}

test "a cache's old copy comes back by losing its date, unless it lost to another file" {
  var record = Record.new()
  (file, expected) = each(("fresh.xml", "1=new"), ("a.xml", "1=old"))
  cached = post("a", "1", "x", "old", 1)
  _ = feed_after(edit record, [Entry { ..post("a", "1", "x", "new", 2), file }, cached])
  expect feed_after(edit record, [cached]) == "1=new"
  expect feed_after(edit record, [post("a", "1", "x", "old", none)]) == expected
}

test "an archive's copy of a replaced text is only an edit once it has changed there" {
  var record = Record.new()
  archived = Entry { ..post("a", "1", "x", "old", 1), file: "archive.xml" }
  edited = post("a", "1", "x", "new", 1)
  _ = feed_after(edit record, [post("a", "1", "x", "old", 1), archived])
  expect feed_after(edit record, [edited, archived]) == "1=new"
  if each(true, false) { _ = feed_after(edit record, [edited]) }
  if each(true, false) { expect feed_after(edit record, [archived]) == "1=new" }

  if each(true, false) {
    _ = feed_after(edit record, [Entry { ..edited, file: archived.file }])
    expect feed_after(edit record, [archived]) == "1=old"
  } else {
    expect feed_after(edit record, [Entry { ..archived, changed: day(2) }]) == "1=old"
  }
}

test "an archive's copy doesn't undo an edit by getting the edit's date" {
  var record = Record.new()
  _ = feed_after(edit record, [post("a", "1", "x", "old", 1)])
  archived = Entry { ..post("a", "1", "x", "old", 2), file: "archive.xml" }
  expect feed_after(edit record, [post("a", "1", "x", "new", 2), archived]) == "1=new"
  expect feed_after(edit record, [archived]) == "1=new"
}

test "a copy that lost is only an edit once it reaches another file" {
  var record = Record.new()
  archived = Entry { ..post("a", "1", "x", "old", 1), file: "archive.xml" }
  _ = feed_after(edit record, [post("a", "1", "x", "new", 1), archived])
  _ = feed_after(edit record, [archived])
  expect shown_after(edit record, [post("a", "1", "x", "new", 1)]) == "a: new, 1"
  expect shown_after(edit record, [Entry { ..archived, file: each("a.xml", "moved.xml") }])
    == "a: old, 100"
}

test "an undated edit counts though it reached the blog's second file first" {
  var record = Record.new()
  second = Entry { ..post("a", "1", "x", "new", 1), file: "second.xml" }
  _ = feed_after(edit record, [post("a", "1", "x", "old", 1), second])
  expect feed_after(edit record, [post("a", "1", "x", "new", 1), second]) == "1=new"
}

test "a copy that lost to another file's is no edit when it's the only one left" (
  fetches: Fetches,
) {
  var record = Record.new(), losers = Map<Text, Entry>()
  for today, fetch in fetches {
    listed = fetch.listed()
    [article] = record.merge(listed, everyone, roomy, day(today)) else continue
    for entry in listed {
      _ = losers.swap_remove(entry.file)
      if entry.revision != article.revision
          and listed.any(one => one.revision == article.revision) {
        losers[entry.file] = entry
      }
    }

    for _, loser in losers {
      var later = reloaded(record)
      feed = later.merge([loser], everyone, roomy, day(today + 1))
      expect feed.map(one => (one.revision, one.updated)) == [(article.revision, article.updated)]
    }
  }
}
