// Which text is shown when two of one blog's articles turn out to be one.
import ../entries { Entry }
import ../links { Address }
import ../record { Record }
import ../samples { day }
import ./helpers { everyone, feed_after, post, roomy, shown_after }

test "of one blog's joined articles, a repost's date doesn't make the older text look newer" {
  var record = Record.new()
  _ = feed_after(edit record, [post("b", "1", "x", "teaser", 9)])
  _ = feed_after(edit record, [post("a", "1", "x", "old", 1), post("a", "2", "y", "new", 2)])
  expect shown_after(edit record, [post("c", "1", "y", "link", 10)]) == "a: new, 9"
}

test "of one blog's joined articles, a repost's date doesn't make an older edit look newer" {
  var record = Record.new()
  _ = feed_after(edit record, [post("b", "1", "x", "teaser", 9)])
  _ = feed_after(edit record, [post("a", "1", "x", "old", 1), post("a", "2", "y", "new", 3)])
  expect shown_after(edit record, [post("a", "1", "x", "edited", 2)]) == "a: edited, 100"
  expect shown_after(edit record, [post("c", "1", "y", "link", 10)]) == "a: new, 100"
}

test "of one blog's joined articles, an undated edit is as late as the run that noticed it" {
  var record = Record.new()
  var posts = [post("a", "1", "x", "old", 1), post("a", "2", "y", "other", 5)]
  if each(true, false) { posts.reverse() }
  _ = feed_after(edit record, posts)
  _ = feed_after(edit record, [post("a", "1", "x", "edited", 1)])
  expect shown_after(edit record, [post("c", "1", "y", "link", 10)]) == "a: edited, 100"
}

test "an edit in the run that joins one blog's articles is no earlier than either of them" {
  var record = Record.new()
  _ = feed_after(edit record, [
    post("a", "1", "x", "dated", 1),
    post("a", "2", "y", "undated", none),
  ])
  expect shown_after(edit record, [post("a", "1", "y", "edited", 5)]) == "a: edited, 100"
}

test "an archive's copy doesn't undo an undated edit once its article is joined with another" {
  var record = Record.new()
  archived = Entry { ..post("a", "1", "x", "old", 1), file: "archive.xml" }
  _ = feed_after(edit record, [
    post("a", "1", "x", "new", 1),
    archived,
    post("a", "2", "y", "new", none),
  ])
  expect feed_after(edit record, [archived, post("c", "1", "y", "link", 2)]) == "1=new"
}

test "of two posts in one file that were joined, the one that's left is shown" {
  var record = Record.new()
  (kept, withdrawn) = (post("a", "1", "x", "kept", 1), post("a", "2", "y", "withdrawn", 1))
  _ = feed_after(edit record, [kept, post("a", "2", "y", "draft", 1)])
  _ = feed_after(edit record, [kept, withdrawn])

  link = Entry { ..post("c", "3", "x", "link", 2), addresses: [Address("x"), Address("y")] }
  _ = feed_after(edit record, [kept, withdrawn, link])
  expect feed_after(edit record, [kept]) == "1=kept"
}

test "joined articles show their blog's later text, until it goes back to one of either's" {
  var record = Record.new(), ids = [("1", "x"), ("2", "y")]
  if each(true, false) { ids.reverse() }
  for today, text in ["first", "second", "third", "fourth"] {
    (id, address) = ids[today % 2]
    _ = record.merge([post("a", id, address, text, none)], everyone, roomy, day(today))
  }

  expect shown_after(edit record, [post("c", "1", "y", "link", none)]) == "a: fourth, 3"
  earlier = each("first", "second", "third")
  expect shown_after(edit record, [post("a", "1", "x", earlier, none)]) == "a: {earlier}, 100"
}

test "joining a blog's articles doesn't bring back the earlier text while it lists the later" {
  var record = Record.new()
  earlier = Entry { ..post("a", "1", "x", "earlier", 1), file: "second.xml" }
  later = post("a", "2", "y", "later", 1)
  _ = feed_after(edit record, [earlier, post("a", "2", "y", "draft", 1)])
  _ = feed_after(edit record, [earlier, later])

  expect feed_after(edit record, [earlier, later, post("c", "1", "y", "link", 2)]) == "1=later"
  expect feed_after(edit record, [earlier, later]) == "1=later"
  expect feed_after(edit record, [earlier]) == "1=later"
}

test "if a blog lists only the earlier of its joined articles' texts, that has come back" {
  var record = Record.new()
  _ = feed_after(edit record, [post("a", "1", "x", "earlier", 1), post("a", "2", "y", "draft", 1)])
  _ = feed_after(edit record, [post("a", "2", "y", "later", 1)])
  expect feed_after(edit record, [post("a", "1", "y", "earlier", 1)]) == "1=earlier"
}

test "an edit that's undone in the run of a join is still an edit" {
  var record = Record.new()
  mistake = post("a", "1", "x", "mistake", 1)
  _ = feed_after(edit record, [post("a", "1", "x", "first", 1)])
  _ = feed_after(edit record, [mistake, post("a", "2", "y", "other", 1)])
  expect feed_after(edit record, [
    post("a", "1", "y", "first", 1),
    Entry { ..mistake, file: "archive.xml" },
  ]) == "1=first"
}

test "of a blog's joined articles with one date, the one that it still lists is shown" {
  var record = Record.new()
  _ = feed_after(edit record, [post("a", "1", "x", "withdrawn", 1)])
  _ = feed_after(edit record, [post("a", "2", "y", "posted again", 1)])
  expect feed_after(edit record, [
    post("a", "2", "y", "posted again", 1),
    post("c", "1", "y", "link", 2),
  ]) == "1=posted again"
}
