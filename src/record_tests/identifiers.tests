// Which entries are one article, and the identifier that it keeps.
import ../links { Address }
import ../record { Record, articles_in }
import ../samples { day }
import ../selection { Limits }
import ./drawn { Drawn, History, entries_of }
import ./helpers { answers_to, everyone, feed_after, post, roomy, tight }

test "a syndicated article appears once, in the original's words and under its id" {
  var record = Record.new()
  expect feed_after(edit record, [
    post("mirror", "m", "x", "revised", 3),
    post("a", "1", "x", "first", 1),
  ]) == "1=first"
}

test "an article keeps its identifier as its id, its address and its text change" {
  var record = Record.new()
  expect feed_after(edit record, [post("a", "1", "x", "first", 1)]) == "1=first"
  expect feed_after(edit record, [post("a", "2", "x", "second", 2)]) == "1=second"
  expect feed_after(edit record, [post("a", "2", "y", "third", 3)]) == "1=third"
  expect feed_after(edit record, []) == ""
  expect feed_after(edit record, [post("b", "3", "x", "first", 1)]) == "1=third"
}

test "matching titles don't merge" {
  var record = Record.new()
  expect feed_after(edit record, [post("a", "1", "x", "Hi", 1), post("b", "2", "y", "Hi", 1)])
    == "1=Hi 2=Hi"
}

test "when two articles turn out to be one, the published identifier lasts" {
  var record = Record.new()
  posts = [post("a", "1", "x", "older", 1), post("b", "2", "y", "newer", 2)]
  is_roomy = each(true, false)
  _ = feed_after(
    edit record,
    posts,
    if is_roomy { roomy } else { Limits { max_entries: 1, max_per_blog: 1 } },
  )

  expected = if is_roomy { "1=older" } else { "2=older" }
  expect feed_after(edit record, posts + [post("c", "1", "y", "older", 1)]) == expected
  expect feed_after(edit record, posts) == expected
}

test "an article is still known by the addresses of one that it was joined with" {
  var record = Record.new()
  _ = feed_after(edit record, [post("a", "1", "x", "text", 1), post("b", "2", "y", "text", 2)])
  expect feed_after(edit record, [post("b", "2", "x", "text", 2)]) == "1=text"
  expect feed_after(edit record, [post("c", "3", "y", "text", 3)]) == "1=text"
}

test "a post that has only ever been hidden doesn't take a published one's identifier" {
  var record = Record.new()
  posts = [post("a", "1", "x", "older", 1), post("b", "2", "y", "newer", 2)]
  _ = record.merge(posts, everyone, roomy, day(100), Set.of([Address("x")]))
  expect feed_after(edit record, posts + [post("c", "1", "y", "older", 1)]) == "2=older"
}

test "every listed entry is in the feed exactly once, given room" (history: History) {
  var record = Record.new()
  for today, listing in history {
    listed = entries_of(listing)
    feed = record.merge(listed, everyone, roomy, day(today))
    expect listed.all(entry => feed.count(article => answers_to(article, entry.identifier)) == 1)
    expect feed.all(article => listed.any(entry => answers_to(article, entry.identifier)))
    expect Set.of(feed.map(article => copy article.id)).size == feed.size
  }
}

test "a published id lasts, unless it gives way to another published one" (history: History) {
  var record = Record.new(), published = Set<Text>()
  for today, listing in history {
    feed = record.merge(entries_of(listing), everyone, tight, day(today))
    for id in published {
      [heir] =
        articles_in(record).filter(article => answers_to(article, id)) else panic("{id} is lost")
      expect published.has(heir.id)
    }

    for article in feed { published.add(article.id) }
  }
}

test "titles never affect which articles there are" (history: History) {
  var varied = Record.new(), uniform = Record.new()
  for today, listing in history {
    same_titles = listing.map(drawn => Drawn { ..drawn, text: 0 })
    expect varied.merge(entries_of(listing), everyone, roomy, day(today)).map(one => copy one.id)
      == uniform.merge(entries_of(same_titles), everyone, roomy, day(today)).map(one => copy one.id)
  }
}
