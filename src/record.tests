import ./samples { day }

const roomy = Limits { max_entries: 99, max_per_blog: 99 }

fn post(blog: Str, identifier: Str, address: Str, text: Str, dated: Int?) -> Entry {
  Entry { ..samples.entry(blog, identifier, text, dated), addresses: [Address(address)] }
}

// Returns the feed as "id=text" words. The record goes through its saved form first.
fn Record.run(edit self, listed: [Entry], limits: Limits = roomy) -> Text {
  self = json.decode_saved<Record>(json.encode(self))
  feed = @merge(listed, limits, day(100))
  feed.map(article => "{article.id}={article.revision.title.text}").join(" ")
}

test "a syndicated article appears once, at its latest revision, under the original's id" {
  var record = Record.new()
  expect record.run([post("mirror", "m", "x", "revised", 3), post("a", "1", "x", "first", 1)])
    == "1=revised"
}

test "an article keeps its identifier as its id, its address and its text change" {
  var record = Record.new()
  expect record.run([post("a", "1", "x", "first", 1)]) == "1=first"
  expect record.run([post("a", "2", "x", "second", 2)]) == "1=second"
  expect record.run([post("a", "2", "y", "third", 3)]) == "1=third"
  expect record.run([]) == ""
  expect record.run([post("b", "3", "x", "first", 1)]) == "1=third"
}

test "matching titles don't merge" {
  var record = Record.new()
  expect record.run([post("a", "1", "x", "Hi", 1), post("b", "2", "y", "Hi", 1)]) == "1=Hi 2=Hi"
}

test "when two articles turn out to be one, the published identifier lasts" {
  var record = Record.new()
  posts = [post("a", "1", "x", "older", 1), post("b", "2", "y", "newer", 2)]
  is_roomy = each(true, false)
  _ = record.run(posts, if is_roomy { roomy } else { Limits { max_entries: 1, max_per_blog: 1 } })

  expected = if is_roomy { "1=newer" } else { "2=newer" }
  expect record.run(posts + [post("c", "1", "y", "older", 1)]) == expected
  expect record.run(posts) == expected
}

test "a copy counts against the original's blog" {
  var record = Record.new()
  posts = [
    post("a", "1", "x", "one", 1),
    post("a", "2", "y", "two", 2),
    post("b", "3", "x", "one", 4),
    post("b", "4", "z", "own", 0),
  ]

  expect record.run(posts, Limits { max_entries: 9, max_per_blog: 1 }) == "2=two 4=own"
}

test "an old copy doesn't take over when the original leaves its blog's file" {
  var record = Record.new()
  _ = record.run([post("a", "1", "x", "second", 2), post("b", "1", "x", "first", 2)])
  expect record.run([post("a", "2", "y", "new", 5), post("b", "1", "x", "first, new footer", 2)])
    == "2=new 1=second"
}

test "of one blog's copies, the latest wins in either order" {
  var record = Record.new(), posts = [post("a", "1", "x", "new", 2), post("a", "1", "x", "old", 1)]
  if each(true, false) { posts.reverse() }
  expect record.run(posts) == "1=new"
}
