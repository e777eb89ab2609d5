// Which blog an article belongs to, and that it shows that blog's words.
import ../entries { Entry, Revision }
import ../links { Address }
import ../record { Record, articles_in }
import ../samples { day }
import ../selection { Limits }
import ./drawn { Few, Runs, Several }
import ./helpers {
  answers_to, everyone, expect_same_again, feed_after, post, reloaded, roomy, shown_after,
}

test "a copy counts against the original's blog" {
  var record = Record.new()
  posts = [
    post("a", "1", "x", "one", 1),
    post("a", "2", "y", "two", 2),
    post("b", "3", "x", "one", 4),
    post("b", "4", "z", "own", 0),
  ]

  expect feed_after(edit record, posts, Limits { max_entries: 9, max_per_blog: 1 }) == "2=two 4=own"
}

test "an old copy doesn't take over when the original leaves its blog's file" {
  var record = Record.new()
  _ = feed_after(edit record, [post("a", "1", "x", "second", 2), post("b", "1", "x", "first", 2)])
  expect feed_after(edit record, [
    post("a", "2", "y", "new", 5),
    post("b", "1", "x", "first, new footer", 2),
  ]) == "2=new 1=second"
}

test "an article that passes to a blog shows its latest copy, though its file now has an older" {
  var record = Record.new()
  expect shown_after(edit record, [post("a", "1", "x", "own", 1), post("b", "1", "x", "new", 5)])
    == "a: own, 1"

  older = Entry { ..post("b", "1", "x", "old", 3), file: each("b.xml", "archive.xml") }
  expect shown_after(edit record, [older], Set.of<Text>(["b"])) == "b: new, 5"
  expect shown_after(edit record, [post("a", "1", "x", "own", 1), older]) == "a: own, 5"
}

test "a blog that has left the config can't take an article that turns out to be its own" {
  var record = Record.new()
  var posts = [post("gone", "1", "x", "text", 1), post("a", "2", "y", "text", 2)]
  if each(true, false) { posts.reverse() }
  _ = record.merge(posts, everyone.union(Set.of<Text>(["gone"])), roomy, day(100))

  feed = record.merge([post("b", "1", "y", "text", 3)], everyone, roomy, day(100))
  expect feed.map(article => copy article.home.blog) == ["a"]
}

test "joined articles show the winning blog's copy, and take no date from the others" {
  var record = Record.new()
  own = Entry { ..post("a", "3", "z", "own", 1), changed: day(each(2, 6)) }
  _ = feed_after(edit record, [
    post("b", "1", "x", "teaser", 4),
    post("c", "2", "y", "repost", 3),
    own,
  ])
  _ = feed_after(edit record, [post("c", "2", "y", "repost, edited", 9)])

  link = Entry { ..post("mirror", "1", "y", "link", 8), addresses: [Address("y"), Address("z")] }
  expect shown_after(edit record, [link])
    == if own.changed == day(6) { "a: own, 6" } else { "a: own, 4" }
}

test "an article stays with a blog in the config, unless another has better grounds" (runs: Runs) {
  var record = Record.new()
  for today, run in runs {
    before = articles_in(record)
    for article in record.merge(run.listed(), run.blogs(), roomy, day(today)) {
      expect run.blogs().has(article.home.blog)

      // When several turn out to be one, it can only stay with one of their blogs.
      homes = before.filter(was => answers_to(article, was.id)).map(was => copy was.home)
      staying = homes.filter(home => run.blogs().has(home.blog))
      expect staying.all(home => article.home.rank() <= home.rank())
      expect staying.has(article.home) or staying.all(home => article.home.rank() < home.rank())
    }
  }
}

// Each text says who wrote it and when, so the right one can be told from the listings alone.
test "under a blog's name is the latest that it wrote, however articles join or pass" (runs: Runs) {
  var record = Record.new(), ever_listed = List<Entry>()
  for run in runs {
    listed = run.listed().filter_map(entry => Entry {
      ..entry,
      revision: samples.entry("", "", "{entry.blog} at {try entry.changed}", none).revision,
    })

    ever_listed.extend(listed)
    record = reloaded(record)
    for article in record.merge(listed, run.blogs(), roomy, day(100)) {
      own = ever_listed
        .filter(entry => entry.blog == article.home.blog)
        .filter(entry => answers_to(article, entry.identifier))

      expect own.max_by(entry => entry.changed else Moment.epoch())?.revision == article.revision
    }
  }
}

data Carried { blog: Few, version: Several }
type Carryings = List<List<Carried>> where it.size <= 6

test "whoever carries whichever versions, its own blog's latest is shown" (runs: Carryings) {
  var record = Record.new(), latest = [-1; 4]
  for copies in runs {
    if copies.is_empty() { continue }
    listed = copies.map(one => post("{one.blog}", "1", "x", "{one.version}", Int(one.version)))
    for one in copies { latest[one.blog] = max(latest[one.blog], one.version) }
    shown = feed_after(edit record, listed)
    expect shown
      == "1={latest[articles_in(record)[0].home.blog.to_int() else panic("it's a number")]}"
  }
}

// The blogs' home pages. The addresses are spread among their sites and another host.
const home_pages: List<Text> = ["x.example", "x.example/a", "x.example/a/b", "x.example/a"]

fn nested(entry: Entry) -> Entry {
  number = entry.addresses.first().map(one => "{one}".to_int() else panic("it's a number"))
  page = number.map(n => "{if n == 6 { "y.example" } else { home_pages[n % 3] }}/{n}")
  home = home_pages[entry.blog.to_int() else panic("it's a number")]
  Entry {
    ..entry,
    addresses: [page].filter_map(one => Address(try one)),
    is_on_own_site: page?.starts_with("{home}/") == true,
    revision: Revision { ..entry.revision, link: page.map(one => "https://{one}") },
  }
}

fn home_size(blog: Str) -> Size { home_pages[blog.to_int() else panic("it's a number")].size }

test "where sites are nested, a link is only grounds for the nearest, and a second run agrees" (
  runs: Runs,
) {
  var record = Record.new()
  record.note_sites(Map.of([0, 1, 2, 3], n => ("{n}", Set.of([Address(home_pages[n])]))))
  for today, run in runs {
    listed = run.listed().map(entry => nested(entry))
    before = articles_in(record)
    feed = record.merge(listed, run.blogs(), roomy, day(today))
    for article in feed {
      own = listed.filter(entry => answers_to(article, entry.identifier))
      if before.any(was => answers_to(article, was.id)) { continue }

      // Of a new article's copies that all have one link, a nearest one wins.
      if own.all(entry => entry.revision.link == own[0].revision.link) {
        nearest = own.filter(entry => entry.is_on_own_site).map(one => home_size(one.blog)).max()
        expect nearest is none or nearest == home_size(article.home.blog)
      }
    }

    _ = expect_same_again(record, feed, listed, run.blogs(), roomy, day(today + 1))
  }
}
