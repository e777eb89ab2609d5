// Reposts that change their links later.
import ../entries { Entry }
import ../record { Record }
import ../samples { day }
import ./drawn { Few, Pick, Picks, Run, Several, original }
import ./helpers { feed_after, post, reloaded, roomy, shown_after }

// A record in which blog c has reposted a's post 1 under that identifier, and b has a post 2.
fn with_repost(identifier: Str) -> Record {
  var record = Record.new()
  _ = feed_after(edit record, [
    post("a", "1", "x", "one", 1),
    post("b", "2", "y", "two", 2),
    post("c", identifier, "x", "pick", 3),
  ])

  record
}

test "a repost stays with its article while it keeps its identifier, and no longer" {
  identifier = each("1", "7")
  var record = with_repost(identifier)
  expect feed_after(edit record, [post("c", identifier, "y", "pick", 3)]) == "1=one"
  expect feed_after(edit record, [post("c", "8", "y", "pick", 3)]) == "2=two"
}

test "an address that a repost gives later leads nowhere, and isn't made ambiguous" {
  var record = with_repost("7")
  moved = post("c", "7", "z", "pick", 3)
  expect feed_after(edit record, [moved]) == "1=one"
  expect feed_after(edit record, [moved, post("c", "8", "z", "own", 4)]) == "8=own 1=one"
  expect feed_after(edit record, [post("b", "9", "z", "pick", 5)]) == "8=own"
}

test "an entry's new address counts once the article has passed to its blog" {
  var record = with_repost("7")
  blogs = Set.of<Text>(["b", "c"])
  expect shown_after(edit record, [post("c", "7", "x", "pick", 3)], blogs) == "c: pick, 3"

  moved = Entry { ..post("c", "7", "z", "pick", 3), is_on_own_site: each(true, false) }
  expect shown_after(edit record, [moved], blogs) == "c: pick, 3"
  expect shown_after(edit record, [post("b", "9", "z", "link", 5)], blogs) == "c: pick, 3"
}

test "an author who corrects a link gets the article from a mirror, and is then found there" {
  var record = Record.new()
  staged = Entry { ..post("a", "1", "staging", "own", 1), is_on_own_site: false }
  expect shown_after(edit record, [staged, post("mirror", "1", "y", "copy", 2)])
    == "mirror: copy, 2"

  corrected = post("a", "1", "x", "own", 1)
  expect shown_after(edit record, [corrected]) == "a: own, 2"
  expect shown_after(edit record, [corrected, post("c", "7", "x", "pick", 3)]) == "a: own, 2"
}

test "articles that pass to their reposts aren't joined by an address that both gave later" {
  var record = with_repost("7")
  _ = feed_after(edit record, [post("mirror", "8", "y", "pick", 3)])
  moved = [post("c", "7", "z", "pick", 3), post("mirror", "8", "z", "pick", 3)]
  for _ in 0..3 {
    feed = record.merge(moved, Set.of<Text>(["c", "mirror"]), roomy, day(100))
    expect feed.map(article => copy article.id) == ["2", "1"]
  }
}

data Edition { posts: List<Several>, picks: Picks }
type Editions = List<Edition> where it.size <= 6

// Expects the posts that are listed or picked, each once, under its own id and in its own words.
// Only a post whose blog has left the config is in the words of a pick.
fn expect_posts(edit record: Record, posts: [Several], picks: [Pick], left: Few? = none) {
  own = posts.filter(number => number % 4 != left)
  picked = picks.filter(pick => pick.blog != left)
  listed =
    own.map(number => original(number)) + picked.map(pick => pick.linking_to(pick.later_link))
  expected = Set.of(own + picked.map(pick => pick.post)).map(number => {
    ("post {number}", if number % 4 == left { "pick" } else { "original {number}" })
  })

  blogs = Run { listing: [], taken_out: left }.blogs()
  for _ in 0..2 {
    record = reloaded(record)
    feed = record.merge(listed, blogs, roomy, day(100))
    expect feed.map(one => (copy one.id, copy one.revision.title.text)).sorted()
      == expected.sorted()
  }
}

test "whatever reposts link to later, each post is in the feed once, under its own id" (
  editions: Editions,
  left: Few,
) {
  var record = Record.new(), published = Set<Several>(), seen = Set<Text>(), picks = List<Pick>()
  for edition in editions {
    published.extend(edition.posts)
    drawn = edition.picks
      .filter(pick => published.has(pick.post) and pick.blog != pick.post % 4)
      .map(pick => if seen.has(pick.identifier()) {
        pick
      } else {
        Pick { ..pick, later_link: pick.post }
      })

    // Each earlier pick moves to the next address, or leaves its file after the last.
    moved =
      picks.filter_map(pick => Pick { ..pick, later_link: try Several.of(pick.later_link + 1) })
    picks = drawn + moved
    seen.extend(picks.map(pick => pick.identifier()))
    expect_posts(edit record, edition.posts, picks)
  }

  // Articles then pass to the picks' blogs, and the posts that were yet to come are published.
  expect_posts(edit record, published.keys(), picks, left)
  expect_posts(edit record, [0, 1, 2, 3, 4, 5, 6], picks, left)
}
