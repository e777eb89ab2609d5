import ./entries { Prose }
import ./origins
import ./samples { day, entry, first_seen }

const blogs = Set.of<Text>(["home", "mirror", "another"])

// An article that the blog "home" dated on day 1, and that was first seen on day 10.
fn original(dated: Int? = 1) -> Article {
  var article = first_seen(entry("home", "id", "first", dated))
  article.take_in("home", "first", dated, today: 10)
  article
}

fn Article.take_in(edit self, blog: Str, text: Str, dated: Int?, today: Int = 20) {
  @see(entry(blog, "id", text, dated), day(today))
  @revise()
}

fn Article.shows(self, text: Str, updated: Int) -> Bool {
  @revision.title.text == text and @updated == day(updated)
}

test "a later revision wins only from the article's blog, and an old copy doesn't undo it" {
  var article = original()
  article.take_in("mirror", "second", 3)
  expect article.shows("first", 1)

  article.take_in("home", "second", 3)
  expect article.shows("second", 3) and article.published == day(1)

  article.take_in(each("home", "mirror", "another"), "first", 1)
  expect article.shows("second", 3)
}

test "an edit with no new date counts from when it's noticed, and only once" {
  dated: Int? = each(1, none)
  var article = original(dated)
  article.take_in("home", "second", dated, today: 20)
  article.take_in("home", "second", dated, today: 30)
  expect article.shows("second", 20)
}

// Whether `second` is shown when it follows `first` with no new date, and counts as an edit.
fn is_shown_as_edit(first: Revision, second: Revision) -> Bool {
  listed = Entry { ..entry("home", "id", "", 1), revision: first }
  var article = first_seen(listed)
  article.see(listed, day(10))
  article.see(Entry { ..listed, revision: second }, day(20))
  article.revise()
  article.revision == second and article.updated == day(20)
}

test "an edit to any one part of an article is shown" {
  text = Prose { text: "a" }
  first = Revision {
    title: text,
    link: "https://a.example/a",
    summary: text,
    content: text,
    authors: ["Ann", "Bo"],
    categories: ["a", "b"],
  }

  prose = each(Prose { text: "A" }, Prose { text: "a", is_html: true }, Prose {})
  expect is_shown_as_edit(first, Revision { ..first, title: prose })
  expect is_shown_as_edit(first, Revision { ..first, summary: prose })
  expect is_shown_as_edit(first, Revision { ..first, content: prose })
  expect is_shown_as_edit(first, Revision { ..first, link: "https://a.example/a/" })
  expect is_shown_as_edit(first, Revision { ..first, authors: ["Bo", "Ann"] })
  expect is_shown_as_edit(first, Revision { ..first, categories: ["a"] })
}

test "any two texts that differ are an edit" (first: Revision, second: Revision) {
  expect is_shown_as_edit(first, second) == (first != second)
}

// Records hold digests, so a change in how they're made would look like an edit of every article.
test "a digest is the same in every release" {
  revision = Revision {
    title: Prose { text: "Title" },
    link: "https://a.example/a",
    summary: Prose { text: "Summary" },
    content: Prose { text: "<p>Body</p>", is_html: true },
    authors: ["Ann"],
    categories: ["news"],
  }

  expect stamp_of(Entry { ..entry("home", "id", "", 1), revision }).digest
    == "0fe3cd039c9dd17025005a0497b7864089a6bb08d8820fff45ee7cf3c07b8917"
}

test "the home blog's edits count, dated or not, after a later repost" {
  var article = original()
  article.take_in("mirror", "repost", 5)
  article.take_in("home", "second", 2)
  expect article.shows("second", 2)

  article.take_in("home", "third", 2)
  expect article.shows("third", 20)
}

test "an old copy doesn't come back by changing its footer or its date" {
  var article = original()
  article.take_in("mirror", "first", 1)
  article.take_in("home", "second", 3)
  article.take_in("mirror", "first, with a new footer", 1)
  article.take_in("mirror", "first, with a new footer", 15)
  article.take_in("another", "first", none)
  expect article.shows("second", 3)
}

test "a dated edit that arrives after an undated one still wins" {
  var article = original()
  article.take_in("home", "second", 1, today: 20)
  article.take_in("home", "third", 19, today: 21)
  expect article.shows("third", 21)
}

test "a date in the future neither pins an article nor blocks its correction" {
  var article = original(dated: 9000)
  expect article.published == day(10) and article.shows("first", 10)

  article.take_in("home", "corrected", 9)
  expect article.shows("corrected", 20)
}

test "absorbing an article keeps its identifier as an alias, and its own blog's later revision" {
  blog = each("home", "mirror")
  var article = original(), other = first_seen(entry(blog, "alias", "second", 2))
  other.take_in(blog, "second", 2)
  article.absorb(other, blogs)
  expect article.id == "id" and article.other_ids.keys() == ["alias"]

  article.take_in("home", "first", 1)
  article.take_in("mirror", "older", 1)
  expect if blog == "home" { article.shows("second", 2) } else { article.shows("first", 1) }
}

test "an article belongs to the blog that hosts it, and then to the one that published first" {
  var article = original(dated: 5)
  article.settle_home(origins.of(entry("mirror", "id", "", each(5, 6, none))), blogs)
  article.settle_home(Origin { blog: "mirror", is_on_own_site: false, published: day(1) }, blogs)
  expect article.home.blog == "home"

  article.settle_home(origins.of(entry("mirror", "id", "", 4)), blogs)
  expect article.home.blog == "mirror"
}

test "an article follows its blog to a new name" {
  var article = original()
  article.settle_home(origins.of(entry("renamed", "id", "", 1)), Set.of<Text>(["renamed"]))
  expect article.home.blog == "renamed"
}

// Records hold these two fields, under names that the code no longer uses.
test "copies that have lost are saved the same way in every release" {
  best = entry("home", "id", "first", 1)
  archived = Entry { ..entry("home", "id", "old", 1), file: "archive.xml" }
  lost = "[[\"archive.xml\",\"{stamp_of(archived).digest}\"]]"
  var article = original()
  article.see_blog(best, [best, archived], day(20))
  expect json.encode(article).contains("\"passed_over\":{lost},\"passed_over_earlier\":[]")

  article.see_blog(best, [best], day(20))
  expect json.encode(article).contains("\"passed_over\":[],\"passed_over_earlier\":{lost}")
}
