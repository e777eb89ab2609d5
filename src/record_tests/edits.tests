// Which of a blog's texts is its latest, even one that it has had before.
import ../articles { Article }
import ../entries { Entry, Revision }
import ../record { Record }
import ../samples { day }
import ../sightings { is_before }
import ./drawn { Fetches, Few, Runs, Several }
import ./helpers { answers_to, everyone, feed_after, post, reloaded, roomy, shown_after }

test "of one blog's copies, the latest wins in either order" {
  var record = Record.new(), posts = [post("a", "1", "x", "new", 2), post("a", "1", "x", "old", 1)]
  if each(true, false) { posts.reverse() }
  expect feed_after(edit record, posts) == "1=new"
}

test "after an edit with no later date, a stale file's text is shown until a fresh one is saved" {
  (first, second) = each((1, 1), (1, none), (none, none), (none, 2), (900, 2))
  var record = Record.new()
  _ = feed_after(edit record, [post("a", "1", "x", "old", first)])
  _ = feed_after(edit record, [post("a", "1", "x", "new", second)])

  stale = Entry { ..post("a", "1", "x", "old", first), file: each("a.xml", "archive.xml") }
  expect shown_after(edit record, [stale]) == "a: old, 100"
  expect shown_after(edit record, [Entry { ..stale, changed: none }]) == "a: old, 100"
  expect shown_after(edit record, [post("a", "1", "x", "new", second)]) == "a: new, 100"
}

test "a blog can go back to an earlier text, unless it's dated before the mistake" {
  var record = Record.new()
  _ = feed_after(edit record, [post("a", "1", "x", "first", 1)])
  (dated, expected) = each((1, "1=first"), (2, "1=mistake"), (none, "1=first"))
  expect feed_after(edit record, [post("a", "1", "x", "mistake", dated)]) == "1=mistake"
  if each(true, false) {
    expect feed_after(edit record, [post("a", "1", "x", "first", 1)]) == expected
  }

  expect feed_after(edit record, [post("a", "1", "x", "first", 2)]) == "1=first"
}

test "a stale file with an earlier date doesn't keep its text from coming back" {
  var record = Record.new()
  _ = feed_after(edit record, [post("a", "1", "x", "first", 2)])
  _ = feed_after(edit record, [post("a", "1", "x", "mistake", 2)])
  expect feed_after(edit record, [post("a", "1", "x", "first", 1)]) == "1=mistake"
  expect feed_after(edit record, [post("a", "1", "x", "first", 2)]) == "1=first"
}

test "a text comes back once its file no longer has a second copy above it" {
  var record = Record.new()
  (first, mistake) = (post("a", "1", "x", "first", 1), post("a", "1", "x", "mistake", 1))
  _ = feed_after(edit record, [first])
  expect feed_after(edit record, [mistake, first]) == "1=mistake"
  expect feed_after(edit record, [first]) == "1=first"
}

test "a new text that was backdated is shown once its date is put right" {
  var record = Record.new()
  _ = feed_after(edit record, [post("a", "1", "x", "first", 5)])
  backdated = post("a", "1", "x", "corrected", 1)
  twin = Entry { ..backdated, file: each("a.xml", "second.xml") }
  expect shown_after(edit record, [backdated, twin]) == "a: first, 5"
  expect shown_after(edit record, [Entry { ..twin, changed: day(5) }]) == "a: corrected, 100"
}

test "a new text is shown once its file no longer has the earlier one above it" {
  var record = Record.new()
  (first, corrected) = (post("a", "1", "x", "first", 1), post("a", "1", "x", "corrected", 1))
  expect shown_after(edit record, [first, corrected]) == "a: first, 1"
  expect shown_after(edit record, [corrected]) == "a: corrected, 100"
}

test "an undo counts though an earlier file had that text all along" {
  var record = Record.new()
  first = post("a", "1", "x", "first", 1)
  second = Entry { ..first, file: "second.xml" }
  mistake = Entry { ..post("a", "1", "x", "mistake", 900), file: second.file }
  _ = feed_after(edit record, [first, second])
  expect feed_after(edit record, [first, mistake]) == "1=mistake"
  expect feed_after(edit record, [first, second]) == "1=first"
}

// With one file, a copy has no other file's to lose to.
test "a blog with one file shows its first copy with the latest date, unless it's backdated" (
  runs: Runs,
) {
  var record = Record.new(), ever_listed = List<Entry>()
  for run in runs {
    listed = run.listed().map(entry => Entry { ..entry, blog: "a", file: "a.xml" })
    ever_listed.extend(listed)
    for article in record.merge(listed, everyone, roomy, day(100)) {
      own = listed.filter(entry => answers_to(article, entry.identifier))
      date = own.filter_map(entry => entry.changed).max()
      is_backdated = date is not none
        and ever_listed.any(
          had => answers_to(article, had.identifier) and is_before(date, had.changed)
        )

      expect is_backdated
        or own.first_where(entry => entry.changed == date)?.revision == article.revision
    }
  }
}

// A model of one article's text and `updated`. It's told which blog the article belongs to. Each
// blog lists one copy at a time, so none loses to another.
data Kept { text: Text, date: Moment? = none }
data Model { kept: Map<Text, Kept> = Map(), blog: Text? = none, updated: Moment? = none }

// Returns whether the entry is an edit.
fn Kept.read(edit self, entry: Entry, now: Moment) -> Bool {
  if entry.changed is some(date) {
    if date < (@date else date) { return false }
    if date <= now { @date = date }
  }

  text = entry.revision.title.text
  replace(edit @text, text) != text
}

fn Model.run(edit self, listed: [Entry], blog: Str, now: Moment) {
  var own_edit: Entry? = none
  for entry in listed {
    text = entry.revision.title.text
    edit kept = @kept.get_or_insert(entry.blog, Kept { text })
    if kept.read(entry, now) and entry.blog == blog { own_edit = entry }
  }

  date = @kept[blog].date
  @updated = match @updated {
    none => date else now
    some(was) if @blog != blog => max(was, date else was)
    some(was) if own_edit is none => was
    some(was) => if own_edit?.changed is some(given) and was < given <= now { given } else { now }
  }

  @blog = blog
}

test "one article's text and date are those of a model, whoever edits it" (runs: Runs) {
  var record = Record.new(), model = Model {}
  for today, run in runs {
    copies = run.listed().map(entry => Entry { ..entry, identifier: "1" })
    listed = Map.of(copies, entry => (copy entry.blog, copy entry)).values()
    for article in record.merge(listed, run.blogs(), roomy, day(today)) {
      model.run(listed, article.home.blog, day(today))
      expect article.revision.title.text == model.kept[article.home.blog].text
      expect article.updated == model.updated
    }
  }
}

// Each version has a text of its own and one date, or none, whatever file serves it. A run lists
// any versions in any of the blog's files, so nothing says what order they were written in.
data Served { version: Few, file: Bool }
type Servings = List<List<Served>> where it.size <= 12

test "a text never replaces one with a later date" (dates: [Several?; 4], runs: Servings) {
  var record = Record.new(), shown: Revision? = none, latest_date = day(-1)
  for today, served in runs {
    listed = served.map(one => Entry {
      ..post("a", "1", "x", "{one.version}", dates[one.version].map(date => Int(date))),
      file: "{one.file}",
    })

    record = reloaded(record)
    for article in record.merge(listed, everyone, roomy, day(today)) {
      own = listed.first_where(entry => entry.revision == article.revision)
      expect shown == article.revision
        or (own is some(entry) and (entry.changed else latest_date) >= latest_date)

      shown = article.revision
      if own?.changed is some(date) and date <= day(today) { latest_date = max(latest_date, date) }
    }
  }
}

test "what a blog last wrote is shown, even if it wrote the same before" (fetches: Fetches) {
  var record = Record.new(), latest_date = day(-1), shown: Article? = none
  var disagreeing = Set<Text>()  // the files whose last copy wasn't the text that was then shown
  for today, fetch in fetches {
    listed = fetch.listed()
    record = reloaded(record)
    [article] = record.merge(listed, everyone, roomy, day(today)) else continue

    first = listed[0]
    if listed.all(entry => entry.revision == first.revision and entry.changed == first.changed)
        and listed.any(entry => not disagreeing.has(entry.file))
        and (first.changed else latest_date) >= latest_date {
      expect article.revision == first.revision
    }

    if shown is some(was) {
      expect article.id == was.id and article.published == was.published
      expect if article.revision == was.revision {
        article.updated == was.updated
      } else {
        article.updated == day(today)
          or (article.updated > was.updated and listed.any(one => one.changed == article.updated))
      }
    }

    for entry in listed {
      if entry.changed is some(date) and date <= day(today) { latest_date = max(latest_date, date) }
      _ = disagreeing.swap_remove(entry.file)
      if entry.revision != article.revision { disagreeing.add(entry.file) }
    }

    shown = article
  }
}
