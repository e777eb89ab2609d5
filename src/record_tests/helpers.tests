// How the tests in this folder make entries, and merge them into a record.
import json
import ../articles { Article }
import ../entries { Entry }
import ../links { Address }
import ../record { Record }
import ../samples { day }
import ../selection { Limits }

pub const roomy = Limits { max_entries: 99, max_per_blog: 99 }

pub const tight = Limits { max_entries: 3, max_per_blog: 2 }

pub const everyone = Set.of<Text>(["a", "b", "c", "mirror", "0", "1", "2", "3"])

pub fn post(blog: Str, identifier: Str, address: Str, text: Str, dated: Int?) -> Entry {
  Entry { ..samples.entry(blog, identifier, text, dated), addresses: [Address(address)] }
}

// The record as the next run would find it.
pub fn reloaded(record: Record) -> Record { json.decode_saved<Record>(json.encode(record)) }

// Expects a second run on `listed` to give `feed` again, and returns the record that it leaves.
pub fn expect_same_again(
  record: Record,
  feed: [Article],
  listed: [Entry],
  blogs: Set<Text>,
  limits: Limits,
  now: Moment,
  hide: Set<Address> = Set(),
) -> Record {
  var next = reloaded(record)
  again = next.merge(listed, blogs, limits, now, hide)
  expect again.map(one => (copy one.id, one.home, one.published, one.updated, one.revision))
    == feed.map(one => (copy one.id, one.home, one.published, one.updated, one.revision))

  next
}

// Returns the feed as "id=text" words. The record goes through its saved form first.
pub fn feed_after(edit record: Record, listed: [Entry], limits: Limits = roomy) -> Text {
  record = reloaded(record)
  feed = record.merge(listed, everyone, limits, day(100))
  feed.map(article => "{article.id}={article.revision.title.text}").join(" ")
}

// Returns the feed's one article as "blog: text, day", where that's the day of its `updated`.
pub fn shown_after(edit record: Record, listed: [Entry], blogs: Set<Text> = everyone) -> Text {
  record = reloaded(record)
  [article] = record.merge(listed, blogs, roomy, day(100)) else panic("there's one article")
  days = (article.updated - day(0)).seconds() / 86_400
  "{article.home.blog}: {article.revision.title.text}, {days}"
}

pub fn answers_to(article: Article, identifier: Str) -> Bool {
  article.id == identifier or article.other_ids.has(identifier)
}
