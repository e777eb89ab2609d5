// Values that several modules' tests share.
import ./articles { Article }
import ./entries { Entry, Prose, Revision }
import ./origins

pub fn day(number: Int) -> Moment { Moment.epoch() + 24h * number }

// An entry whose title is `text`, and whose only date is the day `dated`.
pub fn entry(blog: Str, identifier: Str, text: Str, dated: Int?) -> Entry {
  date = dated.map(number => day(number))
  Entry {
    blog,
    file: "{blog}.xml",
    identifier,
    published: date,
    changed: date,
    revision: Revision { title: Prose { text } },
  }
}

// The article of an entry that was first seen on day 10.
pub fn first_seen(listed: Entry) -> Article { Article.new(listed, origins.of(listed), day(10)) }
