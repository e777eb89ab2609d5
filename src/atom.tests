import ./decoding { Decoding }
import ./entries { Entry, Revision }
import ./samples { day, entry, first_seen }

fn feed_of(revision: Revision) -> Text {
  article = first_seen(Entry { ..entry("R&D", "urn:x:1", "", 1), revision })
  write("All <posts>", "https://all.example/feed?a&b", [article])
}

test "a whole feed" {
  revision = Revision {
    title: Prose { text: "1 < 2" },
    link: "https://a.example/?a&b",
    summary: Prose { text: "<b>Short</b>", is_html: true },
    categories: ["maths"],
  }

  expect feed_of(revision) == """
    <?xml version="1.0" encoding="utf-8"?>
    <feed xmlns="http://www.w3.org/2005/Atom">
      <id>https://all.example/feed?a&amp;b</id>
      <title>All &lt;posts&gt;</title>
      <link rel="self" href="https://all.example/feed?a&amp;b"/>
      <updated>1970-01-02T00:00:00.000Z</updated>
      <entry>
        <id>urn:x:1</id>
        <title>1 &lt; 2</title>
        <link href="https://a.example/?a&amp;b"/>
        <published>1970-01-02T00:00:00.000Z</published>
        <updated>1970-01-02T00:00:00.000Z</updated>
        <author><name>R&amp;D</name></author>
        <category term="maths"/>
        <source><title>R&amp;D</title></source>
        <summary type="html">&lt;b&gt;Short&lt;/b&gt;</summary>
      </entry>
    </feed>

    """
}

test "an entry with no link has content" {
  revision = Revision { title: Prose {}, summary: Prose { text: "Short" } }
  expect feed_of(revision).contains("<content>Short</content>")
}

test "the feed is as new as its latest edit, wherever that article is in it" {
  feed = [1, 5, 3].map(date => first_seen(entry("A", "urn:x:{date}", "", date)))
  head = write("All", "https://all.example/", feed).cut_text("<entry>").0
  expect head.contains("<updated>{day(5)}</updated>")
}

test "a feed with no entries is still a feed" {
  expect Decoding.decode(write("All", "https://all.example/", [])).items.is_empty()
}

test "what XML forbids is replaced" {
  expect escaped("a\u{1}\u{c}\u{ffff}\u{10000}\t") == "a\u{fffd}\u{fffd}\u{fffd}\u{10000}\t"
}

test "Go reads back any text" (drawn: Text, is_html: Bool) {
  text = "({drawn}]]></title>\"\r\n)"
  body = Prose { text, is_html }
  revision = Revision {
    title: body,
    link: text,
    content: body,
    authors: [text],
    categories: [text],
  }

  [item] = Decoding.decode(feed_of(revision)).items else panic("there's one entry")

  expect item.title.text.char_count() == text.char_count() and item.content.is_html == is_html
  if not item.title.text.contains("\u{fffd}") {
    expect [item.title.text, item.content.text, item.authors[0], item.categories[0]].all(
      read => read == text
    )
  }
}
