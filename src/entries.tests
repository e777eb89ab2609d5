import time

fn read_rss(items: Str, blog: Str = "A", file: Str = "a.xml") -> Feed {
  source = Source { blog, file, url: "https://a.example/blog/feed.xml" }
  namespace = `xmlns:atom="http://www.w3.org/2005/Atom"`
  read(source, "<rss {namespace}><channel><link>./</link>{items}</channel></rss>")
}

fn updated_on(date: Str) -> Text { "<atom:updated>{date}</atom:updated>" }

fn body(text: Str) -> Text {
  "<encoded xmlns=\"http://purl.org/rss/1.0/modules/content/\">{text}</encoded>"
}

fn identifiers_in(feed: Feed) -> List<Text> { feed.entries.map(entry => copy entry.identifier) }

test "an item's link is resolved against the feed, and its body's links against that" {
  feed = read_rss("""
    <item>
      <title>One</title><link>one/?utm_source=rss</link><guid>https://a.example/?p=1</guid>
      <pubDate>4 Jan 2027 10:00 GMT</pubDate><description>&lt;img src="a.png"></description>
    </item>
    """)

  expect feed == Feed {
    entries: [
      Entry {
        blog: "A",
        file: "a.xml",
        identifier: "https://a.example/?p=1",
        addresses: [Address("a.example/blog/one"), Address("a.example?p=1")],
        published: time.parse("2027-01-04T10:00:00Z"),
        changed: time.parse("2027-01-04T10:00:00Z"),
        revision: Revision {
          title: Prose { text: "One" },
          link: "https://a.example/blog/one/?utm_source=rss",
          summary: Prose { text: `<img src="https://a.example/blog/one/a.png">`, is_html: true },
        },
      },
    ],
    site: Set.of([Address("a.example/blog")]),
  }
}

test "xml:base decides for both the link and the body" {
  [entry] = read_rss("""
    <item xml:base="/old/"><link>one/</link><description>&lt;img src="a.png"></description></item>
    """).entries
    else panic("there's one item")

  expect entry.revision.link == "https://a.example/old/one/" and not entry.is_on_own_site
  expect entry.revision.summary.text == `<img src="https://a.example/old/a.png">`
}

test "the login in a file's URL changes nothing that's read from it" (password: Text) {
  link = each("one", "/one", "?p=1", "#one", "//b.example/one", "https://ann@b.example/one")
  base = each("", "old/", "/old/")
  saved = """
    <rss xml:base="{base}"><channel><link>{link}</link>
      <item><link>{link}</link><description>&lt;img src="a.png"></description></item>
      <item><description>&lt;a href="{link}">&lt;img srcset="{link} 2x"></description></item>
    </channel></rss>
    """

  source = Source { blog: "A", file: "a.xml", url: "https://a.example/feed" }
  url = "https://bot:{password.percent_encode()}@a.example/feed"
  expect read(Source { ..source, url }, saved) == read(source, saved)
}

test "a bad link or date is left out with a warning, and the entry stays" {
  feed = read_rss("<item><link>javascript:alert(1)</link><pubDate>soon</pubDate></item>")
  expect feed.entries is [Entry { published: none, revision: Revision { link: none, .. }, .. }]
  expect feed.warnings == [
    "left out a link that isn't a web address: javascript:alert(1)",
    "left out an unreadable date: soon",
  ]
}

test "an entry last changed at the later of its dates, and either stands in for the other" {
  (published, updated, expected) = each(
    ("2027-01-01", "2027-01-02", ("2027-01-01", "2027-01-02")),
    ("2027-01-02", "2027-01-01", ("2027-01-02", "2027-01-02")),
    ("2027-01-01", "", ("2027-01-01", "2027-01-01")),
    ("soon", "2027-01-01", ("2027-01-01", "2027-01-01")),
  )

  [entry] = read_rss("<item><pubDate>{published}</pubDate>{updated_on(updated)}</item>").entries
    else panic("there's one item")

  expect entry.published == time.parse("{expected.0}T00:00:00Z")
  expect entry.changed == time.parse("{expected.1}T00:00:00Z")
}

test "with no id, the link identifies an entry through an edit" {
  expect identifiers_in(read_rss("<item><title>Draft</title><link>one</link></item>"))
    == identifiers_in(read_rss("<item><title>Final</title><link>one/#more</link></item>"))
}

test "a home page identifies nothing" {
  key = each("<link>./</link>", "<link>/</link>", "<guid>https://a.example/blog</guid>")
  feed = read_rss("<item><title>1</title>{key}</item><item><title>2</title>{key}</item>")
  expect Set.of(identifiers_in(feed)).size == 2
  expect feed.entries.all(entry => entry.addresses.is_empty())
}

test "a feed may name several home pages" {
  feed = read_rss("""
    <link>https://b.example/team/</link>
    <item><link>https://b.example/team/</link></item>
    <item><link>https://b.example/team/one</link></item>
    """)

  expect feed.entries[0].addresses.is_empty() and feed.entries[1].is_on_own_site
}

test "a URL on localhost gives keys that only its own blog shares, wherever an entry has it" {
  page = each("http://localhost/?p=1", "https://LOCALHOST:4000/one/", "http://127.0.0.1:1313/one")
  part = each(
    "<guid>{page}</guid>",
    "<guid isPermaLink=\"false\">{page}</guid>",
    "<link>{page}</link>",
    "<atom:link rel=\"canonical\" href=\"{page}\"/>",
  )

  item = "<item>{part}</item>"
  (own, other) = (read_rss(item).entries[0], read_rss(item, blog: "B").entries[0])
  expect own.identifier != other.identifier
  expect not own.addresses.any(address => other.addresses.has(address))

  archived = read_rss("<item><guid>7</guid><link>{page}</link></item>", file: "older.xml")
  expect own.addresses.has(archived.entries[0].addresses[0])
}

test "blogs that were saved from localhost share its addresses" {
  saved = "<rss><channel><item><link>/a/one</link></item></channel></rss>"
  source = Source { blog: "A", file: "a.xml", url: "http://localhost:8080/a/feed" }
  expect read(source, saved).entries[0].addresses
    == read(Source { ..source, blog: "B" }, saved).entries[0].addresses
}

test "entries that have only a title never share an identifier" {
  item = "<item><title>Weekly update</title></item>"
  all = identifiers_in(read_rss(item.repeat(3)))
    + identifiers_in(read_rss(item, file: "older.xml"))
    + identifiers_in(read_rss(item, blog: "B"))

  expect Set.of(all).size == 5
}

test "an entry with no id or link is known by its text, in any of its blog's files" {
  item = "<item><title>Weekly update</title><description>All well</description></item>"
  expect identifiers_in(read_rss(item)) == identifiers_in(read_rss(item, file: "older.xml"))
  expect identifiers_in(read_rss(item)) != identifiers_in(read_rss(item.replace("well", "bad")))
}

// Records hold these, so making them another way would make old articles look new.
test "an entry with no id has the same identifier in every release" {
  feed = read_rss("""
    <item><title>Hi</title><link>one</link></item>
    <item>
      <title>Hi</title><description>Short</description><pubDate>1 Jan 2027</pubDate>{body("Long")}
    </item>
    <item><title>Hi</title></item>
    <item><title>Hi</title></item>
    <item><title>Hi</title>{updated_on("2027-01-01")}</item>
    <item><title>Hi</title><link>/</link><author>Ann</author><category>news</category></item>
    """)

  expect identifiers_in(feed) == [
    "urn:uuid:9320d6dd-1d16-8105-93db-3a1cfb915ffb",
    "urn:uuid:34189a10-b51d-80fb-87fc-ede9bf15de1f",
    "urn:uuid:91887b39-cedd-83b5-9eb9-713c02d318f5",
    "urn:uuid:7d5f64a1-b339-8b7e-bbf3-0f545bc85cf9",
    "urn:uuid:a6f4f21e-2600-8f52-9039-21506e8d1a10",
    "urn:uuid:0163bc71-45ad-8ed8-aafa-fc25503a936c",
  ]
}

// An item with no id and no address. Each part is missing, or has one of two values.
type Choice = u8 where it < 3
data Nameless { title: Choice, summary: Choice, content: Choice, published: Choice }

fn Nameless.item(self) -> Text {
  parts = [
    (@title, "<title>{@title}</title>"),
    (@summary, "<description>{@summary}</description>"),
    (@content, body("{@content}")),
    (@published, "<pubDate>{@published} Jan 2027</pubDate>"),
  ]

  "<item>{parts.filter(part => part.0 > 0).map(part => copy part.1).join("")}</item>"
}

// Each is read alone, as in successive runs, where its place in the file can't tell it apart.
test "entries with no id or link are the same only if their text and their date are" {
  date_element = each("pubDate", "atom:updated")
  var seen = Set<Text>()
  for number in 0..81 {
    [title, summary, content, published] =
      [1, 3, 9, 27].map(unit => u8(number / unit % 3)) else panic("there are four parts")
    item = Nameless { title, summary, content, published }.item()
    seen.extend(identifiers_in(read_rss(item.replace("pubDate", date_element))))
  }

  expect seen.size == 81
}

test "a new `updated`, author or category doesn't make a dated entry a new one" {
  item = "<item><title>Hi</title><pubDate>1 Jan 2027</pubDate></item>"
  more = each(updated_on("2027-01-02"), "<author>Ann</author>", "<category>news</category>")
  expect identifiers_in(read_rss(item.replace("</item>", "{more}</item>")))
    == identifiers_in(read_rss(item))
}

test "an entry with an id or a link is known by that, whatever it says" (drawn: Nameless) {
  key = each("<guid>17</guid>", "<guid>tag:a.example,2027:17</guid>", "<link>one</link>")
  item = drawn.item().replace("<item>", "<item>{key}")
  expect identifiers_in(read_rss(item)) == identifiers_in(read_rss("<item>{key}</item>"))

  other = item.replace("17<", "18<").replace(">one<", ">two<")
  expect identifiers_in(read_rss(item)) != identifiers_in(read_rss(other))
}

test "a feed that names no home page owns the site that it came from" {
  source = Source { blog: "A", file: "a.xml", url: "https://a.example/feeds/all.xml" }
  items = "<item><link>/one</link></item><item><link>//a.example.org/two</link></item>"
  feed = read(source, "<rss><channel>{items}</channel></rss>")
  expect feed.entries.map(entry => entry.is_on_own_site) == [true, false]
}

test "naming the file's own URL as a home page doesn't change whose site a link is on" {
  source = Source { blog: "A", file: "a.xml", url: "https://bot:key@a.example/blog/feed?a=1&b=2" }
  own_url = each(
    "https://a.example/blog/feed?a=1&amp;b=2",
    "http://www.a.example/blog/feed/?b=2&amp;a=1&amp;utm_source=rss",
    "feed?a=1&amp;b=2",
    "#top",
  )

  others = each("", "<link>/blog/</link>", "<link>//b.example/</link>", "<link>mailto:a@b</link>")
  items = ["/one", "/blog/one", "/blog/feed?a=1&amp;b=2#one", "//b.example/one"]
    .map(link => "<item><link>{link}</link></item>")
    .join("")

  named = read(source, "<rss><channel><link>{own_url}</link>{others}{items}</channel></rss>")
  unnamed = read(source, "<rss><channel>{others}{items}</channel></rss>")
  expect named == unnamed
}

test "the file's own URL identifies nothing if it's named as the home page" {
  key = each("<link>feed</link>", "<guid>https://a.example/feed</guid>")
  source = Source { blog: "A", file: "a.xml", url: "https://a.example/feed" }
  items = "<item><title>1</title>{key}</item><item><title>2</title>{key}</item>"
  feed = read(source, "<rss><channel><link>feed</link>{items}</channel></rss>")
  expect Set.of(identifiers_in(feed)).size == 2
  expect feed.entries.all(entry => entry.addresses.is_empty())
}

test "the site's front page is still an id in a feed that names itself as its home page" {
  source = Source { blog: "A", file: "a.xml", url: "https://a.example/feed" }
  item = "<item><guid>https://a.example/</guid></item>"
  expect identifiers_in(read(source, "<rss><channel><link>feed</link>{item}</channel></rss>"))
    == ["https://a.example/"]
}

// These are the identifiers that a release which kept tracking after a fragment gave them.
test "an entry whose address has changed has the identifier that it had as its former one" {
  feed = read_rss("""
    <item><link>#/1?utm_source=rss</link></item>
    <item><link>/#top?utm_source=rss</link></item>
    <item><link>./#top?utm_source=rss</link></item>
    <item><guid>https://a.example/blog#top?utm_source=rss</guid></item>
    """)

  expect feed.entries.map(entry => copy entry.former_identifier?.id) == [
    "urn:uuid:a86c0758-d9b1-8112-b4f2-5dc96b9df78b",
    "urn:uuid:346ab6c6-aa46-8324-9e31-95c1d5e47a02",
    "urn:uuid:74eef7b0-769a-8f38-a00b-deb318aba9fe",
    "https://a.example/blog#top?utm_source=rss",
  ]
}
