fn rss(items: Str) -> Text {
  """
    <rss version="2.0" xmlns:atom="http://www.w3.org/2005/Atom"
        xmlns:dc="http://purl.org/dc/elements/1.1/" xmlns:media="http://search.yahoo.com/mrss/"
        xmlns:content="http://purl.org/rss/1.0/modules/content/"
        xmlns:feedburner="http://rssnamespace.org/feedburner/ext/1.0">
      <channel>
        <atom:link rel="self" href="https://a.example/rss"/><link>https://a.example/</link>
        {items}
      </channel>
    </rss>
    """
}

fn rss_item(fields: Str) -> Item { Decoding.decode(rss("<item>{fields}</item>")).items[0] }

fn targets(links: [Reference]) -> List<Text> { links.map(link => copy link.target) }

test "an RSS item is read, and elements of other namespaces aren't taken for its own" {
  document = Decoding.decode(rss("""
    <item>
      <media:title>A photo</media:title><title> Fish &amp; chips&nbsp;again </title>
      <link>/fish</link><guid isPermaLink="false">17</guid>
      <pubDate>Mon, 04 Jan 2027 10:00:00 GMT</pubDate>
      <atom:updated>2027-01-05T10:00:00Z</atom:updated>
      <description>&lt;b&gt;Short&lt;/b&gt;</description>
      <content:encoded><![CDATA[<p>Long</p>]]></content:encoded>
      <dc:creator>Ann</dc:creator><category>food</category>
    </item>
    """))

  expect targets(document.home_pages) == ["https://a.example/"]
  expect document.items == [
    Item {
      id: "17",
      links: [Reference { target: "/fish" }],
      published: "Mon, 04 Jan 2027 10:00:00 GMT",
      updated: "2027-01-05T10:00:00Z",
      title: Passage { text: "Fish & chips\u{a0}again" },
      summary: Passage { text: "<b>Short</b>", is_html: true },
      content: Passage { text: "<p>Long</p>", is_html: true },
      authors: ["Ann"],
      categories: ["food"],
    },
  ]
}

test "a guid stands in for a missing link only if it's a permalink" {
  expect targets(rss_item("<guid>https://a.example/1</guid>").links) == ["https://a.example/1"]
  expect rss_item(`<guid isPermaLink="false">https://a.example/1</guid>`).links.is_empty()
  expect rss_item("<guid>17</guid>").links.is_empty()
}

test "FeedBurner's original link comes before its redirect" {
  item = rss_item("<link>/redirect</link><feedburner:origLink>/post</feedburner:origLink>")
  expect targets(item.links) == ["/post", "/redirect"]
}

test "HTML that was written as elements is kept" {
  expect rss_item(`<description>1 &lt; 2<br/><a href="x?a&amp;b">x</a></description>`).summary.text
    == `1 &lt; 2<br><a href="x?a&amp;b">x</a>`
}

test "a style sheet that was written as an element isn't escaped" {
  expect rss_item(`<description><style>a > b</style></description>`).summary.text
    == `<style>a > b</style>`
}

test "RSS 1.0 and 0.90 are read" {
  space = each("http://purl.org/rss/1.0/", "http://my.netscape.com/rdf/simple/0.9/")
  document = Decoding.decode("""
    <rdf:RDF xmlns:rdf="http://www.w3.org/1999/02/22-rdf-syntax-ns#"
        xmlns="{space}" xmlns:dc="http://purl.org/dc/elements/1.1/">
      <channel><link>https://a.example/</link></channel>
      <item rdf:about="https://a.example/1"><title>One</title><dc:date>2027-01-04</dc:date></item>
    </rdf:RDF>
    """)

  expect document.items
    == [Item { id: "https://a.example/1", published: "2027-01-04", title: Passage { text: "One" } }]
}

test "every version of RSS gives the same document" {
  home = "<link>/</link>"
  item = "<item><title>One</title><link>/1</link></item>"
  rdf = `rdf:RDF xmlns:rdf="http://www.w3.org/1999/02/22-rdf-syntax-ns#"`
  beside = "<channel>{home}</channel>{item}</rdf:RDF>"
  inside = "<channel>{home}{item}</channel></rss>"
  doctype = `<!DOCTYPE rss PUBLIC "-//Netscape Communications//DTD RSS 0.91//EN" "rss-0.91.dtd">`
  file = each(
    "<{rdf} xmlns=\"http://my.netscape.com/rdf/simple/0.9/\">{beside}",
    "{doctype}<rss version=\"0.91\">{inside}",
    "<rss version=\"0.92\">{inside}",
    "<{rdf} xmlns=\"http://purl.org/rss/1.0/\">{beside}",
    "<rss version=\"2.0\">{inside}",
    "<rss version=\"2.0\" xmlns=\"http://backend.userland.com/rss2\">{inside}",
  )

  expect Decoding.decode(file) == Document {
    home_pages: [Reference { target: "/" }],
    items: [Item { links: [Reference { target: "/1" }], title: Passage { text: "One" } }],
  }
}

test "what isn't one whole feed is refused" {
  file = each(
    "",
    "Not found",
    "<html><body>Sign in</body></html>",
    "<rss/>",
    "<rss><channel><item></item>",
    "<rss><channel/></rss><rss><channel/></rss>",
    `<!DOCTYPE rss [<!ENTITY x SYSTEM "secrets">]><rss><channel>&x;</channel></rss>`,
    `<!DOCTYPE rss [<!ENTITY co "Acme">]><rss><channel><title>&co;</title></channel></rss>`,
  )

  expect Decoding.decode(file) fails NotAFeed { .. }
}

test "deep nesting is refused" {
  expect Decoding.decode(rss("<a>".repeat(20_000) + "</a>".repeat(20_000))) fails NotAFeed {
    reason: "its elements are nested more than 10000 deep",
  }
}

fn atom(entry: Str) -> Document {
  Decoding.decode("""
    <feed xmlns="http://www.w3.org/2005/Atom" xml:base="https://a.example/">
      <link rel="self" href="atom"/><link href="blog/"/><author><name>The team</name></author>
      <entry xml:base="2027/">{entry}</entry>
    </feed>
    """)
}

test "an Atom entry is read, with the bases that its links depend on" {
  document = atom("""
    <id>tag:a.example,2027:1</id><title>1 &lt; 2</title>
    <link rel="enclosure" href="talk.mp3"/><link type="application/pdf" href="one.pdf"/>
    <link href="one"/><link hreflang="fr" href="un"/>
    <published>2027-01-04T10:00:00Z</published><updated>2027-01-05T10:00:00Z</updated>
    <summary type="html">&lt;b>Short&lt;/b></summary><category term="maths"/>
    <content type="xhtml">
      <x:div xmlns:x="http://www.w3.org/1999/xhtml" xml:base="one/"><x:p/>&amp;<x:br/></x:div>
    </content>
    """)

  bases: List<Text> = ["https://a.example/", "2027/"]
  expect targets(document.home_pages) == ["blog/"]
  expect document.items == [
    Item {
      id: "tag:a.example,2027:1",
      links: [Reference { target: "one", bases }],
      published: "2027-01-04T10:00:00Z",
      updated: "2027-01-05T10:00:00Z",
      title: Passage { text: "1 < 2" },
      summary: Passage { text: "<b>Short</b>", is_html: true, bases },
      content: Passage { text: "<p></p>&amp;<br>", is_html: true, bases: bases + ["one/"] },
      authors: ["The team"],
      categories: ["maths"],
    },
  ]
}

test "XHTML's text is escaped just where HTML will decode it, or it could end its element" {
  svg = `svg xmlns="http://www.w3.org/2000/svg"`
  name = each("style", "script")
  (written, expected) = each(
    ("<{name}>a &lt; b &amp; c</{name}>", "<{name}>a < b & c</{name}>"),
    ("<{name}>&lt;/{name}></{name}>", "<{name}>&lt;/{name}&gt;</{name}>"),
    ("<{svg}><{name}>a &lt; b</{name}></svg>", "<svg><{name}>a &lt; b</{name}></svg>"),
    ("<{name}/><pre>a &lt; b</pre>", "<{name}></{name}><pre>a &lt; b</pre>"),
  )

  div = `div xmlns="http://www.w3.org/1999/xhtml"`
  expect atom("<content type=\"xhtml\"><{div}>{written}</div></content>").items[0].content.text
    == expected
}

test "a canonical link comes first, and a related one isn't the article's" {
  entry = `<link href="copy"/><link rel="related" href="other"/><link rel="canonical" href="own"/>`
  expect targets(atom(entry).items[0].links) == ["own", "copy"]
}

test "an entry whose only link is to a PDF keeps it" {
  expect targets(atom(`<link type="application/pdf" href="a.pdf"/>`).items[0].links) == ["a.pdf"]
}

test "HTML whose type names a charset is still HTML" {
  expect atom(`<content type="text/html; charset=utf-8">a</content>`).items[0].content.is_html
}

test "an entry's own link is found however RFC 4287 lets it be written, and a page comes first" {
  relation = each("", `rel="alternate"`, `rel="http://www.iana.org/assignments/relation/alternate"`)

  (kind, is_page) = each(
    ("", true),
    (`type="Text/HTML; charset=utf-8"`, true),
    (`type="application/xhtml+xml"`, true),
    (`type="video/mp4"`, false),
  )

  link = "<link {relation} {kind} href=\"own\"/>"
  expect targets(atom(link).items[0].links) == ["own"]
  expect targets(atom(`<link type="application/pdf" href="a.pdf"/>` + link).items[0].links)
    == [if is_page { "own" } else { "a.pdf" }]
}

test "a media type's case and parameters don't change how a body is read" {
  (short, long) =
    each(("text", "text/plain"), ("html", "text/html"), ("xhtml", "application/xhtml+xml"))

  spelled = (if each(true, false) { long.upper_ascii() } else { "{long}" }) + each("", " ; a=b")
  expect atom("<content type=\"{spelled}\">&lt;b></content>")
    == atom("<content type=\"{short}\">&lt;b></content>")
}

test "an entry's source gives its authors, but not its id or its title" {
  source = "<source><id>urn:feed</id><title>B</title><author><name>Bo</name></author></source>"
  expect atom(source).items == [Item { authors: ["Bo"] }]
  expect atom("{source}<author><name>Ann</name></author>").items == [Item { authors: ["Ann"] }]
}

fn declaration(encoding: Str) -> Text { "<?xml version=\"1.0\" encoding=\"{encoding}\"?>" }

fn file_with_title(encoding: Str, title: [u8]) -> List<u8> {
  concat([
    declaration(encoding),
    "<rss><channel><item><title>",
    title,
    "</title></item></channel></rss>",
  ])
}

fn first_title(file: [u8]) -> Text { copy Decoding.decode(file).items[0].title.text }

test "Latin-1 and Windows-1252 are read" {
  encoding = each("ISO-8859-1", "windows-1252")
  expect first_title(file_with_title(encoding, [0x93, 0xe9, 0x94, 0x80, 0x9f])) == "“é”€Ÿ"
}

test "a repeated declaration doesn't garble the text" {
  expect first_title(concat([declaration("latin1"), file_with_title("latin1", [0xe9])])) == "é"
}

test "a later declaration changes nothing, wherever it is and whatever it names" {
  (start, is_utf8) = each(("", true), (declaration("UTF-8"), true), (declaration("latin1"), false))
  letter: List<u8> = if is_utf8 { copy "é".bytes } else { [0xe9] }
  later = declaration(each("latin1", "UTF-8", "UTF-16", "Shift_JIS")).repeat(each(1, 8))

  var tags: List<Text> = [start, "<rss>", "<channel>", "<item>", "<title>"]
  tags.insert(each((if start == "" { 2 } else { 1 })..=tags.size), later)
  expect first_title(concat([tags.join(""), letter, "</title></item></channel></rss>"])) == "é"
}

test "a byte order mark decides the encoding" {
  expect first_title(concat([[0xef, 0xbb, 0xbf], file_with_title("latin1", "é")])) == "é"

  var little: List<u8> = [0xff, 0xfe], big: List<u8> = [0xfe, 0xff]
  for byte in file_with_title("UTF-16", [0xe9]) {
    little.put_le16(byte)
    big.put_be16(byte)
  }

  expect first_title(little) == "é" and first_title(big) == "é"
  expect Decoding.decode(little + [0]) fails NotAFeed { reason: "it isn't valid UTF-16" }
}

test "an unknown encoding, or bytes that don't fit theirs, are refused and not guessed at" {
  expect Decoding.decode(file_with_title("Shift_JIS", "a")) fails NotAFeed { .. }
  expect Decoding.decode(file_with_title("UTF-8", [0xe9])) fails NotAFeed { .. }
}

test "damage anywhere in a file is read or refused, and never a crash" (position: u16, byte: u8) {
  var file = copy rss("<item><title>A</title><description>a<b>c</b></description></item>").bytes
  file[Int(position) % file.size] = byte
  _ = Decoding.decode(file) catch NotAFeed(_) { Document {} }
}

// The text is in Latin-1, whose bytes are the characters' numbers.
fn as_utf16(text: [u8], is_little: Bool) -> List<u8> {
  var file = List<u8>()
  for byte in text {
    if is_little { file.put_le16(byte) } else { file.put_be16(byte) }
  }

  file
}

const cafe: List<u8> = ['c', 'a', 'f', 0xe9]

test "Latin-1 is read under other names or with spaces, and UTF-16 without a mark" {
  file = each(
    file_with_title("latin-1", cafe),
    file_with_title("ISO_8859-1", cafe),
    file_with_title("ISO-8859-1", cafe).replace("encoding=", "encoding = "),
    as_utf16(file_with_title("UTF-16LE", cafe), is_little: true),
    as_utf16(file_with_title("UTF-16BE", cafe), is_little: false),
  )

  expect first_title(file) == "café"
}

// A declaration as XML's grammar lets it be written.
type Space = u8 where it < 4
data Spelling { spaces: [Space; 5], has_single_quotes: Bool, is_upper: Bool, is_standalone: Bool }

fn Spelling.of(self, encoding: Str) -> Text {
  s = @spaces.map(space => ["", " ", "\t ", "\r\n"][space])
  quote = if @has_single_quotes { "'" } else { "\"" }
  name = if @is_upper { encoding.upper_ascii() } else { "{encoding}" }
  rest = if @is_standalone { ` standalone="yes"` } else { "" }
  "<?xml version{s[0]}=\"1.0\" {s[1]}encoding{s[2]}={s[3]}{quote}{name}{quote}{rest}{s[4]}?>"
}

// Those that IANA has registered, and others that browsers or Python know.
const latin1_names = """
  iso-8859-1 iso_8859-1 iso8859-1 iso8859_1 iso88591 iso_8859-1:1987 iso-ir-100 latin1 latin-1 latin_1
  l1 ibm819 cp819 csisolatin1 windows-1252 cp1252 x-cp1252
  """

test "a file reads the same in each encoding, however that's declared" (spelling: Spelling) {
  body = concat(["<rss><channel><item><title>", cafe, "</title></item></channel></rss>"])
  var files = latin1_names.words().map(name => concat([spelling.of(name), body]))
  files.push(concat([spelling.of("utf-8"), body.replace(cafe, "café")]))
  for (name, is_little) in [("utf-16le", true), ("utf-16be", false)] {
    mark: List<u8> = if is_little { [0xff, 0xfe] } else { [0xfe, 0xff] }
    for declared in [name, "utf-16"] {
      unmarked = as_utf16(concat([spelling.of(declared), body]), is_little)
      files.extend([unmarked, mark + unmarked])
    }
  }

  for file in files { expect first_title(file) == "café" }
  for other in ["iso-8859-15", "iso-8859-2", "latin-2", "windows-1251"] {
    expect Decoding.decode(concat([spelling.of(other), body])) fails NotAFeed { .. }
  }
}
