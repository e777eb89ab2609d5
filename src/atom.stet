// Writes the merged feed as Atom (RFC 4287). It reads no clock, so the same articles give the same
// bytes.
import codec
import ./articles { Article }
import ./entries { Prose }

// `url` is where the feed will be served, and is its id too.
pub fn write(title: Str, url: Str, feed: [Article]) -> Text {
  updated = feed.map(article => article.updated).max() else Moment.epoch()
  var xml = """
    <?xml version="1.0" encoding="utf-8"?>
    <feed xmlns="http://www.w3.org/2005/Atom">
      <id>{escaped(url)}</id>
      <title>{escaped(title)}</title>
      <link rel="self" href="{escaped(url)}"/>
      <updated>{updated}</updated>

    """

  for article in feed {
    xml.add("  <entry>\n")
    for element in elements_of(article) { xml.add("    {element}\n") }
    xml.add("  </entry>\n")
  }

  xml + "</feed>\n"
}

fn elements_of(article: Article) -> List<Text> {
  revision = article.revision
  blog = article.home.blog
  var elements: List<Text> = ["<id>{escaped(article.id)}</id>", prose("title", revision.title)]
  if revision.link is some(link) { elements.push("<link href=\"{escaped(link)}\"/>") }
  elements.push("<published>{article.published}</published>")
  elements.push("<updated>{article.updated}</updated>")

  // Atom requires an author, and content if there's no link.
  authors: List<Text> = if revision.authors.is_empty() { [blog] } else { revision.authors }
  for name in authors {
    elements.push("<author><name>{escaped(name)}</name></author>")
  }

  for term in revision.categories { elements.push("<category term=\"{escaped(term)}\"/>") }
  elements.push("<source><title>{escaped(blog)}</title></source>")

  if revision.summary.text != "" { elements.push(prose("summary", revision.summary)) }
  if revision.content.text != "" {
    elements.push(prose("content", revision.content))
  } else if revision.link is none {
    elements.push(prose("content", revision.summary))
  }

  elements
}

fn prose(name: Str, body: Prose) -> Text {
  kind = if body.is_html { " type=\"html\"" } else { "" }
  "<{name}{kind}>{escaped(body.text)}</{name}>"
}

// XML has no way to write most control characters, and one would spoil the whole feed.
fn escaped(text: Str) -> Text {
  var allowed = ""
  for character in text.chars {
    allowed.push_char(if is_allowed_in_xml(character) { character } else { '\u{fffd}' })
  }

  codec.escape_markup(allowed, ascii_set("&<>\"\r"))
}

fn is_allowed_in_xml(character: Char) -> Bool {
  character is '\t' | '\n' | '\r' or (character >= ' ' and character is not '\u{fffe}' | '\u{ffff}')
}
