// Makes the links in an article's HTML absolute, so that they still work on another site's page.
import html { Tag }
import url
import html/editing
import ./links

// The base inside an element that has xml:base, and how many elements are open around that one.
data Scope { depth: Int, base: Text? }

// A tag with no relative link is kept byte for byte, and so is a link that can't be resolved.
pub fn made_absolute(body: Str, outer_base: Str?) -> Text {
  var output = "", copied_to = 0, depth = 0, scopes = List<Scope>()
  for span in editing.spans_of(body) {
    match span.token {
      :start(tag) => {
        var base: Text? = if scopes.last() is some(scope) { scope.base } else { outer_base }
        if tag.get("xml:base") is some(own) { base = links.resolve_within(base, own) }

        resolved = with_absolute_links(tag, base)
        if resolved.attributes != tag.attributes {
          output.add(body[copied_to..span.lo])
          output.add(editing.written(resolved))
          copied_to = span.hi
        }

        if not html.is_void(tag.name) and not tag.is_self_closing {
          if tag.get("xml:base") is not none { scopes.push(Scope { depth, base }) }
          depth += 1
        }
      }
      :end(_) => {
        depth -= 1
        if scopes.last()?.depth == depth { _ = scopes.pop() }
      }
      :text(_) | :comment(_) => {}
    }
  }

  output + body[copied_to..]
}

fn with_absolute_links(tag: Tag, base: Str?) -> Tag {
  var attributes = List<(Text, Text)>()
  for (name, value) in tag.attributes {
    match name {
      "cite" | "action" | "formaction" => attributes.push((name, absolute(base, value)))
      "href" | "xlink:href" | "src" | "poster" | "data" | "background" => {
        // An empty source loads nothing, and a diagram's `<use href="#dot">` is in the body itself.
        stays = tag.name is not "a" | "area" and value.trim().cut('#').0.is_empty()
        attributes.push((name, if stays { value } else { absolute(base, value) }))
      }
      "srcset" => attributes.push((name, absolute_candidates(base, value)))
      "xml:base" => {}
      else => attributes.push((name, value))
    }
  }

  Tag { ..tag, attributes }
}

fn absolute(base: Str?, link: Str) -> Text {
  is_absolute = url.resolve_as_written("", link.trim()) is not none
  if is_absolute { link } else { links.resolve_within(base, link) else link }
}

// Resolves a srcset, such as "a.png 1x, b.png 2x". A URL ends at a space, and may have commas in
// it.
fn absolute_candidates(base: Str?, srcset: Str) -> Text {
  var candidates = List<Text>(), rest = srcset
  loop {
    rest = rest[rest.skip(0, ascii_set(", \t\r\n"))..]
    if rest.is_empty() { return candidates.join(", ") }

    word = rest[..rest.find_in(ascii_set(" \t\r\n")) else rest.size]
    link = word.trim_chars(",")
    (descriptor, after) = rest[link.size..].cut(',')
    candidates.push(absolute(base, link) + descriptor.trim_end())
    rest = after else ""
  }
}
