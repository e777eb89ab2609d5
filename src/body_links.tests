const page = "https://a.example/blog/post/"

test "links and pictures become absolute" {
  expect made_absolute(`<a HREF='../other?a&amp;b'>é</a> <img src=x.png alt="a &quot;b">`, page)
    == `<a href="https://a.example/blog/other?a&#38;b">é</a> `
      + `<img src="https://a.example/blog/post/x.png" alt="a &#34;b">`
  expect made_absolute(`<a href="#note">1</a>`, page)
    == `<a href="https://a.example/blog/post/#note">1</a>`
}

test "each picture in a srcset is resolved" {
  expect made_absolute(`<img srcset="/a.png, /w_1,h_2/b.png 2x,/c.png 3x">`, page)
    == `<img srcset="https://a.example/a.png, https://a.example/w_1,h_2/b.png 2x, https://a.example/c.png 3x">`
}

test "everything else is left as it was written" {
  body = each(
    `<A HREF='HTTPS://B.example/ü'>x</A><a href="mailto:a@a.example">y</a>`,
    `<code>&lt;a href="/x"></code> href="/x" <!-- <a href="/x"> -->`,
    `<script>document.write('<a href="/x">')</script>`,
    `</p></p><a href="//a b/">x</a><a href="/cut`,
  )

  expect made_absolute(body, page) == body
}

test "a diagram's references to its own parts stay, and its pictures are resolved" {
  expect made_absolute(`<svg><use href="#dot"/><image xlink:href="/a.png"></image></svg>`, page)
    == `<svg><use href="#dot"/><image xlink:href="https://a.example/a.png"></image></svg>`
}

test "each of HTML's links is resolved, unless it loads nothing or a part of the body itself" {
  (name, attribute, is_loaded) = each(
    ("a", "href", false),
    ("a", "xlink:href", false),
    ("area", "href", false),
    ("q", "cite", false),
    ("form", "action", false),
    ("button", "formaction", false),
    ("img", "src", true),
    ("video", "poster", true),
    ("object", "data", true),
    ("td", "background", true),
    ("use", "href", true),
    ("textpath", "xlink:href", true),
  )

  link = each("a.png", "a.svg#dot", "#dot", "")
  expected = if is_loaded and link is "#dot" | "" { "{link}" } else { "{page}{link}" }
  expect made_absolute("<{name} {attribute}=\"{link}\">", page)
    == "<{name} {attribute}=\"{expected}\">"
}

test "xml:base holds until its element ends" {
  expect made_absolute(`<p xml:base="/in/"><b>x</b><br><img src="a"></p><img src="b">`, page)
    == `<p><b>x</b><br><img src="https://a.example/in/a"></p><img src="https://a.example/blog/post/b">`
}

test "with no base, a relative link isn't guessed at" {
  expect made_absolute(`<a href="x">x</a>`, none) == `<a href="x">x</a>`
}

test "any text in a link or around it is handled" (text: Text) {
  _ = made_absolute("{text}<img srcset='{text}' src='{text}'>{text}", page)
}
