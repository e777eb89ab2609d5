test "a relative link is resolved" {
  base = "https://a.example/blog/feed.xml"
  expect resolve(base, " one ") == "https://a.example/blog/one"
  expect resolve(base, "../two?x#y") == "https://a.example/two?x#y"
  expect resolve(base, "//b.example/") == "https://b.example/"
  expect resolve(base, "/Zürich 2") == "https://a.example/Z%C3%BCrich%202"
  expect resolve(base, "https://münchen.example/") == "https://xn--mnchen-3ya.example/"
  expect resolve(base, "https://a b/") is none
}

test "a login or a port beside an international host isn't taken for part of it" {
  (login, port) = (each("", "Ann@", "Ann:pw@"), each("", ":81"))
  expect resolve("https://a.example/", "https://{login}münchen.example{port}/@bo")
    == "https://{login}xn--mnchen-3ya.example{port}/@bo"
}

test "each base is resolved against the one around it" {
  feed = "https://a.example/feed.xml"
  expect innermost_base(feed, []) == feed
  expect innermost_base(feed, ["blog/", "2027/"]) == "https://a.example/blog/2027/"
  expect innermost_base(feed, ["https://a b/", "2027/"]) is none
  expect innermost_base(feed, ["https://a b/", "https://b.example/"]) == "https://b.example/"
  expect resolve_within(none, each("one", "/one", "#one", "", "//b.example/")) is none
}

test "spellings of one page have one address" {
  link = each(
    "https://a.example/post?a=1&b=%2F",
    "HTTP://WWW.A.example.:80/post/?b=%2f&a=1",
    "https://ann@a.example:443/x/../%70ost/index.html?a=1&&b=%2F#",
    "https://a.example/post?utm_source=rss&a=1&fbclid=9&b=%2F&UTM_Medium#comments",
    "https://a.example/post?a=1&b=%2F&source=rss----5d2#more-17",
    "https://a.example/post?a=1&b=%2F#utm_source=rss&utm_medium=feed",
  )

  expect clean(link) == Address("a.example/post?a=1&b=%2F")
}

test "different pages have different addresses" {
  pages = [
    "https://a.example/post",
    "https://a.example/Post",
    "https://a.example:8443/post",
    "https://blog.a.example/post",
    "https://a.example/post/1",
    "https://a.example/post%2F1",
    "https://a.example/post?p=1",
    "https://a.example/post%3Fp=1",
    "https://a.example/post?p=2",
    "https://a.example/post?p=1&p=2",
    "https://a.example/post?p=2&p=1",
    "https://a.example/post?p=1%26p=2",
    "https://a.example/post?ref=main",
    "https://a.example/post?ref=Main",
    "https://a.example/post?source=feedback",
    "https://a.example/post#v1",
    "https://a.example/post#V1",
    "https://a.example/post#v2",
    "https://a.example/post#more-tests",
  ]

  expect Set.of(pages.filter_map(page => clean(page))).size == pages.size
}

test "only a web page has an address" {
  expect clean(
    each("javascript:alert(1)", "mailto:a@a.example", "tag:a.example,2027:1", "/post", "")
  ) is none
}

test "a front page is told from an article" {
  expect clean("https://a.example/index.html?utm_source=x") is some(home) and is_front_page(home)
  expect clean(each("https://a.example/?p=1", "https://a.example/#v1", "https://a.example/a"))
      is some(page)
    and not is_front_page(page)
}

test "tracking never changes an address, whatever the path" (path: Text) {
  page = "https://a.example/{path.percent_encode()}"
  expect clean(page) is not none and clean("{page}?utm_campaign=x#top") == clean(page)
}

test "any text can be cleaned or refused" (text: Text) {
  _ = clean(text)
  _ = clean("https://a.example/?{text}")
}

type Pair = utm | click | feed | post | branch | empty

table written(pair: Pair) -> Str {
  :utm    => "UTM_source=rss"
  :click  => "fbclid=a?b"
  :feed   => "ref=rss"
  :post   => "id=1"
  :branch => "ref=main"
  :empty  => ""
}

type Pairs = List<Pair> where it.size <= 5

test "wherever a link has parameters, all but tracking count" (pairs: Pairs) {
  start = "https://a.example/" + each("post", "post?p=1#v1", "#/posts", "#!/posts", "post#top", "#")
  kept = pairs.filter(pair => pair is :post | :branch).map(pair => copy written(pair))
  address = clean("{start}?{pairs.map(pair => copy written(pair)).join("&")}")
  expect address == clean(if kept.is_empty() { start } else { "{start}?{kept.join("&")}" })
  expect (address == clean(start)) == kept.is_empty()
}
