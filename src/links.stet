// Resolves links, and cleans them into addresses that can be compared.
import url
import ./punycode

// What's left of a link once the differences that don't change its page are gone. It's only for
// comparing, and isn't a URL.
pub type Address = distinct Text

// Returns the absolute URL that `reference` means in a document at `base`, or none if it's invalid.
pub fn resolve(base: Str, reference: Str) -> Text? {
  target = reference.trim()
  url.resolve(base, target) else url.resolve(base, try punycode.with_ascii_host(target))
}

// Returns the base that's in force inside these nested xml:base values. It's none if one of them is
// invalid and no absolute one comes after it.
pub fn innermost_base(document_url: Str, bases: [Text]) -> Text? {
  var current: Text? = without_login(document_url)
  for base in bases { current = resolve_within(current, base) }
  current
}

// Relative links would inherit the user and the password that a file was fetched with.
fn without_login(link: Str) -> Text? {
  parts = try url.parse(link)
  (url.Parts { ..parts, userinfo: none }).text()
}

// Like `resolve`, but with no base it only accepts an absolute URL.
pub fn resolve_within(base: Str?, reference: Str) -> Text? {
  if base is some(known) { return resolve(known, reference) }
  link = try resolve("unknown:/", reference)
  if link.starts_with("unknown:") { none } else { link }
}

// Returns none unless `link` is an http or https URL.
pub fn clean(link: Str) -> Address? {
  (page, fragment) = try page_and_fragment(link)
  address_in(page, without_tracking(fragment))
}

// Returns the cleaned address of the link's page, and all of its fragment.
pub fn page_and_fragment(link: Str) -> (Text, Text)? {
  absolute = try resolve_within(none, link)
  parts = try url.parse(absolute)
  default_port: u16 = match try parts.normalized_scheme() {
    "http" => 80
    "https" => 443
    else => return none
  }

  host = try parts.normalized_host()
  var page = copy host.trim_prefix("www.")
  if parts.port is some(port) and port != default_port { page.add(":{port}") }
  page.add(clean_path(parts.path))

  query = clean_query(parts.query else "")
  if not query.is_empty() { page.add("?{query}") }

  (page, normalize_escapes(parts.fragment else ""))
}

// A fragment counts, since a changelog's entries often differ in nothing else.
pub fn address_in(take page: Text, fragment: Str) -> Address {
  if not is_incidental_fragment(fragment) { page.add("#{fragment}") }
  Address(page)
}

// Takes the tracking out of what follows a `?` in a fragment, as in `#/posts?id=1&utm_source=rss`.
pub fn without_tracking(fragment: Str) -> Text {
  (route, some(query)) = fragment.cut('?') else return fragment
  pairs = query.split('&').filter(pair => not pair.is_empty() and not is_tracking(pair))
  if pairs.is_empty() { route } else { "{route}?{pairs.join("&")}" }
}

// Whether this is a site's front page, which many articles may link to.
pub fn is_front_page(address: Address) -> Bool { "{address}".find_in(ascii_set("/?#")) is none }

// Whether it's its writer's own machine. Every blog that was drafted on a laptop has a
// http://localhost/?p=1.
pub fn is_local_host(host: Str) -> Bool { host is "localhost" | "127.0.0.1" }

pub fn is_local(address: Address) -> Bool {
  "{address}".split_in(ascii_set(":/?#")).first() is some(host) and is_local_host(host)
}

// Whether `address` is a page of the site, or the part of a site, that starts at `home`.
pub fn is_below(address: Address, home: Address) -> Bool {
  "{address}".strip_prefix("{home}") is some(rest) and rest.get(0) is some('/' | '?' | '#')
}

fn clean_path(path: Str) -> Text {
  normalized = normalize_escapes(path)
  (folder, name) = normalized.cut_last('/')
  if name is some("" | "index.html" | "index.htm" | "index.php") { folder } else { normalized }
}

fn clean_query(query: Str) -> Text {
  var pairs = query.split('&').map(pair => normalize_escapes(pair))
  pairs.retain(pair => not pair.is_empty() and not is_tracking(pair))

  // Only names are sorted, since the order of one name's values can matter.
  pairs.sort_by(pair => pair.cut('=').0)
  pairs.join("&")
}

fn is_incidental_fragment(fragment: Str) -> Bool {
  fragment is "" | "top" | "comments" | "more"
    or (fragment.strip_prefix("more-") is some(post) and post.to_u64() is not none)
    or fragment.split('&').all(pair => is_tracking(pair))
}

// Whether a `name=value` pair only says how the reader got to the page.
fn is_tracking(pair: Str) -> Bool {
  lowered = pair.lower_ascii()
  (name, value) = lowered.cut('=')
  match name {
    "fbclid" | "gclid" | "dclid" | "msclkid" | "yclid" | "igshid" | "twclid" => true
    "mc_cid" | "mc_eid" | "mkt_tok" | "_hsenc" | "_hsmi" | "_ga" | "_gl" => true

    // These names can choose a page too, as in ?ref=main.
    "ref" | "source" | "src" | "from" => (value else "").cut('-').0 is "rss" | "atom" | "feed"
    else => name.starts_with("utm_")
  }
}

// Decodes the escapes that are never needed, and writes the rest in capitals (RFC 3986, 6.2.2).
fn normalize_escapes(text: Str) -> Text {
  var normalized = ""
  for index, piece in text.split('%').list() {
    if index == 0 {
      normalized.add(piece)
    } else if piece.slice(0, 2) is some(digits) and digits.parse_digits(16) is some(code) {
      normalized.add([u8(code)].percent_encode())
      normalized.add(piece[2..])
    } else {
      normalized.add("%25{piece}")
    }
  }

  normalized
}
