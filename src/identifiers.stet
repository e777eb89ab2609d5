// Gives every entry one identifier, which is also fit to publish as an Atom id.
import json
import sha256
import url
import uuid
import ./links { Address, is_local_host }

// What an item is known by. It has no identifier yet if it has neither an id nor an address.
pub data Identity { identifier: Text?, addresses: List<Address> }

// `pages` are the item's links, and `clean` makes an address of one. Many items may link to a front
// page or to one of `home_pages`, so those identify none. It's never given a title.
pub fn of_item(
  blog: Str,
  id: Str,
  pages: [Text],
  home_pages: [Address],
  clean: fn(Str) -> Address?,
) -> Identity {
  claim if result.addresses.first() is some(address) {
    result.identifier == of_stated(blog, id) or result.identifier == of_address(blog, "{address}")
  }

  claim if id != "" and not (clean(id) is some(page) and home_pages.has(page)) {
    result.identifier == of_stated(blog, id)
  }

  // An id that's a URL is an address too, since a copy's id is often the original's link.
  id_address = clean(id)
  var addresses = pages.filter_map(page => clean(page))
  if id_address is some(address) { addresses.push(address) }
  addresses.retain(address => not home_pages.has(address) and not links.is_front_page(address))

  identifier: Text? = if id != "" and not (id_address is some(page) and home_pages.has(page)) {
    of_stated(blog, id)
  } else {
    addresses.first().map(address => of_address(blog, "{address}"))
  }

  Identity { identifier, addresses }
}

// For an entry that states an id. Only a URL, a tag, a URN or a UUID means the same on every blog.
// Another id, such as 17, is only unique within its own.
pub fn of_stated(blog: Str, id: Str) -> Text {
  if uuid.parse(id.trim_prefix("urn:uuid:")) is some(parsed) { return "urn:uuid:{parsed}" }
  repaired = url.repair(id) else return derived(["id", blog, id])
  if is_worldwide(repaired) { repaired } else { derived(["id", blog, id]) }
}

// For an entry with no id, but with a page of its own.
pub fn of_address(blog: Str, address: Str) -> Text { derived(["address", blog, address]) }

// For an entry with neither, which can only be known by all that it says.
pub fn of_contents(blog: Str, contents: Str) -> Text { derived(["contents", blog, contents]) }

fn is_worldwide(id: Str) -> Bool {
  parts = url.parse(id) else return false
  match parts.normalized_scheme() {
    some("tag" | "urn") => true
    some("http" | "https") => not (parts.normalized_host() is some(host) and is_local_host(host))
    else => false
  }
}

// Saved records hold these, so changing how they're made would make old articles look new.
fn derived(parts: [Str]) -> Text {
  "urn:uuid:{uuid.of_version(8, sha256.sha256(json.encode(parts.map(part => copy part))))}"
}

test "a worldwide id is the same on every blog, and is published as it is" {
  id = each("https://a.example/?p=17", "tag:a.example,2027:17", "urn:isbn:0451450523")
  expect of_stated("A", id) == id and of_stated("B", id) == id
}

test "an id that isn't ASCII is published percent-encoded" {
  expect of_stated("A", "https://a.example/café") == "https://a.example/caf%C3%A9"
}

test "a UUID has one spelling" {
  expect of_stated("A", "60A76C80-D399-11D9-B93C-0003939E0AF6")
    == of_stated("B", "urn:uuid:60a76c80-d399-11d9-b93c-0003939e0af6")
}

test "any other id belongs to its blog" {
  id = each("17", "post:17", "/posts/17", "a b", "http://localhost:4000/?p=17", "http://127.0.0.1/")
  expect of_stated("A", id) != of_stated("B", id)
  expect of_stated("A", "17") != of_stated("A1", "7")
}

test "ids and addresses that differ only in case stay apart, as short links' do" {
  start = each("", "https://a.example/", "tag:a.example,2027:")
  expect of_stated("A", "{start}aB") != of_stated("A", "{start}Ab")
  expect of_address("A", "a.example/aB") != of_address("A", "a.example/Ab")
}

test "a derived identifier is the same in every release" {
  expect of_stated("A", "17") == "urn:uuid:c36cd9b5-e537-8b13-98a0-88f26b84b8ed"
}
