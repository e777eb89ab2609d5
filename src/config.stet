// The operator's list of feeds, and the merged feed's settings.
import json { Json }
import url
import ./links { Address }
import ./selection { Limit, Limits }

type Name = Text where not it.is_blank(), "can't be blank"
type WebUrl = Text where is_web_url(it), "must be an http or https URL"

// It's pasted from a page, so it may be written in any way that an entry's link may.
type Link = Text where links.clean(it) is not none, "must be an http or https URL"

// Several files may have one `blog`, and then they have one share between them.
pub data SavedFeed { blog: Name, file: Path, url: WebUrl }

type SavedFeeds = List<SavedFeed> where has_each_file_once(it), "lists a file twice"

pub data Config {
  title: Name,
  url: WebUrl,
  max_entries: Limit = 50,
  max_per_blog: Limit = 10,
  hide: List<Link> = [],
  feeds: SavedFeeds,
}

pub Config is Json

pub fn Config.limits(self) -> Limits {
  Limits { max_entries: @max_entries, max_per_blog: @max_per_blog }
}

pub fn Config.blogs(self) -> Set<Text> { Set.of<Text>(@feeds.map(saved => copy saved.blog)) }

pub fn Config.hidden_addresses(self) -> Set<Address> {
  claim every address: Address {
    result.has(address) == any link in @hide { links.clean(link) == address }
  }

  Set.of(@hide.map(link => address_of(link)))
}

// The URLs in `hide` that have one of these addresses, as they're written.
pub fn Config.links_to(self, addresses: Set<Address>) -> Set<Text> {
  Set.of<Text>(@hide.filter(link => addresses.has(address_of(link))))
}

fn address_of(link: Link) -> Address { links.clean(link) else panic("a Link can be cleaned") }

fn is_web_url(text: Str) -> Bool {
  url.parse(text)?.normalized_scheme() is some("http" | "https")
}

fn has_each_file_once(feeds: [SavedFeed]) -> Bool {
  Set.of(feeds.map(saved => saved.name())).size == feeds.size
}

pub fn SavedFeed.name(self) -> Text { "{@file}" }

test "the limits that a config leaves out are the README's" {
  config = Config { title: "All", url: "https://all.example/", feeds: [] }
  expect config.limits() == Limits { max_entries: 50, max_per_blog: 10 }
}
