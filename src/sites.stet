// What the record knows of each blog's own site, to tell a post there from other blogs' copies.
import json { Json }
import ./articles { Article }
import ./entries { Entry }
import ./links { Address }

// By blog, the home pages that its own links are below.
pub type HomePages = Map<Text, Set<Address>>

// How near a home page is to an address below it, which is the size of the home page's own address.
type Nearness = Size

// For a home page that only an earlier release saw.
const unknown: Nearness = 0

pub type Sites {
  home_pages: HomePages = Map(),  // as each blog last named them

  // By blog, each address at which it has listed a post while that was on its own site.
  pages: Map<Text, Map<Address, Nearness>> = Map(),
}

pub Sites is Json

pub fn Sites.new() -> Sites { Sites {} }

// Takes in the home pages that a run's files name. An earlier release kept no pages, so a blog's
// are worked out from the recorded articles when it first names any.
pub fn Sites.note_home_pages(edit self, named: HomePages, recorded: [Article]) {
  is_first_time = @home_pages.is_empty()
  newcomers = Set.of(named.keys().filter(blog => not @home_pages.has(blog)))
  for blog, home_pages in named { @home_pages[blog] = home_pages }
  if newcomers.is_empty() { return }

  for article in recorded {
    addresses = article.addresses.keys()
    for blog in article.carriers() {
      if newcomers.has(blog) { @note_pages(blog, addresses) }
    }

    // Its blog may have moved or left the config, and then there's only the link to go by.
    owner = article.home.blog
    if is_first_time and not addresses.any(address => @is_on_site(owner, address)) {
      if article.own_page() is some(page) { @pages.get_or_insert(owner, Map())[page] = unknown }
    }
  }
}

// `counted` has only the addresses that count.
pub fn Sites.note_posts(edit self, counted: [Entry]) {
  for entry in counted { @note_pages(entry.blog, entry.addresses) }
}

fn Sites.note_pages(edit self, blog: Text, addresses: [Address]) {
  for address in addresses {
    nearness = @nearness(blog, address) else continue
    @pages.get_or_insert(blog, Map())[address] = nearness
  }
}

// Whether the blog's entries with this address are copies of a post on another blog's site.
pub fn Sites.is_copy(self, blog: Text, address: Address) -> Bool {
  own = @nearness(blog, address)
  @pages.any((_, pages) => {
    pages.get(address) is some(theirs) and not (own is some(mine) and mine >= theirs)
  })
}

// Whether the address is on both blogs' sites, and the rival's home page is nearer to it.
pub fn Sites.is_nearer(self, rival: Text, blog: Text, address: Address) -> Bool {
  @nearness(blog, address) is some(mine)
    and @nearness(rival, address) is some(theirs)
    and unknown < mine < theirs
}

pub fn Sites.is_on_site(self, blog: Text, address: Address) -> Bool {
  @nearness(blog, address) is not none
}

// It's none unless the address is on the blog's site, or was when the blog listed a post there.
fn Sites.nearness(self, blog: Text, address: Address) -> Nearness? {
  var nearest: Nearness? = if @pages.get(blog) is some(pages) { pages.get(address) } else { none }
  named = @home_pages.get(blog) else return nearest
  for home in named {
    if links.is_below(address, home) { nearest = max("{home}".size, nearest else unknown) }
  }

  nearest
}
