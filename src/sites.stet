// Blogs' own sites, which tell a post there from other blogs' copies of it.
//
// "On its own site" is asked at three stages:
// - `Entry.is_on_own_site` is whether an entry's link is on the `Site` that its file names now.
// - `Sites` is what the record remembers, from all of a blog's files and from earlier runs.
// - `Origin.is_on_own_site` is a blog's grounds for an article. It's the first of these, unless the
//   second shows that another blog is nearer to the link (nesting.stet).
import json { Json }
import ./links { Address }

// A blog's own site is all that's below these home pages.
pub type Site = Set<Address>

pub fn is_on(site: Site, address: Address) -> Bool {
  site.any(home => links.is_below(address, home))
}

// How near a blog's home page is to an address. Of two home pages above it, the longer is nearer.
type Nearness =
  | off_site
  | unknown  // it's on the site, but the record is from a release that kept no sites
  | below(home_size: Size)

// A record saves a nearness as the size of the home page's address, or as this if it's unknown.
const unknown_size: Size = 0

fn nearness_of(home_size: Size?) -> Nearness {
  size = home_size else return :off_site
  if size == unknown_size { :unknown } else { :below(size) }
}

pub type Sites {
  by_blog: Map<Text, Site> = Map(),  // as each blog's files last named it

  // By blog, each address at which it has listed a post while that was on its own site, and the
  // size of its nearest home page then.
  pages: Map<Text, Map<Address, Size>> = Map(),
}

pub Sites is Json { by_blog as "home_pages" }

pub fn Sites.new() -> Sites { Sites {} }

pub fn Sites.blogs(self) -> Set<Text> { Set.of(@by_blog.keys()) }

// Takes in the sites that a run's files name.
pub fn Sites.note(edit self, named: Map<Text, Site>) {
  for blog, site in named { @by_blog[blog] = site }
}

// Takes in the addresses of one of the blog's posts, and keeps those that are on its site.
pub fn Sites.note_pages(edit self, blog: Text, addresses: [Address]) {
  for address in addresses {
    size = @home_size(blog, address) else continue
    @pages.get_or_insert(blog, Map())[address] = size
  }
}

pub fn Sites.note_page_of_unknown_home(edit self, blog: Text, page: Address) {
  @pages.get_or_insert(blog, Map())[page] = unknown_size
}

// Whether the blog's entries with this address are copies of a post on another blog's site.
pub fn Sites.is_copy(self, blog: Text, address: Address) -> Bool {
  own = @nearness(blog, address)
  @pages.any((_, pages) => match (own, nearness_of(pages.get(address))) {
    (_, :off_site) => false
    (:off_site, _) => true
    (_, :unknown) => false
    (:unknown, _) => true
    (:below(mine), :below(theirs)) => mine < theirs
  })
}

// Whether the address is on both blogs' sites, and the rival's home page is known to be nearer.
pub fn Sites.is_nearer(self, rival: Text, blog: Text, address: Address) -> Bool {
  @nearness(blog, address) is :below(mine)
    and @nearness(rival, address) is :below(theirs)
    and mine < theirs
}

// Whether the address is on the blog's site, or was when the blog listed a post there.
pub fn Sites.is_or_was_on(self, blog: Text, address: Address) -> Bool {
  @nearness(blog, address) is not :off_site
}

fn Sites.nearness(self, blog: Text, address: Address) -> Nearness {
  nearness_of(@home_size(blog, address))
}

// Of the blog's nearest home page above the address, now or when it listed a post there.
fn Sites.home_size(self, blog: Text, address: Address) -> Size? {
  var longest: Size? = if @pages.get(blog) is some(pages) { pages.get(address) } else { none }
  site = @by_blog.get(blog) else return longest
  for home in site {
    if links.is_below(address, home) { longest = max("{home}".size, longest else 0) }
  }

  longest
}
