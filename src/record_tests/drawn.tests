// Histories of runs for tests to draw, from few enough values that entries often meet.
import ../entries { Entry }
import ../links { Address }
import ../samples { day }
import ./helpers { everyone, post }

pub type Few = u8 where it < 4
pub type Several = u8 where it < 7
pub data Drawn { blog: Few, file: Bool, id: Several, address: Several?, text: Few, dated: Several? }
pub type Listing = List<Drawn> where it.size <= 10
pub type History = List<Listing> where it.size <= 5

pub fn entries_of(listing: [Drawn]) -> List<Entry> {
  listing.map(drawn => Entry {
    ..samples.entry("{drawn.blog}", "{drawn.id}", "{drawn.text}", drawn.dated.map(n => Int(n))),
    file: "{drawn.blog} {drawn.file}",
    addresses: [drawn.address].filter_map(address => Address("{try address}")),
  })
}

// In these histories, blogs also leave the config and come back, and have all kinds of grounds.
// The runs are many and small, so that articles are often recorded before they turn out to be one.
pub data Grounded { drawn: Drawn, is_on_own_site: Bool, published: Several? }
pub type GroundedListing = List<Grounded> where it.size <= 3
pub data Run { listing: GroundedListing, taken_out: Few? }
pub type Runs = List<Run> where it.size <= 20

pub fn Run.blogs(self) -> Set<Text> {
  var blogs = copy everyone
  if @taken_out is some(blog) { _ = blogs.swap_remove("{blog}") }
  blogs
}

pub fn Run.listed(self) -> List<Entry> {
  @listing.filter(one => one.drawn.blog != @taken_out).map(one => Entry {
    ..entries_of([one.drawn])[0],
    is_on_own_site: one.is_on_own_site,
    published: one.published.map(number => day(number)),
  })
}

// In these histories, a blog's two files go back and forth among a few texts and dates.
pub type Three = u8 where it < 3
pub data Fetched { text: Three, dated: Three? }
pub type Fetch = both(Fetched) | each_file(Fetched?, Fetched?) | same_date(Three, Three, Three?)
pub type Fetches = List<Fetch> where it.size <= 30

pub fn Fetch.listed(self) -> List<Entry> {
  files: List<Fetched?> = match self {
    :both(one) => [one, one]
    :each_file(first, second) => [first, second]
    :same_date(first, second, dated) => [
      Fetched { text: first, dated },
      Fetched { text: second, dated },
    ]
  }

  var listed = List<Entry>()
  for file, fetched in files {
    some(one) = fetched else continue
    entry = post("a", "1", "x", "{one.text}", one.dated.map(date => Int(date)))
    listed.push(Entry { ..entry, file: "{file}" })
  }

  listed
}

// In these histories, post n is at address n, and belongs to blog n % 4. Another blog's pick links
// to its post when it's first listed, and to any address after that.
pub data Pick { blog: Few, post: Several, later_link: Several }
pub type Picks = List<Pick> where it.size <= 6

pub fn original(number: Int) -> Entry {
  post("{number % 4}", "post {number}", "{number}", "original {number}", 1)
}

pub fn Pick.identifier(self) -> Text { "{@blog} on {@post}" }

pub fn Pick.linking_to(self, address: Int) -> Entry {
  Entry {
    ..post("{@blog}", @identifier(), "{address}", "pick", 2),
    is_on_own_site: address % 4 == @blog,
  }
}
