// Turns a saved file into entries, with their links resolved and their dates read.
import json { Json }
import ./body_links
import ./dates
import ./decoding { Decoding, Item, Passage, Reference }
import ./identifiers { Identity }
import ./links { Address }
import ./old_records/former_identifiers { FormerIdentifier, TrackedReading }
import ./sites { Site }

// A saved file: whose it is, its name, and the URL that it was saved from.
pub data Source { blog: Text, file: Text, url: Text }

pub data Prose { text: Text = "", is_html: Bool = false }

// All that a subscriber reads of an article, as it stood at one time.
pub data Revision {
  title: Prose,
  link: Text? = none,
  summary: Prose = Prose {},
  content: Prose = Prose {},
  authors: List<Text> = [],
  categories: List<Text> = [],
}

pub Revision is Json

pub fn Revision.page(self) -> Address? { links.clean(try @link) }

// One file's copy of an article.
pub data Entry {
  blog: Text,
  file: Text,
  identifier: Text,
  former_identifier: FormerIdentifier? = none,  // which an old record may know it by
  addresses: List<Address> = [],
  is_on_own_site: Bool = true,  // whether its link is on the site that its file names
  published: Moment? = none,
  changed: Moment? = none,  // the latest of the dates that it gives
  revision: Revision,
}

// The warnings are about links and dates that had to be left out.
pub data Feed { entries: List<Entry> = [], site: Site = Set(), warnings: List<Text> = [] }

type Reader {
  source: Source,
  home_pages: List<Address> = [],   // all that the file names, which are no article's address
  repeats: Map<Text, Int> = Map(),  // how often each entry with no id or address has been met
  tracked: TrackedReading,          // for old records
  feed: Feed = Feed {},
}

const site_root: List<Reference> = [Reference { target: "/" }]

pub fn read(source: Source, saved: [u8]) -> Feed {
  document = Decoding.decode(saved)
  home_pages = home_links(source, document.home_pages)
  var reader = Reader {
    source,
    home_pages: home_pages.filter_map(page => links.clean(page)),
    tracked: TrackedReading.new(source.blog, home_pages),
    feed: Feed { site: site_of(source, document.home_pages) },
  }

  for item in document.items { reader.add(item) }
  reader.feed
}

// A feed that names itself as its home page hasn't said where its posts are.
fn site_of(source: Source, named: [Reference]) -> Site {
  own_url = links.clean(source.url)
  others = named.filter(page => address_of(source, page) != own_url)
  Set.of(home_links(source, others).filter_map(page => links.clean(page)))
}

fn home_links(source: Source, named: [Reference]) -> List<Text> {
  stated = if named.is_empty() { site_root } else { named }
  stated.filter_map(page => resolve(source, page))
}

fn address_of(source: Source, reference: Reference) -> Address? {
  links.clean(try resolve(source, reference))
}

fn resolve(source: Source, reference: Reference) -> Text? {
  links.resolve_within(links.innermost_base(source.url, reference.bases), reference.target)
}

fn Reader.add(edit self, item: Item) {
  // Every item becomes one entry of this blog's, and leaves the earlier ones alone.
  claim @feed.entries.last() is some(added)
    and @feed.entries == old @feed.entries + [added]
    and added.blog == @source.blog
    and is_dated(added, dates.parse(item.published), dates.parse(item.updated))

  pages = item.links.filter_map(reference => @web_page(reference))
  link: Text? = pages.first()
  published = @date(item.published)
  updated = @date(item.updated)

  revision = Revision {
    title: @prose(item.title, link),
    link,
    summary: @prose(item.summary, link),
    content: @prose(item.content, link),
    authors: item.authors,
    categories: item.categories,
  }

  Identity { identifier: known_as, addresses } =
    identifiers.of_item(@source.blog, item.id, pages, @home_pages, links.clean)
  (identifier, by_title) = match known_as {
    some(known) => (known, none)
    none => @identifier_by_contents(item, link, if published is none { updated } else { none })
  }

  entry = Entry {
    blog: @source.blog,
    file: @source.file,
    identifier,
    former_identifier: @tracked.of_item(item.id, pages, identifier) else by_title,
    addresses: addresses.map(address => @scoped(address)),
    is_on_own_site: revision.page() is some(page) and sites.is_on(@feed.site, page),
    published: published else updated,
    changed: [published, updated].filter_map(date => date).max(),
    revision,
  }

  @feed.entries.push(entry)
}

// A scheduled post is often published after its last edit, so either date may be the later.
spec fn is_dated(entry: Entry, published: Moment?, updated: Moment?) -> Bool {
  match (published, updated) {
    (some(first), some(second)) => entry.published == first and entry.changed == max(first, second)
    (some(only), none) | (none, some(only)) => entry.published == only and entry.changed == only
    (none, none) => entry.published is none and entry.changed is none
  }
}

// Returns the identifier of an entry that has no id or address, and its former one if it has one.
// `other_date` is what stands in for a missing publication date.
fn Reader.identifier_by_contents(
  edit self,
  item: Item,
  link: Text?,
  other_date: Moment?,
) -> (Text, FormerIdentifier?) {
  // A title alone mustn't merge two entries, whether they're in one file or in two.
  var contents: List<Text> = [item.summary.text, item.content.text, item.published]
  has_only_title = contents.all(part => part.is_empty())
  if has_only_title { contents.push(@source.file) }
  contents.push(item.title.text)
  plain = @numbered(contents)

  // Nor may it merge two from successive runs.
  if other_date is some(date) {
    contents.push("{date}")
  } else if has_only_title and (link is not none or item.authors + item.categories != []) {
    contents.extend([link else "", json.encode(item.authors), json.encode(item.categories)])
  } else {
    return (plain, none)
  }

  (@numbered(contents), FormerIdentifier { id: plain, made_from: :title })
}

// Entries that say exactly the same in one file are told apart by their order.
fn Reader.numbered(edit self, contents: List<Text>) -> Text {
  fingerprint = json.encode(contents)
  @repeats.increment(fingerprint)
  identifiers.of_contents(@source.blog, "{fingerprint}{@repeats[fingerprint]}")
}

// A local address only counts within its blog, unless the file itself was saved from one.
fn Reader.scoped(self, address: Address) -> Address {
  if not links.is_local(address) { return address }
  if links.clean(@source.url) is some(feed) and links.is_local(feed) { return address }
  Address("{address} of {@source.blog}")
}

// Takes off the blog that `scoped` may have added. A cleaned address has no space of its own.
pub fn unscoped(address: Address) -> Address { Address("{address}".cut(' ').0) }

fn Reader.web_page(edit self, reference: Reference) -> Text? {
  if resolve(@source, reference) is some(link) and links.clean(link) is not none { return link }
  @feed.warnings.push("left out a link that isn't a web address: {reference.target}")
  none
}

fn Reader.date(edit self, text: Str) -> Moment? {
  date = dates.parse(text)
  if date is none and text != "" { @feed.warnings.push("left out an unreadable date: {text}") }
  date
}

// Without xml:base, a body's links were written for the article's own page and not for the feed.
fn Reader.prose(self, passage: Passage, link: Str?) -> Prose {
  if not passage.is_html { return Prose { text: passage.text } }

  base: Text? = if passage.bases.is_empty() and link is some(page) {
    page
  } else {
    links.innermost_base(@source.url, passage.bases)
  }

  Prose { text: body_links.made_absolute(passage.text, base), is_html: true }
}
