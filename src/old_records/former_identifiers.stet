// The identifiers that earlier releases gave some entries, under which a record may have them.
import ../identifiers
import ../links { Address }

pub data FormerIdentifier { id: Text, made_from: Basis }

pub type Basis =
  // The entry has little but a title, and releases that knew posts by their titles gave every such
  // post with that title the same identifier.
  | title
  // The entry has tracking after a fragment, which releases that kept tracking took for part of
  // its address.
  | tracked_link

// How a release that kept tracking would have read one file.
pub type TrackedReading { blog: Text, home_pages: List<Address>, is_home_tracked: Bool }

pub fn TrackedReading.new(blog: Text, home_links: [Text]) -> TrackedReading {
  TrackedReading {
    blog,
    home_pages: home_links.filter_map(link => tracked_address(link)),
    is_home_tracked: home_links.any(link => may_be_tracked(link)),
  }
}

// Returns the identifier that it gave an item with this id and these links, unless that's
// `current`.
pub fn TrackedReading.of_item(self, id: Text, pages: [Text], current: Text) -> FormerIdentifier? {
  // Few items can differ, so the rest aren't cleaned a second time.
  if not (@is_home_tracked or may_be_tracked(id) or pages.any(page => may_be_tracked(page))) {
    return none
  }

  former = try identifiers.of_item(@blog, id, pages, @home_pages, tracked_address).identifier
  if former == current { none } else { FormerIdentifier { id: former, made_from: :tracked_link } }
}

// Like `links.clean`, but with any tracking that's after a `?` in the fragment.
pub fn tracked_address(link: Str) -> Address? {
  (page, fragment) = try links.page_and_fragment(link)
  links.address_in(page, fragment)
}

fn may_be_tracked(link: Str) -> Bool { link.cut('#').1 is some(fragment) and fragment.has('?') }
