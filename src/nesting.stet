// Where one blog's site is inside another's, gives a link only to the nearer of the two.
import ./articles { Article }
import ./entries { Entry }
import ./links { Address }
import ./origins { Origin }
import ./sites { Sites }

// The blogs that may take an article's link off another's site: those in the config that have
// carried it, unless only one blog has. `same` and `copies` are all of that article.
pub fn rivals_for(same: [Article], copies: [Entry], blogs: Set<Text>) -> Set<Text> {
  claim every rival in result { blogs.has(rival) and is_carrier(rival, same, copies) }

  earlier = same.flat_map(article => article.carriers())
  prove every blog in earlier { is_carrier(blog, same, copies) }
  carriers = earlier + copies.map(entry => copy entry.blog)
  if carriers.all(blog => blog == carriers[0]) { return Set() }
  Set.of(carriers.filter(blog => blogs.has(blog)))
}

// The grounds that an entry gives its blog. Its link is none of them if a rival is nearer to it.
pub fn grounds_of(entry: Entry, rivals: Set<Text>, sites: Sites) -> Origin {
  grounds = origins.of(entry)
  is_outranked = not rivals.is_empty()
    and entry.revision.page() is some(page)
    and has_nearer(entry.blog, page, rivals, sites)

  if is_outranked { grounds.off_site() } else { grounds }
}

// Does the same to the grounds that recorded articles have for their blogs.
pub fn regrade(edit same: List<Article>, copies: [Entry], rivals: Set<Text>, sites: Sites) {
  proved require every rival in rivals { is_carrier(rival, same, copies) }

  claim same.size == (old same).size and every i in 0..same.size {
    same[i].is_same_but_for_site((old same)[i])
      and (same[i].home == (old same)[i].home
        or is_outdone((old same)[i].home.blog, old same, copies, rivals, sites))
  }

  if rivals.is_empty() { return }
  displaced = Set.of(same.map(article => copy article.home.blog))
    .filter(blog => is_displaced(blog, same, copies, rivals, sites))

  prove every blog: Text {
    not displaced.has(blog) or is_outdone(blog, same, copies, rivals, sites)
  }

  for at, edit article in same {
    invariant every i in at..same.size { identical(same[i], (old same)[i]) }
    invariant every i in 0..same.size {
      same[i].is_same_but_for_site((old same)[i])
        and (same[i].home == (old same)[i].home or displaced.has((old same)[i].home.blog))
    }

    if displaced.has(article.home.blog) { article.give_up_site() }
  }
}

// Whether one of `blogs` that carries the article is nearer than `blog` to one of its pages.
pub spec fn is_outdone(
  blog: Text,
  same: [Article],
  copies: [Entry],
  blogs: Set<Text>,
  sites: Sites,
) -> Bool {
  opaque

  any rival in blogs {
    any page: Address {
      is_carrier(rival, same, copies)
        and is_page(page, blog, same, copies)
        and sites.is_nearer(rival, blog, page)
    }
  }
}

pub spec fn is_carrier(blog: Text, same: [Article], copies: [Entry]) -> Bool {
  (any article in same { article.carriers().has(blog) })
    or any entry in copies { entry.blog == blog }
}

pub spec fn is_page(page: Address, blog: Text, same: [Article], copies: [Entry]) -> Bool {
  (any article in same {
    article.addresses.has(page) or article.last_page_of(blog) == page
  }) or any entry in copies { entry.addresses.has(page) or entry.revision.page() == page }
}

// The record doesn't say which link a blog's grounds came from. This goes by those that it gives
// now or else gave last, and if they've left its site, by the article's addresses.
fn is_displaced(
  blog: Text,
  same: [Article],
  copies: [Entry],
  rivals: Set<Text>,
  sites: Sites,
) -> Bool {
  proved require every rival in rivals { is_carrier(rival, same, copies) }

  claim if result { is_outdone(blog, same, copies, rivals, sites) }

  addresses =
    same.flat_map(article => article.addresses.keys()) + copies.flat_map(one => copy one.addresses)
  prove every page in addresses { is_page(page, blog, same, copies) }
  by_addresses = loses_all(blog, addresses, rivals, sites) else false
  if copies.any(entry => entry.blog == blog) {
    pages =
      copies.filter_map(entry => if entry.blog == blog { entry.revision.page() } else { none })
    return loses_all(blog, pages, rivals, sites) else by_addresses
  }

  for article in same {
    pages = [article.last_page_of(blog)].filter_map(page => page)
    if loses_all(blog, pages, rivals, sites) else by_addresses { return true }
  }

  false
}

// Whether a rival is nearer to each of the pages that are on the blog's site, if any is.
fn loses_all(blog: Text, pages: [Address], rivals: Set<Text>, sites: Sites) -> Bool? {
  claim if result == true {
    any page in pages { has_nearer(blog, page, rivals, sites) }
  }

  own = pages.filter(page => sites.is_or_was_on(blog, page))
  if own.is_empty() { none } else { own.all(page => has_nearer(blog, page, rivals, sites)) }
}

fn has_nearer(blog: Text, page: Address, rivals: Set<Text>, sites: Sites) -> Bool {
  claim result == any rival in rivals { sites.is_nearer(rival, blog, page) }

  rivals.any(rival => sites.is_nearer(rival, blog, page))
}
