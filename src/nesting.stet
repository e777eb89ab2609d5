// Where one blog's site is inside another's, gives a link only to the nearer of the two.
import ./articles { Article }
import ./entries { Entry }
import ./links { Address }
import ./sites { Sites }

// Takes a blog's grounds of a link on its own site away if another that carries the article is
// nearer to that link. `same` and `copies` are all of one article, and `blogs` are in the config.
pub fn regrade(edit same: List<Article>, edit copies: List<Entry>, blogs: Set<Text>, sites: Sites) {
  carriers = same.flat_map(article => article.carriers()) + copies.map(entry => copy entry.blog)
  if carriers.all(blog => blog == carriers[0]) { return }

  rivals = Set.of(carriers.filter(blog => blogs.has(blog)))
  displaced = Set.of(same.map(article => copy article.home.blog))
    .filter(blog => is_displaced(blog, same, copies, rivals, sites))

  for edit article in same {
    if displaced.has(article.home.blog) { article.give_up_site() }
  }

  for edit entry in copies {
    if entry.revision.page() is some(page) and has_nearer(entry.blog, page, rivals, sites) {
      entry.is_on_own_site = false
    }
  }
}

// The record doesn't say which link a blog's grounds came from. This goes by those that it gives
// now or else gave last, and if they've left its site, by the article's addresses.
fn is_displaced(
  blog: Text,
  same: [Article],
  copies: [Entry],
  rivals: Set<Text>,
  sites: Sites,
) -> Bool {
  addresses =
    same.flat_map(article => article.addresses.keys()) + copies.flat_map(one => copy one.addresses)
  by_addresses = loses_all(blog, addresses, rivals, sites) else false
  if copies.any(entry => entry.blog == blog) {
    pages =
      copies.filter_map(entry => if entry.blog == blog { entry.revision.page() } else { none })
    return loses_all(blog, pages, rivals, sites) else by_addresses
  }

  same.any(article => {
    page = article.last_page_of(blog) else return by_addresses
    loses_all(blog, [page], rivals, sites) else by_addresses
  })
}

// Whether a rival is nearer to each of the pages that are on the blog's site, if any is.
fn loses_all(blog: Text, pages: [Address], rivals: Set<Text>, sites: Sites) -> Bool? {
  own = pages.filter(page => sites.is_on_site(blog, page))
  if own.is_empty() { none } else { own.all(page => has_nearer(blog, page, rivals, sites)) }
}

fn has_nearer(blog: Text, page: Address, rivals: Set<Text>, sites: Sites) -> Bool {
  rivals.any(rival => sites.is_nearer(rival, blog, page))
}
