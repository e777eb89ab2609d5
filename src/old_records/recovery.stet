// Works out which addresses were on whose site, for a record from a release that kept no sites.
import ../articles { Article }
import ../sites { Sites }

// `sites` has just taken in a run's, and `known` are the blogs that it had before. In today's
// records, a blog has a site before it carries any article, so this finds nothing.
pub fn recover_pages(edit sites: Sites, known: Set<Text>, recorded: [Article]) {
  newcomers = sites.blogs().difference(known)
  if newcomers.is_empty() { return }

  for article in recorded {
    addresses = article.addresses.keys()
    for blog in article.carriers() {
      if newcomers.has(blog) { sites.note_pages(blog, addresses) }
    }

    // Its blog may have moved or left the config, and then there's only the link to go by.
    owner = article.home.blog
    if known.is_empty() and not addresses.any(address => sites.is_or_was_on(owner, address)) {
      if article.own_page() is some(page) { sites.note_page_of_unknown_home(owner, page) }
    }
  }
}
