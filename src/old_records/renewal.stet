// Cleans the addresses in a record again, since it may be from a release that kept tracking.
import ../articles { Article }
import ../entries
import ../hiding { Alias, Aliases }
import ../links { Address }
import ../reposts { Stray }

// Articles that now have an address in common are left for the merge to join.
pub fn renew_articles(edit all: List<Article>, edit ambiguous: Set<Address>) {
  for edit article in all {
    stale = article.addresses.filter(address => renewed(address) != address)
    if stale.is_empty() { continue }
    article.respell_addresses(renewed)

    // A front page still hides an article that had it, but it mustn't join any.
    ambiguous.extend(stale.map(one => renewed(one)).filter(one => links.is_front_page(one)))
  }

  renew_ambiguous(edit ambiguous, all)
}

// If copies made a post's link ambiguous with their tracking, its plain link doesn't become so.
fn renew_ambiguous(edit ambiguous: Set<Address>, all: [Article]) {
  stale = ambiguous.filter(address => renewed(address) != address)
  if stale.is_empty() { return }
  ambiguous.retain(address => renewed(address) == address)

  var posts = Map<Address, List<Size>>()
  for at, article in all {
    if not article.home.is_on_own_site { continue }
    for address in article.addresses { posts.get_or_insert(address, []).push(at) }
  }

  for address in stale.map(one => renewed(one)) {
    is_one_post = posts.get(address) is some([only]) and all[only].own_page() == address
    if not is_one_post { ambiguous.add(address) }
  }
}

pub fn renew_strays(edit strays: Set<Stray>) {
  strays = Set.of(strays.map(stray => Stray { ..stray, address: renewed(stray.address) }))
}

pub fn renew_aliases(edit aliases: Aliases) {
  for _, edit given in aliases {
    given = Set.of(given.map(alias => Alias { ..alias, address: renewed(alias.address) }))
  }
}

// Today's form of a saved address. Any blog that it's scoped to comes after it, and stays.
fn renewed(address: Address) -> Address {
  bare = "{entries.unscoped(address)}"
  (page, some(fragment)) = bare.cut('#') else return address
  if not fragment.has('?') { return address }
  cleaned = links.address_in(page, links.without_tracking(fragment))
  Address("{cleaned}{"{address}".trim_prefix(bare)}")
}
