// Tells which articles the operator has taken off the page.
import ./articles { Article }
import ./entries
import ./links { Address }

// Whether the article has, or has ever had, one of the addresses in `hide`.
pub fn is_hidden(article: Article, hide: Set<Address>) -> Bool {
  addresses_of(article).any(address => hide.has(address))
}

// Returns the addresses in `hide` that none of the articles has.
pub fn unmatched(hide: Set<Address>, all: [Article]) -> Set<Address> {
  var left = copy hide
  for article in all {
    if left.is_empty() { break }
    for address in addresses_of(article) { _ = left.swap_remove(address) }
  }

  left
}

fn addresses_of(article: Article) -> List<Address> {
  article.addresses.map(address => entries.unscoped(address))
}
