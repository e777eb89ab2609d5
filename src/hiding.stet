// Tells which articles the operator has taken off the page.
import ./articles { Article }
import ./entries
import ./links { Address }

// Whether the article has, or has ever had, one of the addresses in `hide`.
pub fn is_hidden(article: Article, hide: Set<Address>) -> Bool {
  addresses_of(article).any(address => hide.has(address))
}

fn addresses_of(article: Article) -> List<Address> {
  article.addresses.map(address => entries.unscoped(address))
}
