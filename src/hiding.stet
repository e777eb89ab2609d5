// Tells which articles the operator has taken off the page.
import json { Json }
import ./articles { Article }
import ./entries { Entry }
import ./links { Address }
import ./reposts { Stray }

// An address that an article got by passing to a repost's blog. Matching counts it from the next
// run, if ever, but it's on the page at once.
pub data Alias {
  address: Address,
  only_with: Text? = none,  // if it may be another post's, the blog that has to hold the article
}

// By the identifier of the entry that brought them, which leads to the article through any join.
pub type Aliases = Map<Text, Set<Alias>>

pub Alias is Json

// Notes the addresses that articles' own blogs give them, and that matching hasn't counted.
pub fn note_aliases(edit aliases: Aliases, listed: [Entry], merged: [Article], strays: Set<Stray>) {
  positions = articles.positions(merged)
  for entry in listed {
    article = merged[positions.get(entry.identifier) else panic("each entry was merged")]
    if entry.blog != article.home.blog { continue }

    var found = entry.addresses.map(address => Alias {
      address,
      only_with: if strays.has(reposts.stray_of(entry, address)) { entry.blog } else { none },
    })

    if address_shown_instead(article, entry) is some(address) {
      found.push(Alias { address, only_with: entry.blog })
    }

    for alias in found {
      if article.addresses.has(alias.address) { continue }
      aliases.get_or_insert(entry.identifier, Set()).add(alias)
    }
  }
}

// An article may pass to a blog whose file has an old copy, and show a link that no file has now.
fn address_shown_instead(article: Article, entry: Entry) -> Address? {
  if not article.has_had_several_blogs() or article.revision.link == entry.revision.link {
    return none
  }

  address = try links.clean(try article.revision.link)
  if links.is_front_page(address) { none } else { address }
}

// Whether the article has, or has ever had, one of the addresses in `hide`.
pub fn is_hidden(article: Article, aliases: Aliases, hide: Set<Address>) -> Bool {
  addresses_of(article, aliases).any(address => hide.has(address))
}

// Returns the addresses in `hide` that none of the articles has.
pub fn unmatched(hide: Set<Address>, all: [Article], aliases: Aliases) -> Set<Address> {
  var left = copy hide
  for article in all {
    if left.is_empty() { break }
    for address in addresses_of(article, aliases) { _ = left.swap_remove(address) }
  }

  left
}

fn addresses_of(article: Article, aliases: Aliases) -> List<Address> {
  in_force = ([article.id] + article.other_ids.keys())
    .flat_map(id => aliases.get(id)?.keys() else [])
    .filter(alias => alias.only_with is none or alias.only_with == article.home.blog)

  (article.addresses.keys() + in_force.map(alias => copy alias.address)).map(
    address => entries.unscoped(address)
  )
}
