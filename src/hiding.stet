// Tells which articles the operator has taken off the page.
import json { Json }
import ./articles { Article }
import ./entries { Entry }
import ./links { Address }
import ./reposts { Stray }
import ./selection { Candidate }

// An address that an article got by passing to a repost's blog. Matching counts it from the next
// run, if ever, but it's on the page at once.
pub data Alias {
  address: Address,
  only_with: Text? = none,  // if it may be another post's, the blog that has to hold the article
}

// By the identifier that the article had then, which still leads to it after any join.
pub type Aliases = Map<Text, Set<Alias>>

pub Alias is Json

// Notes the addresses that articles' own blogs give them, and that matching hasn't counted.
pub fn note_aliases(edit aliases: Aliases, listed: [Entry], merged: [Article], strays: Set<Stray>) {
  positions = articles.positions(merged)
  var carried = Set<Size>(), listed_as_shown = Set<Size>()
  for entry in listed {
    at = positions.get(entry.identifier) else panic("each entry was merged")
    carried.add(at)
    if entry.blog != merged[at].home.blog { continue }
    if entry.revision.link == merged[at].revision.link { listed_as_shown.add(at) }

    for address in entry.addresses {
      is_stray = strays.has(reposts.stray_of(entry, address))
      note(edit aliases, merged[at], Alias {
        address,
        only_with: if is_stray { entry.blog } else { none },
      })
    }
  }

  // An article may pass to a blog that lists an old copy or none, and show a link that's gone.
  for at in carried.difference(listed_as_shown) {
    article = merged[at]
    if not article.has_had_several_blogs() { continue }
    link = article.revision.link else continue
    if links.clean(link) is some(address) and not links.is_front_page(address) {
      note(edit aliases, article, Alias { address, only_with: article.home.blog })
    }
  }
}

fn note(edit aliases: Aliases, article: Article, alias: Alias) {
  if not article.addresses.has(alias.address) {
    aliases.get_or_insert(article.id, Set()).add(alias)
  }
}

// Returns the candidates whose articles have never had an address in `hide`.
pub fn visible(
  candidates: [Candidate],
  all: [Article],
  aliases: Aliases,
  hide: Set<Address>,
) -> List<Candidate> {
  proved require every candidate in candidates { candidate.article < all.size }

  claim every one in result {
    candidates.has(one) and not is_hidden(all[one.article], aliases, hide)
  }

  claim every one in candidates {
    result.has(one) or is_hidden(all[one.article], aliases, hide)
  }

  claim every n: Size {
    result.count(one => one.article == n) <= candidates.count(one => one.article == n)
  }

  var kept = List<Candidate>()
  for at, candidate in candidates {
    invariant every one in kept {
      candidates.has(one) and not is_hidden(all[one.article], aliases, hide)
    }

    invariant every one in candidates[..at] {
      kept.has(one) or is_hidden(all[one.article], aliases, hide)
    }

    invariant every n: Size {
      kept.count(one => one.article == n) <= candidates[..at].count(one => one.article == n)
    }

    addresses = addresses_of(all[candidate.article], aliases)
    if not addresses.any(address => hide.has(address)) { kept.push(candidate) }
  }

  kept
}

// Returns the addresses in `hide` that none of the articles has had.
pub fn unmatched(hide: Set<Address>, all: [Article], aliases: Aliases) -> Set<Address> {
  claim every address: Address {
    result.has(address)
      == (hide.has(address) and not any article in all { has_address(article, aliases, address) })
  }

  if hide.is_empty() { return Set() }
  var known = Set<Address>()
  for at, article in all {
    invariant every address: Address {
      known.has(address) == any done in all[..at] { has_address(done, aliases, address) }
    }

    known.add_all(addresses_of(article, aliases))
  }

  hide.difference(known)
}

fn addresses_of(article: Article, aliases: Aliases) -> Set<Address> {
  claim every address: Address {
    result.has(address) == has_address(article, aliases, address)
  }

  var found = Set<Address>()
  for own in article.addresses {
    invariant every address: Address {
      found.has(address) == any done in article.addresses {
        not _rest.has(done) and entries.unscoped(done) == address
      }
    }

    found.add(entries.unscoped(own))
  }

  ids = [article.id] + article.other_ids.keys()
  for at, id in ids {
    invariant every address: Address {
      found.has(address)
        == (has_own(article, address)
          or any done in ids[..at] { is_alias(address, done, article.home.blog, aliases) })
    }

    given = aliases.get(id) else continue
    spec before = found
    for alias in given {
      invariant every address: Address {
        found.has(address)
          == (before.has(address) or any done in given {
            not _rest.has(done) and done.gives(address, article.home.blog)
          })
      }

      if alias.only_with is none or alias.only_with == article.home.blog {
        found.add(entries.unscoped(alias.address))
      }
    }
  }

  found
}

pub spec fn is_hidden(article: Article, aliases: Aliases, hide: Set<Address>) -> Bool {
  any address in hide { has_address(article, aliases, address) }
}

spec fn has_address(article: Article, aliases: Aliases, address: Address) -> Bool {
  has_own(article, address) or any id: Text {
    article.is_known_as(id) and is_alias(address, id, article.home.blog, aliases)
  }
}

spec fn has_own(article: Article, address: Address) -> Bool {
  any own in article.addresses { entries.unscoped(own) == address }
}

spec fn is_alias(address: Address, id: Text, blog: Text, aliases: Aliases) -> Bool {
  aliases.get(id) is some(given) and any alias in given { alias.gives(address, blog) }
}

spec fn Alias.gives(self, address: Address, blog: Text) -> Bool {
  entries.unscoped(@address) == address and (@only_with is none or @only_with == blog)
}
