// Keeps a repost with its article, whatever it links to later.
import json { Json }
import ./articles { Article, are_distinct }
import ./entries { Entry }
import ./links { Address }

// An address that a repost gave later, and that won't count even if the article passes to its blog.
pub data Stray { blog: Text, identifier: Text, address: Address }

pub Stray is Json

pub fn stray_of(entry: Entry, address: Address) -> Stray {
  Stray { blog: entry.blog, identifier: entry.identifier, address }
}

// Returns the entries with only the addresses that count. None of a repost's do, since its article
// already has those that it gave at first.
pub fn counted(listed: [Entry], recorded: [Article], strays: Set<Stray>) -> List<Entry> {
  claim result.size == listed.size and every i in 0..listed.size {
    identical(result[i], Entry { ..listed[i], addresses: result[i].addresses })
  }

  // A repost has no address, and any other entry has all of its own but for strays.
  claim if are_distinct(recorded) {
    every i in 0..listed.size {
      not is_repost(listed[i], recorded) or result[i].addresses.is_empty()
    }
  }

  claim every i in 0..listed.size {
    is_repost(listed[i], recorded) or every address: Address {
      result[i].addresses.has(address)
        == (listed[i].addresses.has(address) and not strays.has(stray_of(listed[i], address)))
    }
  }

  positions = articles.positions(recorded)
  listed.map(entry => {
    stays = positions.get(entry.identifier) is some(at) and recorded[at].is_reposted_by(entry.blog)
    addresses =
      entry.addresses.filter(address => not stays and not strays.has(stray_of(entry, address)))
    Entry { ..entry, addresses }
  })
}

spec fn is_repost(entry: Entry, recorded: [Article]) -> Bool {
  any article in recorded {
    article.is_known_as(entry.identifier) and article.is_reposted_by(entry.blog)
  }
}

// Notes the strays among the addresses that a run didn't count. The only address that's spared is
// one that may be the repost's own new page, and that can't join its article to another.
pub fn note_strays(edit strays: Set<Stray>, listed: [Entry], merged: [Article]) {
  positions = articles.positions(merged)
  var holders = Map<Address, Size>()
  for at, article in merged {
    for address in article.addresses { holders[address] = at }
  }

  for entry in listed {
    at = positions.get(entry.identifier) else panic("each entry was merged")
    for address in entry.addresses {
      if merged[at].addresses.has(address) { continue }
      if not entry.is_on_own_site or holders.get_or_insert(address, at) != at {
        strays.add(stray_of(entry, address))
      }
    }
  }
}
