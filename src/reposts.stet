// Keeps a repost with its article, whatever it links to later.
import json { Json }
import ./articles { Article }
import ./entries { Entry }
import ./links { Address }

// An address that a repost gave later, and that won't count even if the article passes to its blog.
pub data Stray { blog: Text, identifier: Text, address: Address }

pub Stray is Json

fn stray_of(entry: Entry, address: Address) -> Stray {
  Stray { blog: entry.blog, identifier: entry.identifier, address }
}

// Returns the entries with only the addresses that count. None of a repost's do, since its article
// already has those that it gave at first.
pub fn counted(listed: [Entry], recorded: [Article], strays: Set<Stray>) -> List<Entry> {
  positions = articles.positions(recorded)
  listed.map(entry => {
    is_repost =
      positions.get(entry.identifier) is some(at) and recorded[at].is_reposted_by(entry.blog)
    addresses =
      entry.addresses.filter(address => not is_repost and not strays.has(stray_of(entry, address)))
    Entry { ..entry, addresses }
  })
}

// Notes the strays among the addresses that a run didn't count. The only address that's spared is
// one that may be the repost's own new page, and that can't join its article to another.
pub fn note_strays(edit strays: Set<Stray>, listed: [Entry], merged: [Article]) {
  positions = articles.positions(merged)
  var holders = Map<Address, Size>()
  for at, article in merged {
    for address in article.addresses { holders[address] = at }
  }

  for entry in listed {
    at = positions.get(entry.identifier) else panic("each entry was merged")
    for address in entry.addresses {
      if merged[at].addresses.has(address) { continue }
      if not entry.is_on_own_site or holders.get_or_insert(address, at) != at {
        strays.add(stray_of(entry, address))
      }
    }
  }
}
