// Decides which entries and recorded articles are the same article. It's never given a title.
import graph { UnionFind }
import ./links { Address }

// What an entry or a recorded article is known by. Only an entry has a file.
pub data Keys { file: Text? = none, identifiers: List<Text>, addresses: List<Address> }

// Returns the positions in `all`, with one group for each article. The groups are in the order of
// their first members, and the members are in order too.
//
// An identifier in common always joins two. So does an address, unless it's in `ambiguous`, which
// gains each address that turns out to belong to several articles.
pub fn group(all: [Keys], edit ambiguous: Set<Address>) -> List<List<Size>> {
  var sets = UnionFind.new()

  var first_with_identifier = Map<Text, Size>()
  for position, keys in all {
    for identifier in keys.identifiers {
      _ = sets.union(position, first_with_identifier.get_or_insert(identifier, position))
    }
  }

  add_ambiguous(groups_in(edit sets, all.size), all, edit ambiguous)

  var first_with_address = Map<Address, Size>()
  for position, keys in all {
    for address in keys.addresses {
      if ambiguous.has(address) { continue }
      _ = sets.union(position, first_with_address.get_or_insert(address, position))
    }
  }

  groups_in(edit sets, all.size)
}

// A file that lists two entries under different identifiers is saying that they're two articles. So
// an address that both have, or have had, is one like a status page's, and says nothing.
fn add_ambiguous(groups: [List<Size>], all: [Keys], edit ambiguous: Set<Address>) {
  var listed = Set<(Text, Address)>()
  for members in groups {
    files = Set.of(members.filter_map(member => copy all[member].file))
    addresses = Set.of(members.flat_map(member => copy all[member].addresses))
    for file in files {
      for address in addresses {
        if listed.has((file, address)) {
          ambiguous.add(address)
        } else {
          listed.add((file, address))
        }
      }
    }
  }
}

fn groups_in(edit sets: UnionFind, size: Size) -> List<List<Size>> {
  var by_root = Map<Size, List<Size>>()
  for position in 0..size {
    by_root.get_or_insert(sets.find(position), []).push(position)
  }

  by_root.values()
}
