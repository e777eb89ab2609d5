// Decides which entries and recorded articles are the same article. It's never given a title.
import graph { UnionFind }
import ./links { Address }

// What an entry or a recorded article is known by. Only an entry has a file.
pub data Keys { file: Text? = none, identifiers: List<Text>, addresses: List<Address> }

// Returns the positions in `all`, with one group for each article. The groups are in the order of
// their first members, and the members are in order too.
//
// An identifier in common always joins two. So does an address, unless it's in `ambiguous`, which
// gains each address that turns out to belong to several articles. `is_copy` says whether a file's
// entries with an address are copies of a post on another blog's site.
pub fn group(
  all: [Keys],
  edit ambiguous: Set<Address>,
  is_copy: fn(Text, Address) -> Bool,
) -> List<List<Size>> {
  claim is_grouping(result, all.size)
  claim every address in old ambiguous { ambiguous.has(address) }

  // Nothing is shown twice: those that have a key in common are in one group.
  claim every i in 0..result.size {
    every j in 0..result.size {
      every a in result[i] {
        every b in result[j] { i == j or not is_linked(all[a], all[b], ambiguous) }
      }
    }
  }

  // Nothing is hidden: a group is never made of two sides that have no key in common.
  claim every side: Set<Int> {
    if stands_apart(side, all, ambiguous) {
      every members in result {
        every a in members { side.has(a) == side.has(members[0]) }
      }
    }
  }

  var sets = UnionFind.new()
  identifiers = all.map(keys => copy keys.identifiers)
  join(edit sets, identifiers)
  add_ambiguous(groups_in(edit sets, all.size), all, edit ambiguous, is_copy)

  addresses = all.map(keys => keys.addresses.filter(address => not ambiguous.has(address)))
  prove every a in 0..all.size {
    every b in 0..all.size {
      not overlap(identifiers[a], identifiers[b]) or is_together(sets, a, b)
    }
  }

  prove every a in 0..all.size {
    every b in 0..all.size {
      is_linked(all[a], all[b], ambiguous)
        == (overlap(identifiers[a], identifiers[b]) or overlap(addresses[a], addresses[b]))
    }
  }

  join(edit sets, addresses)
  prove every a in 0..all.size {
    every b in 0..all.size {
      not is_linked(all[a], all[b], ambiguous) or is_together(sets, a, b)
    }
  }

  prove every side: Set<Int> {
    if stands_apart(side, all, ambiguous) {
      is_closed(side, identifiers) and is_closed(side, addresses)
    }
  }

  prove every side: Set<Int> {
    if stands_apart(side, all, ambiguous) { keeps_to(sets, side) }
  }

  groups = groups_in(edit sets, all.size)
  prove every side: Set<Int> {
    if stands_apart(side, all, ambiguous) { keeps_to(sets, side) }
  }

  prove every members in groups {
    every a in members { is_together(sets, a, members[0]) }
  }

  groups
}

// Whether each position below `size` is in just one group, and no group is empty.
pub spec fn is_grouping(groups: [List<Size>], size: Int) -> Bool {
  (every members in groups {
    not members.is_empty() and every member in members { member < size }
  })
    and (every position in 0..size {
      any members in groups { members.has(position) }
    })
    and every i in 0..groups.size {
      every j in 0..groups.size {
        every member in groups[i] { i == j or not groups[j].has(member) }
      }
    }
}

pub spec fn is_linked(first: Keys, second: Keys, ambiguous: Set<Address>) -> Bool {
  (any identifier in first.identifiers { second.identifiers.has(identifier) })
    or any address in first.addresses {
      second.addresses.has(address) and not ambiguous.has(address)
    }
}

// Whether nothing at the positions in `side` has a key in common with anything outside it.
pub spec fn stands_apart(side: Set<Int>, all: [Keys], ambiguous: Set<Address>) -> Bool {
  every a in 0..all.size {
    every b in 0..all.size {
      side.has(a) == side.has(b) or not is_linked(all[a], all[b], ambiguous)
    }
  }
}

// Whether no set has members both in and outside `side`.
spec fn keeps_to(sets: UnionFind, side: Set<Int>) -> Bool {
  every k: Int { side.has(k) == side.has(sets.smallest_in_set(k)) }
}

spec fn is_together(sets: UnionFind, a: Int, b: Int) -> Bool {
  sets.smallest_in_set(a) == sets.smallest_in_set(b)
}

// Joins the sets of any two positions whose lists have a key in common, and no others.
fn join<K: Key + Copy + Owned>(edit sets: UnionFind, lists: [List<K>]) {
  claim every a in 0..lists.size {
    every b in 0..lists.size { not overlap(lists[a], lists[b]) or is_together(sets, a, b) }
  }

  claim every a: Int {
    every b: Int { not is_together(old sets, a, b) or is_together(sets, a, b) }
  }

  claim every side: Set<Int> {
    if is_closed(side, lists) and keeps_to(old sets, side) { keeps_to(sets, side) }
  }

  var first_with = Map<K, Size>()
  for position, keys in lists {
    invariant every key, first in first_with { first < lists.size and lists[first].has(key) }

    for at, key in keys {
      invariant every a in 0..position { is_joined(sets, first_with, a, lists[a]) }
      invariant is_joined(sets, first_with, position, keys[..at])
      invariant every side: Set<Int> {
        if is_closed(side, lists) and keeps_to(old sets, side) { keeps_to(sets, side) }
      }

      first = copy first_with.get_or_insert(key, position)
      prove overlap(lists[position], lists[first])
      _ = sets.union(position, first)
    }
  }
}

spec fn is_joined<K: Key>(
  sets: UnionFind,
  first_with: Map<K, Size>,
  position: Int,
  keys: [K],
) -> Bool {
  every key in keys {
    first_with.get(key) is some(first) and is_together(sets, position, first)
  }
}

spec fn overlap<K: Key>(first: [K], second: [K]) -> Bool {
  any key in first { second.has(key) }
}

spec fn is_closed<K: Key>(side: Set<Int>, lists: [List<K>]) -> Bool {
  every a in 0..lists.size {
    every b in 0..lists.size {
      side.has(a) == side.has(b) or not overlap(lists[a], lists[b])
    }
  }
}

// A file that lists two entries under different identifiers is saying that they're two articles. So
// an address that both have, or have had, is one like a status page's, and says nothing. But a
// blog can't say that of another's post, which it may link to as often as it likes.
fn add_ambiguous(
  groups: [List<Size>],
  all: [Keys],
  edit ambiguous: Set<Address>,
  is_copy: fn(Text, Address) -> Bool,
) {
  claim every address in old ambiguous { ambiguous.has(address) }

  var listed = Set<(Text, Address)>()
  for members in groups {
    files = Set.of(members.filter_map(member => copy all[member].file))
    addresses = Set.of(members.flat_map(member => copy all[member].addresses))
    for file in files {
      for address in addresses {
        if not listed.has((file, address)) {
          listed.add((file, address))
        } else if not ambiguous.has(address) and not is_copy(file, address) {
          ambiguous.add(address)
        }
      }
    }
  }
}

fn groups_in(edit sets: UnionFind, size: Size) -> List<List<Size>> {
  claim sets.has_same_roots(old sets)
  claim is_grouping(result, size)
  claim every i in 0..result.size {
    every j in 0..result.size {
      every a in result[i] {
        every b in result[j] { (i == j) == is_together(sets, a, b) }
      }
    }
  }

  var by_root = Map<Size, List<Size>>()
  for position in 0..size {
    invariant sets.has_same_roots(old sets)
    invariant every root, members in by_root {
      not members.is_empty()
        and every member in members { member < position and sets.smallest_in_set(member) == root }
    }

    invariant every done in 0..position {
      any _, members in by_root { members.has(done) }
    }

    by_root.get_or_insert(sets.find(position), []).push(position)
  }

  by_root.values()
}
