fn keys(file: Str?, identifier: Str, addresses: Str = "") -> Keys {
  Keys { file, identifiers: [identifier], addresses: addresses.words().map(word => Address(word)) }
}

fn groups_of(all: [Keys]) -> Text {
  var ambiguous = Set<Address>()
  "{group(all, edit ambiguous, (_, _) => false)}"
}

test "an identifier or an address in common joins entries, through any chain of them" {
  expect groups_of([keys("a", "1", "x"), keys("b", "2", "y"), keys("c", "1", "z")])
    == "[[0, 2], [1]]"
  expect groups_of([keys("a", "1", "x"), keys("b", "2", "x")]) == "[[0, 1]]"
  expect groups_of([keys("a", "1", "x"), keys("b", "2", "y"), keys("c", "1", "y")]) == "[[0, 1, 2]]"
}

test "a blog that changes its ids is followed by its addresses" {
  expect groups_of([keys(none, "old", "x"), keys("a", "new", "x")]) == "[[0, 1]]"
}

test "entries that one file tells apart stay apart, even after one has left it" {
  var ambiguous = Set<Address>()
  first = [keys("a", "1", "status"), keys("a", "2", "status")]
  expect group(first, edit ambiguous, (_, _) => false).size == 2

  later = [keys(none, "1", "status"), keys(none, "2", "status"), keys("a", "3", "status")]
  expect group(later, edit ambiguous, (_, _) => false).size == 3
}

test "an address that passes to a new post doesn't take the old post with it" {
  expect groups_of([keys(none, "1", "latest"), keys("a", "1", "archive"), keys("a", "2", "latest")])
    == "[[0, 1], [2]]"
}

// Few values, so that keys often meet.
type Few = u8 where it < 5
data Drawn { file: Few?, identifier: Few, address: Few? }
type Drawing = List<Drawn> where it.size <= 12
type Copies = List<(Few, Few)> where it.size <= 8  // by file and address

// Returns, for every pair, whether a chain of `is_linked` leads from one to the other.
fn chains(size: Size, is_linked: fn(Int, Int) -> Bool) -> List<List<Bool>> {
  var reaches = List.filled_by(size, a => List.filled_by(size, b => a == b or is_linked(a, b)))
  for via in 0..size {
    for a in 0..size {
      for b in 0..size {
        if reaches[a][via] and reaches[via][b] { reaches[a][b] = true }
      }
    }
  }

  reaches
}

test "matches a model that compares every pair" (drawn: Drawing, copies: Copies) {
  var in_doubt = List<Few?>()
  for a in drawn {
    for b in drawn {
      if a.file is none or a.file != b.file or a.identifier == b.identifier { continue }
      for had in drawn.filter(other => other.identifier == a.identifier) {
        if copies.any(pair => a.file == pair.0 and had.address == pair.1) { continue }
        if drawn.any(other => other.identifier == b.identifier and other.address == had.address) {
          in_doubt.push(had.address)
        }
      }
    }
  }

  same = chains(drawn.size, (a, b) => {
    address = drawn[a].address
    drawn[a].identifier == drawn[b].identifier
      or (address is not none and address == drawn[b].address and not in_doubt.has(address))
  })

  var ambiguous = Set<Address>()
  all = drawn.map(one => Keys {
    file: one.file.map(file => "{file}"),
    identifiers: ["{one.identifier}"],
    addresses: [one.address].filter_map(address => Address("{try address}")),
  })

  groups = group(all, edit ambiguous, (file, address) => {
    copies.any(pair => file == "{pair.0}" and address == Address("{pair.1}"))
  })

  expect groups.sum(members => members.size) == drawn.size
  for a in 0..drawn.size {
    for b in 0..drawn.size {
      expect groups.any(members => members.has(a) and members.has(b)) == same[a][b]
    }
  }
}
