// Hidden articles that are joined, pass between blogs or are reposted.
import ../entries { Entry, Revision }
import ../links { Address }
import ../record { Record }
import ../samples { day }
import ./drawn { Picks, Runs, Several, original }
import ./helpers { answers_to, everyone, expect_same_again, post, roomy }

fn linked(entry: Entry) -> Entry {
  link = entry.addresses.first().map(number => "https://x.example/{number}")
  Entry {
    ..entry,
    addresses: entry.addresses.map(number => Address("x.example/{number}")),
    revision: Revision { ..entry.revision, link },
  }
}

// Each entry links to its address, and one address is hidden throughout.
test "however articles join or pass, a hidden link is never shown, and a second run agrees" (
  runs: Runs,
  hidden: Several,
) {
  (address, link) = (Address("x.example/{hidden}"), "https://x.example/{hidden}")
  hide = Set.of([address])
  var record = Record.new()
  for today, run in runs {
    listed = run.listed().map(entry => linked(entry))
    feed = record.merge(listed, run.blogs(), roomy, day(today), hide)
    expect feed.all(article => article.revision.link != link)

    // With room for all, nothing is left out by a URL that's warned of.
    is_unmatched = record.unmatched(hide).has(address)
    for entry in listed {
      is_shown = feed.any(article => answers_to(article, entry.identifier))
      expect is_shown or not is_unmatched
    }

    record = expect_same_again(record, feed, listed, run.blogs(), roomy, day(today), hide)
    expect record.unmatched(hide).has(address) == is_unmatched
  }
}

test "an article that a join gives to a blog that no longer lists it is hidden by the link shown" {
  off_site = Entry { ..post("a", "2", "y", "second", none), is_on_own_site: false }
  runs: List<Entry> = [
    post("a", "1", "x", "first", none),
    off_site,
    post("b", "2", "z", "taken", none),
    Entry { ..off_site, addresses: [Address("later")] },
  ]

  var record = Record.new()
  for today, entry in runs {
    _ = record.merge([linked(entry)], everyone, roomy, day(today))
  }

  joining = linked(Entry { ..post("b", "1", "y", "pick", none), is_on_own_site: false })
  is_hidden = each(true, false)
  hide = Set.of([Address(if is_hidden { "x.example/later" } else { "x.example/other" })])
  shown = record.merge([joining], everyone, roomy, day(9), hide)
  expect shown.size == if is_hidden { 0 } else { 1 }
  expect shown.all(article => article.revision.link == "https://x.example/later")
}

test "whatever reposts link to later, hiding one post hides no other" (
  picks: Picks,
  hidden: Several,
) {
  posts = List.filled_by(7, number => original(number))
  reposted = picks.filter(pick => pick.blog != pick.post % 4)
  first = reposted.map(pick => pick.linking_to(pick.post))
  later = reposted.map(pick => pick.linking_to(pick.later_link))
  expected = posts.map(one => copy one.identifier).filter(id => id != "post {hidden}")
  var record = Record.new()
  for carried in [first, later, later] {
    feed = record.merge(posts + carried, everyone, roomy, day(100), Set.of([Address("{hidden}")]))
    expect feed.map(article => copy article.id) == expected
  }
}
