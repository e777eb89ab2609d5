// Steps in the proofs of the merge's claims. None of this runs, and none of it is a rule.
import ../articles { Article }
import ../entries { Entry }
import ../links { Address }
import ../nesting
import ../selection { Candidate }
import ../sites { Sites }
import ./terms {
  continues, differs_only_in_publishing, has_keys_of, has_nearer_carrier, is_left_out, keeps_blog,
  keeps_identifier, keeps_keys, keeps_out,
}

// Marking articles as published leaves each one the heir that it was.
pub proof fn publishing_continues(
  recorded: [Article],
  listed: [Entry],
  merged: [Article],
  published: [Article],
  blogs: Set<Text>,
  sites: Sites,
) {
  require differs_only_in_publishing(published, merged)
  require every was in recorded {
    any heir in merged { continues(heir, was, recorded, listed, blogs, sites) }
  }

  claim every was in recorded {
    any heir in published { continues(heir, was, recorded, listed, blogs, sites) }
  }

  prove every i in 0..merged.size {
    every blog: Text {
      not has_nearer_carrier(blog, merged[i], recorded, listed, blogs, sites)
        or has_nearer_carrier(blog, published[i], recorded, listed, blogs, sites)
    }
  }

  prove every i in 0..merged.size {
    every was in recorded {
      not continues(merged[i], was, recorded, listed, blogs, sites)
        or continues(published[i], was, recorded, listed, blogs, sites)
    }
  }
}

// What keeps the merged articles out of the feed keeps out the recorded ones that they came of.
pub proof fn stays_hidden(
  hide: Set<Address>,
  recorded: [Article],
  merged: [Article],
  feed: [Article],
) {
  require keeps_out(hide, merged, feed)
  require every was in recorded {
    any heir in merged { keeps_keys(heir, was) }
  }

  claim keeps_out(hide, recorded, feed)
}

// It keeps out the entries that they came of, too.
pub proof fn is_hidden_at_once(
  hide: Set<Address>,
  listed: [Entry],
  merged: [Article],
  feed: [Article],
) {
  require keeps_out(hide, merged, feed)
  require every entry in listed {
    any article in merged { has_keys_of(article, entry) }
  }

  claim every entry in listed {
    every address in entry.addresses {
      not hide.has(entries.unscoped(address)) or is_left_out(entry.identifier, feed)
    }
  }
}

// If no article is picked more than once, no two picks are of one article.
pub proof fn none_is_repeated(picks: [Candidate]) {
  require every n: Size { picks.count(pick => pick.article == n) <= 1 }
  claim every i in 0..picks.size {
    every j in 0..i { picks[i].article != picks[j].article }
  }

  if not picks.is_empty() { none_is_repeated(picks[..picks.size - 1]) }
}

// What holds of the regraded articles holds of the recorded ones, but for a blog that's outdone.
pub proof fn continues_each(
  heir: Article,
  same: [Article],
  regraded: [Article],
  copies: [Entry],
  rivals: Set<Text>,
  recorded: [Article],
  listed: [Entry],
  blogs: Set<Text>,
  sites: Sites,
) {
  require every rival in rivals { blogs.has(rival) }
  require every was in same {
    keeps_keys(heir, was) and any one in recorded { identical(one, was) }
  }

  require every entry in copies {
    has_keys_of(heir, entry) and any one in listed { identical(one, entry) }
  }

  require regraded.size == same.size and every i in 0..same.size {
    regraded[i].is_same_but_for_site(same[i])
      and (regraded[i].home == same[i].home
        or nesting.is_outdone(same[i].home.blog, same, copies, rivals, sites))
  }

  require every was in regraded {
    keeps_identifier(heir, was, regraded) and keeps_blog(heir, was, regraded, blogs)
  }

  claim every was in same { continues(heir, was, recorded, listed, blogs, sites) }

  prove every i in 0..same.size {
    not heir.goes_on_from(regraded[i]) or heir.goes_on_from(same[i])
  }

  prove every i in 0..same.size { keeps_identifier(heir, regraded[i], regraded) }
  prove every i in 0..same.size { keeps_identifier(heir, same[i], same) }
  prove every i in 0..same.size { keeps_identifier(heir, same[i], recorded) }
  prove every blog: Text {
    not nesting.is_outdone(blog, same, copies, rivals, sites)
      or has_nearer_carrier(blog, heir, recorded, listed, blogs, sites)
  }

  prove every i in 0..same.size {
    regraded[i].home != same[i].home or keeps_blog(heir, same[i], recorded, blogs)
  }
}
