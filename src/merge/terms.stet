// The terms that the merge's claims are written in. None of this runs.
//
// `recorded` is the articles from before a run, and `listed` is the run's entries. A *member* is a
// position in `recorded` followed by `listed`, and an article's *heir* is what the run makes of it.
import ../articles { Article }
import ../entries { Entry }
import ../links { Address }
import ../selection { Candidate, Limits }
import ../sites { Sites }

pub spec fn has_keys_of(article: Article, entry: Entry) -> Bool {
  article.is_known_as(entry.identifier)
    and every address in entry.addresses { article.addresses.has(address) }
}

pub spec fn is_listed(article: Article, listed: [Entry]) -> Bool {
  any entry in listed { article.is_known_as(entry.identifier) }
}

pub spec fn is_left_out(id: Text, feed: [Article]) -> Bool {
  every article in feed { not article.is_known_as(id) }
}

// Whether no identifier of an article with one of these addresses leads into the feed.
pub spec fn keeps_out(hide: Set<Address>, all: [Article], feed: [Article]) -> Bool {
  every article in all {
    every address in article.addresses {
      every id: Text {
        not hide.has(entries.unscoped(address))
          or not article.is_known_as(id)
          or is_left_out(id, feed)
      }
    }
  }
}

// Whether the feed, or the article's blog's share, is full of articles that are at least as new.
pub spec fn has_no_room(article: Article, feed: [Article], limits: Limits) -> Bool {
  feed.count(other => other.published >= article.published) >= limits.max_entries
    or feed.count(
      other => other.published >= article.published and other.home.blog == article.home.blog
    ) >= limits.max_per_blog
}

// A candidate counts against its article's own blog, whichever blogs list it.
pub spec fn describes(candidate: Candidate, all: [Article]) -> Bool {
  candidate.article < all.size
    and all[candidate.article].home.blog == candidate.blog
    and all[candidate.article].published == candidate.published
}

pub spec fn differs_only_in_publishing(after: [Article], before: [Article]) -> Bool {
  after.size == before.size
    and every i in 0..after.size { after[i].is_same_but_for_publishing(before[i]) }
}

// Whether no two of them have an address in common, unless it's ambiguous.
pub spec fn share_only(ambiguous: Set<Address>, all: [Article]) -> Bool {
  every i in 0..all.size {
    every j in 0..all.size {
      every address in all[i].addresses {
        i == j or not all[j].addresses.has(address) or ambiguous.has(address)
      }
    }
  }
}

// Whether `heir` is what has become of `was`, which is one of `recorded`.
pub spec fn continues(
  heir: Article,
  was: Article,
  recorded: [Article],
  listed: [Entry],
  blogs: Set<Text>,
  sites: Sites,
) -> Bool {
  opaque

  keeps_keys(heir, was)
    and keeps_identifier(heir, was, recorded)
    and (keeps_blog(heir, was, recorded, blogs)
      or (heir.home.rank() <= was.home.off_site().rank()
        and has_nearer_carrier(was.home.blog, heir, recorded, listed, blogs, sites)))
}

pub spec fn keeps_keys(heir: Article, was: Article) -> Bool {
  (every id: Text { not was.is_known_as(id) or heir.is_known_as(id) })
    and keeps_addresses(heir, was)
}

pub spec fn keeps_addresses(heir: Article, was: Article) -> Bool {
  every address in was.addresses { heir.addresses.has(address) }
}

// If several turn out to be one, it goes on as one of them, and a published one if `was` is.
pub spec fn keeps_identifier(heir: Article, was: Article, recorded: [Article]) -> Bool {
  any kept in recorded {
    heir.goes_on_from(kept) and (kept.was_published or not was.was_published)
  }
}

// It leaves a blog in the config only for better grounds, or for those of a joined article's blog
// if they're as good.
pub spec fn keeps_blog(heir: Article, was: Article, recorded: [Article], blogs: Set<Text>) -> Bool {
  not blogs.has(was.home.blog)
    or heir.home.rank() < was.home.rank()
    or (heir.home.rank() == was.home.rank() and any other in recorded {
      (other.home == heir.home or other.home.off_site() == heir.home) and heir.is_known_as(other.id)
    })
}

// Whether a blog in the config that has carried `heir` is nearer than `blog` to one of its pages.
pub spec fn has_nearer_carrier(
  blog: Text,
  heir: Article,
  recorded: [Article],
  listed: [Entry],
  blogs: Set<Text>,
  sites: Sites,
) -> Bool {
  opaque

  any rival in blogs {
    any page: Address {
      sites.is_nearer(rival, blog, page)
        and ((any was in recorded { heir.is_known_as(was.id) and was.carriers().has(rival) })
          or any entry in listed { heir.is_known_as(entry.identifier) and entry.blog == rival })
        and (heir.addresses.has(page)
          or (any was in recorded { heir.is_known_as(was.id) and was.last_page_of(blog) == page })
          or any entry in listed {
            heir.is_known_as(entry.identifier) and entry.revision.page() == page
          })
    }
  }
}

// Whether no member in `side` has an identifier, a former one or an unambiguous address in common
// with one outside it.
pub spec fn shares_no_key(
  side: Set<Int>,
  recorded: [Article],
  listed: [Entry],
  ambiguous: Set<Address>,
) -> Bool {
  every a in 0..recorded.size + listed.size {
    every b in 0..recorded.size + listed.size {
      if side.has(a) != side.has(b) {
        (every id: Text {
          not (member_had_id(a, id, recorded, listed) and member_had_id(b, id, recorded, listed))
        })
          and every address: Address {
            ambiguous.has(address)
              or not member_has_address(a, address, recorded, listed)
              or not member_has_address(b, address, recorded, listed)
          }
      }
    }
  }
}

pub spec fn is_on_one_side(
  article: Article,
  side: Set<Int>,
  recorded: [Article],
  listed: [Entry],
) -> Bool {
  every a in 0..recorded.size + listed.size {
    every b in 0..recorded.size + listed.size {
      if is_part_of(a, article, recorded, listed) and is_part_of(b, article, recorded, listed) {
        side.has(a) == side.has(b)
      }
    }
  }
}

pub spec fn has_id(members: [Size], id: Text, recorded: [Article], listed: [Entry]) -> Bool {
  any member in members { member_has_id(member, id, recorded, listed) }
}

pub spec fn has_address(
  members: [Size],
  address: Address,
  recorded: [Article],
  listed: [Entry],
) -> Bool {
  any member in members { member_has_address(member, address, recorded, listed) }
}

// Whether the recorded article or the entry at this position of the two lists has the identifier.
pub spec fn member_has_id(member: Int, id: Text, recorded: [Article], listed: [Entry]) -> Bool {
  if member < recorded.size {
    recorded.get(member) is some(article) and article.is_known_as(id)
  } else {
    listed.get(member - recorded.size) is some(entry) and entry.identifier == id
  }
}

pub spec fn member_had_id(member: Int, id: Text, recorded: [Article], listed: [Entry]) -> Bool {
  member_has_id(member, id, recorded, listed)
    or (listed.get(member - recorded.size) is some(entry) and entry.former_identifier?.id == id)
}

pub spec fn member_has_address(
  member: Int,
  address: Address,
  recorded: [Article],
  listed: [Entry],
) -> Bool {
  if member < recorded.size {
    recorded.get(member) is some(article) and article.addresses.has(address)
  } else {
    listed.get(member - recorded.size) is some(entry) and entry.addresses.has(address)
  }
}

pub spec fn is_part_of(
  member: Int,
  article: Article,
  recorded: [Article],
  listed: [Entry],
) -> Bool {
  any id: Text {
    member_has_id(member, id, recorded, listed) and article.is_known_as(id)
  }
}
