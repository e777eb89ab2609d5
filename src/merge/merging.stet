// How a run's entries are merged into the record, and the feed is chosen from it.
part of record

import ../articles { are_distinct }
import ../matching
import ../selection { Candidate, Limits }
import ./assembly
import ./keys
import ./lemmas
import ./terms {
  continues, describes, differs_only_in_publishing, has_address, has_id, has_keys_of, has_no_room,
  is_left_out, is_listed, is_on_one_side, is_part_of, keeps_out, share_only, shares_no_key,
}

// Takes in all that the files list now, and returns the merged feed's articles in order. `blogs`
// are all those in the config, whether or not they list anything. An article with an address in
// `hide` is recorded like any other, but doesn't compete for room.
pub fn Record.merge(
  edit self,
  listed: [Entry],
  blogs: Set<Text>,
  limits: Limits,
  now: Moment,
  hide: Set<Address> = Set(),
) -> List<Article> {
  // The entries, without the addresses that count for nothing.
  spec counted = reposts.counted(listed, old @articles, old @strays)

  // The feed isn't too long, no blog has more than its share, and the newest comes first.
  claim result.size <= limits.max_entries
  claim every blog: Text {
    result.count(article => article.home.blog == blog) <= limits.max_per_blog
  }

  claim every i in 1..result.size { result[i - 1].published >= result[i].published }

  // What goes out is in the record, which knows that it has gone out.
  claim every article in result { article.was_published and @articles.has(article) }

  // No identifier leads to two articles, and no article is in the feed twice.
  claim are_distinct(@articles) and are_distinct(result)

  // Nor does an address, unless it's ambiguous, and then it stays so.
  claim share_only(@ambiguous_addresses, @articles)
  claim every address in old @ambiguous_addresses { @ambiguous_addresses.has(address) }

  // Nothing else joins two, whatever their titles and whatever reposts link to: no article has both
  // what's on one side and what's on the other, unless a key that counts leads across.
  claim every side: Set<Int> {
    if shares_no_key(side, old @articles, counted, @ambiguous_addresses) {
      every article in @articles { is_on_one_side(article, side, old @articles, counted) }
    }
  }

  // Only what's listed is in the feed, and it's only left out if it's hidden or has no room.
  claim every article in result { is_listed(article, listed) }
  claim every entry in counted {
    any article in @articles {
      has_keys_of(article, entry)
        and (result.has(article)
          or hiding.is_hidden(article, @aliases, hide)
          or has_no_room(article, result, limits))
    }
  }

  // No article is forgotten, and each keeps its identifier and its blog.
  claim every was in old @articles {
    any heir in @articles { continues(heir, was, old @articles, counted, blogs, @sites) }
  }

  // The feed has each article in the latest words that the record has of its own blog's.
  claim every article in result { article.shows_own_words() }

  // Nothing hidden is in the feed: not what has ever had such an address, whoever lists it now and
  // wherever it has moved, nor what's listed with one that counts.
  claim every article in result { not hiding.is_hidden(article, @aliases, hide) }
  claim keeps_out(hide, old @articles, result)
  claim every entry in counted {
    every address in entry.addresses {
      not hide.has(entries.unscoped(address)) or is_left_out(entry.identifier, result)
    }
  }

  candidates = @take_in(reposts.counted(listed, @articles, @strays), blogs, now)
  reposts.note_strays(edit @strays, listed, @articles)
  hiding.note_aliases(edit @aliases, listed, @articles, @strays)
  spec merged = @articles
  feed = @fill_feed(candidates, limits, hide)
  proof lemmas.publishing_continues(old @articles, counted, merged, @articles, blogs, @sites)
  proof lemmas.stays_hidden(hide, old @articles, merged, feed)
  proof lemmas.is_hidden_at_once(hide, counted, merged, feed)
  feed
}

// Matches the entries with the recorded articles, and makes one article of each group. It returns a
// candidate for each article that's listed.
fn Record.take_in(edit self, listed: [Entry], blogs: Set<Text>, now: Moment) -> List<Candidate> {
  claim are_distinct(@articles) and share_only(@ambiguous_addresses, @articles)
  claim every address in old @ambiguous_addresses { @ambiguous_addresses.has(address) }
  claim every was in old @articles {
    any heir in @articles { continues(heir, was, old @articles, listed, blogs, @sites) }
  }

  claim every side: Set<Int> {
    if shares_no_key(side, old @articles, listed, @ambiguous_addresses) {
      every article in @articles { is_on_one_side(article, side, old @articles, listed) }
    }
  }

  claim every candidate in result { @articles[candidate.article].shows_own_words() }
  claim every candidate in result {
    describes(candidate, @articles) and is_listed(@articles[candidate.article], listed)
  }

  claim every n: Size { result.count(candidate => candidate.article == n) <= 1 }
  claim every entry in listed {
    any candidate in result { has_keys_of(@articles[candidate.article], entry) }
  }

  recorded = replace(edit @articles, [])
  member_keys = keys.of_members(recorded, listed)
  note_posts(edit @sites, listed)
  blog_of = Map.of(listed, entry => (copy entry.file, copy entry.blog))
  groups = matching.group(
    member_keys,
    edit @ambiguous_addresses,
    (file, address) => @sites.is_copy(blog_of[file], address),
  )

  prove every i in 0..groups.size {
    every j in 0..groups.size {
      every id: Text {
        i == j
          or not has_id(groups[i], id, recorded, listed)
          or not has_id(groups[j], id, recorded, listed)
      }
    }
  }

  prove every i in 0..groups.size {
    every j in 0..groups.size {
      every address: Address {
        i == j
          or not has_address(groups[i], address, recorded, listed)
          or not has_address(groups[j], address, recorded, listed)
          or @ambiguous_addresses.has(address)
      }
    }
  }

  var candidates = List<Candidate>()
  for at, members in groups {
    invariant @articles.size == at
    invariant every candidate in candidates {
      candidate.article < at and @articles[candidate.article].shows_own_words()
    }

    invariant every i in 0..at {
      every member in groups[i] {
        member >= recorded.size
          or continues(@articles[i], recorded[member], recorded, listed, blogs, @sites)
      }
    }

    invariant every i in 0..at {
      every id: Text {
        @articles[i].is_known_as(id) == has_id(groups[i], id, recorded, listed)
      }
    }

    invariant every i in 0..at {
      every address: Address {
        @articles[i].addresses.has(address) == has_address(groups[i], address, recorded, listed)
      }
    }

    invariant every candidate in candidates {
      describes(candidate, @articles) and is_listed(@articles[candidate.article], listed)
    }

    invariant every n: Size {
      candidates.count(candidate => candidate.article == n) <= if n < at { 1 } else { 0 }
    }

    invariant every i in 0..at {
      every member in groups[i] {
        member < recorded.size or any candidate in candidates { candidate.article == i }
      }
    }

    article = assembly.of_group(members, recorded, listed, blogs, @sites, now)
    if members.any(member => member >= recorded.size) {
      prove is_listed(article, listed)
      candidates.push(Candidate {
        article: @articles.size,
        blog: article.home.blog,
        published: article.published,
      })
    }

    @articles.push(article)
  }

  prove every k in 0..listed.size {
    any i in 0..groups.size { groups[i].has(recorded.size + k) }
  }

  prove every k in 0..listed.size {
    every i in 0..groups.size {
      not groups[i].has(recorded.size + k) or has_keys_of(@articles[i], listed[k])
    }
  }

  prove every k in 0..listed.size {
    any candidate in candidates { has_keys_of(@articles[candidate.article], listed[k]) }
  }

  prove every k in 0..recorded.size {
    any i in 0..groups.size { groups[i].has(k) }
  }

  prove every side: Set<Int> {
    if shares_no_key(side, recorded, listed, @ambiguous_addresses) {
      matching.stands_apart(side, member_keys, @ambiguous_addresses)
    }
  }

  prove every i in 0..groups.size {
    every member in 0..member_keys.size {
      not is_part_of(member, @articles[i], recorded, listed) or groups[i].has(member)
    }
  }

  candidates
}

// `counted` has only the addresses that count.
fn note_posts(edit known: Sites, counted: [Entry]) {
  for entry in counted { known.note_pages(entry.blog, entry.addresses) }
}

// Publishes as many of the candidates that aren't hidden as there's room for.
fn Record.fill_feed(
  edit self,
  candidates: [Candidate],
  limits: Limits,
  hide: Set<Address>,
) -> List<Article> {
  proved require are_distinct(@articles)
  proved require every one in candidates { describes(one, @articles) }
  proved require every n: Size { candidates.count(one => one.article == n) <= 1 }

  claim differs_only_in_publishing(@articles, old @articles) and are_distinct(result)
  claim result.size <= limits.max_entries
  claim every blog: Text {
    result.count(article => article.home.blog == blog) <= limits.max_per_blog
  }

  claim every i in 1..result.size { result[i - 1].published >= result[i].published }
  claim every article in result {
    article.was_published and any one in candidates { identical(article, @articles[one.article]) }
  }

  claim every article in result { not hiding.is_hidden(article, @aliases, hide) }
  claim keeps_out(hide, old @articles, result)
  claim every one in candidates {
    result.has(@articles[one.article])
      or hiding.is_hidden(@articles[one.article], @aliases, hide)
      or has_no_room(@articles[one.article], result, limits)
  }

  picks = selection.choose(hiding.visible(candidates, @articles, @aliases, hide), limits)
  proof lemmas.none_is_repeated(picks)

  feed = @publish(picks)
  prove every i in 0..@articles.size {
    hiding.is_hidden(@articles[i], @aliases, hide)
      == hiding.is_hidden((old @articles)[i], @aliases, hide)
  }

  feed
}

fn Record.publish(edit self, picks: [Candidate]) -> List<Article> {
  proved require every pick in picks { describes(pick, @articles) }

  claim differs_only_in_publishing(@articles, old @articles) and result.size == picks.size
  claim every i in 0..picks.size {
    identical(result[i], @articles[picks[i].article]) and result[i].was_published
  }

  claim every blog: Text {
    result.count(article => article.home.blog == blog) == picks.count(pick => pick.blog == blog)
  }

  claim every since: Moment {
    result.count(article => article.published >= since)
      == picks.count(pick => pick.published >= since)
  }

  claim every since: Moment {
    every blog: Text {
      result.count(article => article.published >= since and article.home.blog == blog)
        == picks.count(pick => pick.published >= since and pick.blog == blog)
    }
  }

  for at, pick in picks {
    invariant every done in picks[..at] { @articles[done.article].was_published }

    @articles[pick.article].mark_published()
  }

  picks.map(pick => @articles[pick.article])
}
