// Makes one article of what matching has put in one group. That takes three steps:
//
// 1. `nesting` settles whose site a link is on, if one blog's is inside another's.
// 2. `join_recorded` joins the group's recorded articles, if it has several.
// 3. `update_from_copies` takes in the group's entries, and settles the article's blog and text.
import ../articles { Article }
import ../entries { Entry }
import ../links { Address }
import ../nesting
import ../origins { Origin }
import ../sightings { is_before, outranks, stamp_of }
import ../sites { Sites }
import ./lemmas
import ./terms { continues, has_address, has_id, keeps_blog, keeps_identifier }

// Makes one article of a group's members, which are positions in `recorded` followed by `listed`.
pub fn of_group(
  members: [Size],
  recorded: [Article],
  listed: [Entry],
  blogs: Set<Text>,
  sites: Sites,
  now: Moment,
) -> Article {
  claim every id: Text {
    result.is_known_as(id) == has_id(members, id, recorded, listed)
  }

  claim every address: Address {
    result.addresses.has(address) == has_address(members, address, recorded, listed)
  }

  claim every member in members {
    member >= recorded.size or continues(result, recorded[member], recorded, listed, blogs, sites)
  }

  claim every member in members { member < recorded.size or result.shows_own_words() }

  var same = members.filter(member => member < recorded.size).map(member => recorded[member])
  copies =
    members.filter(member => member >= recorded.size).map(member => listed[member - recorded.size])
  rivals = nesting.rivals_for(same, copies, blogs)
  spec was_same = same
  nesting.regrade(edit same, copies, rivals, sites)
  article =
    join_and_update(same, copies, entry => nesting.grounds_of(entry, rivals, sites), blogs, now)
  prove every id: Text {
    article.is_known_as(id)
      == ((any was in was_same { was.is_known_as(id) })
        or any entry in copies { entry.identifier == id })
  }

  prove every address: Address {
    article.addresses.has(address)
      == ((any was in was_same { was.addresses.has(address) })
        or any entry in copies { entry.addresses.has(address) })
  }

  proof lemmas.continues_each(
    article, was_same, same, copies, rivals, recorded, listed, blogs, sites,
  )
  prove every member in members {
    member >= recorded.size or any was in was_same { identical(was, recorded[member]) }
  }

  article
}

// `same` are the group's recorded articles, and `copies` are its entries. Either may be empty.
fn join_and_update(
  same: [Article],
  copies: [Entry],
  grounds_of: fn(Entry) -> Origin,
  blogs: Set<Text>,
  now: Moment,
) -> Article {
  claim every id: Text {
    result.is_known_as(id)
      == ((any was in same { was.is_known_as(id) })
        or any entry in copies { entry.identifier == id })
  }

  claim every address: Address {
    result.addresses.has(address)
      == ((any was in same { was.addresses.has(address) })
        or any entry in copies { entry.addresses.has(address) })
  }

  claim every was in same {
    keeps_identifier(result, was, same) and keeps_blog(result, was, same, blogs)
  }

  claim copies.is_empty() or result.shows_own_words()

  known = join_recorded(same, copies, blogs)
  if copies.is_empty() { return known else panic("a group has a member") }
  spec survivor = known
  article = update_from_copies(known, copies, grounds_of, blogs, now)
  prove every kept in same {
    if survivor is some(one) and one.goes_on_from(kept) { article.goes_on_from(kept) }
  }

  article
}

// Makes one article of recorded ones that are the same. There's nearly always one or none.
fn join_recorded(same: [Article], copies: [Entry], blogs: Set<Text>) -> Article? {
  claim (result is none) == same.is_empty()
  claim if result is some(one) {
    every id: Text {
      one.is_known_as(id) == any article in same { article.is_known_as(id) }
    }
  }

  claim if result is some(one) {
    every address: Address {
      one.addresses.has(address) == any article in same { article.addresses.has(address) }
    }
  }

  // The identifier that lasts is one that subscribers have seen, if they've seen any.
  claim if result is some(one) {
    any article in same {
      article.id == one.id and (article.was_published or same.all(other => not other.was_published))
    }
  }

  claim if result is some(one) {
    every was in same {
      keeps_identifier(one, was, same) and keeps_blog(one, was, same, blogs)
    }
  }

  claim if result is some(one) {
    blogs.has(one.home.blog) or same.all(was => not blogs.has(was.home.blog))
  }

  if same.is_empty() { return none }
  kept = same.find_where(article => article.was_published) else 0
  var survivor = copy same[kept]
  for position, article in same {
    invariant every id: Text {
      survivor.is_known_as(id)
        == (same[kept].is_known_as(id) or any done in same[..position] { done.is_known_as(id) })
    }

    invariant every address: Address {
      survivor.addresses.has(address)
        == (same[kept].addresses.has(address)
          or any done in same[..position] { done.addresses.has(address) })
    }

    invariant survivor.goes_on_from(same[kept])
    invariant any other in same {
      other.home == survivor.home and survivor.is_known_as(other.id)
    }

    invariant every done in same[..position] {
      not blogs.has(done.home.blog)
        or (blogs.has(survivor.home.blog) and survivor.home.rank() <= done.home.rank())
    }

    invariant not blogs.has(same[kept].home.blog)
      or (blogs.has(survivor.home.blog) and survivor.home.rank() <= same[kept].home.rank())

    if position != kept { survivor.absorb(article, blogs) }
  }

  if same.size > 1 { keep_later_texts(edit survivor, same, copies) }
  survivor
}

// Joining doesn't bring a text back. If a blog still lists the later of its texts, those in its
// other files lose.
fn keep_later_texts(edit survivor: Article, same: [Article], copies: [Entry]) {
  later = copies.filter(entry => survivor.is_latest(entry))
  blogs = Set.of(later.map(entry => copy entry.blog))
  files = Set.of(later.map(entry => copy entry.file))
  for entry in copies {
    if blogs.has(entry.blog)
        and not files.has(entry.file)
        and same.any(was => was.is_latest(entry)) {
      survivor.note_lost_in_join(entry)
    }
  }
}

// Brings the recorded article up to date with what the files list now, or starts one if there's
// none.
fn update_from_copies(
  take known: Article?,
  copies: [Entry],
  grounds_of: fn(Entry) -> Origin,
  blogs: Set<Text>,
  now: Moment,
) -> Article {
  require not copies.is_empty()

  // A recorded article keeps its identifier, whatever its copies now say.
  claim if old known is some(was) { result.goes_on_from(was) }

  claim every id: Text {
    result.is_known_as(id)
      == ((old known is some(was) and was.is_known_as(id))
        or any entry in copies { entry.identifier == id })
  }

  claim every address: Address {
    result.addresses.has(address)
      == ((old known is some(was) and was.addresses.has(address))
        or any entry in copies { entry.addresses.has(address) })
  }

  // It stays with a blog that's in the config, unless another has better grounds.
  claim if old known is some(was) and blogs.has(was.home.blog) {
    result.home == was.home or result.home.rank() < was.home.rank()
  }

  // It's shown in its own blog's latest words, if the record has any.
  claim result.shows_own_words()

  // What a blog's files agree on is its text, unless it's backdated or has lost in each of them.
  claim every entry in copies {
    if old known is some(was) and was.must_count(entry) and is_undisputed(entry, copies) {
      result.text_of(entry.blog) == entry.revision
    }
  }

  // While it stays with its blog, neither other blogs' copies nor its own that say nothing new
  // change its text or its date.
  claim if old known is some(was) and result.home.blog == was.home.blog and not was.is_behind() {
    result.reads_as(was) or any entry in copies {
      entry.blog == was.home.blog and not was.has_had(entry.blog, stamp_of(entry))
    }
  }

  var best_copies = best_of_each_blog(copies)
  grounds = Map.of(best_copies, entry => (copy entry.blog, grounds_of(entry)))
  best_copies.sort_by(entry => grounds[entry.blog].rank())
  first = best_copies[0]
  var article = known else Article.new(first, grounds[first.blog], now)
  article.settle_home(grounds[first.blog], blogs)
  spec before = article
  for at, entry in copies {
    invariant every id: Text {
      article.is_known_as(id)
        == (before.is_known_as(id) or any done in copies[..at] { done.identifier == id })
    }

    invariant every address: Address {
      article.addresses.has(address)
        == (before.addresses.has(address)
          or any done in copies[..at] { done.addresses.has(address) })
    }

    article.add_keys([entry.identifier], entry.addresses)
  }

  see_each_blog(edit article, best_copies, copies, now)
  article.revise()
  article
}

fn see_each_blog(edit article: Article, best_copies: [Entry], copies: [Entry], now: Moment) {
  proved require has_one_per_blog(best_copies) and every best in best_copies { copies.has(best) }
  proved require every entry in copies {
    any best in best_copies { best.blog == entry.blog }
  }

  claim article.goes_on_from(old article) and article.reads_as(old article)
  claim article.is_behind() == (old article).is_behind() or any entry in copies {
    entry.blog == article.home.blog and not (old article).has_had(entry.blog, stamp_of(entry))
  }

  claim every entry in copies {
    if (old article).must_count(entry) and is_undisputed(entry, copies) {
      article.text_of(entry.blog) == entry.revision
    }
  }

  for at, best in best_copies {
    invariant article.goes_on_from(old article) and article.reads_as(old article)
    invariant every i in at..best_copies.size {
      article.has_same_of(best_copies[i].blog, old article)
    }

    invariant article.is_behind() == (old article).is_behind() or any entry in copies {
      entry.blog == article.home.blog and not (old article).has_had(entry.blog, stamp_of(entry))
    }

    invariant every i in 0..at {
      every entry in copies {
        if entry.blog == best_copies[i].blog
            and (old article).must_count(entry)
            and is_undisputed(entry, copies) {
          article.text_of(entry.blog) == entry.revision
        }
      }
    }

    article.see_blog(best, copies, now)
  }
}

// Only one copy speaks for each blog, or two that differ would look like an edit on every run.
fn best_of_each_blog(copies: [Entry]) -> List<Entry> {
  claim has_one_per_blog(result) and every entry in result { copies.has(entry) }
  claim every entry in copies {
    any best in result {
      best.blog == entry.blog and not is_before(best.changed, entry.changed)
    }
  }

  var best_copies = Map<Text, Entry>()
  for at, entry in copies {
    invariant every blog, one in best_copies { one.blog == blog and copies.has(one) }
    invariant every done in copies[..at] {
      best_copies.get(done.blog) is some(one) and not is_before(one.changed, done.changed)
    }

    edit best = best_copies.get_or_insert(entry.blog, entry)
    if outranks(entry, best) { best = entry }
  }

  best_copies.values()
}

spec fn has_one_per_blog(some_copies: [Entry]) -> Bool {
  every i in 0..some_copies.size {
    every j in 0..i { some_copies[i].blog != some_copies[j].blog }
  }
}

spec fn is_undisputed(entry: Entry, copies: [Entry]) -> Bool {
  every other in copies {
    other.blog != entry.blog
      or (other.revision == entry.revision and other.changed == entry.changed)
  }
}
