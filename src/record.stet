// The record of past decisions, and how a run's entries are merged into it.
import json { Json }
import ./articles { Article }
import ./entries { Entry }
import ./links { Address }
import ./matching { Keys }
import ./origins
import ./selection { Candidate, Limits }

// No article is ever dropped, since one that came back would look new.
pub type Record { articles: List<Article> = [], ambiguous_addresses: Set<Address> = Set() }

pub Record is Json { is_saved = true }

pub fn Record.new() -> Record { Record {} }

// Takes in all that the files list now, and returns the merged feed's articles in order. `blogs`
// are all those in the config, whether or not they list anything.
pub fn Record.merge(
  edit self,
  listed: [Entry],
  blogs: Set<Text>,
  limits: Limits,
  now: Moment,
) -> List<Article> {
  // The feed isn't too long, no blog has more than its share, and the newest comes first.
  claim result.size <= limits.max_entries
  claim every blog: Text {
    result.count(article => article.home.blog == blog) <= limits.max_per_blog
  }

  claim every i in 1..result.size { result[i - 1].published >= result[i].published }

  // What goes out is in the record, which knows that it has gone out.
  claim every article in result { article.was_published and @articles.has(article) }

  candidates = @take_in(listed, blogs, now)
  @publish(selection.choose(candidates, limits))
}

// Returns a candidate for each article that's listed.
fn Record.take_in(edit self, listed: [Entry], blogs: Set<Text>, now: Moment) -> List<Candidate> {
  claim every candidate in result { describes(candidate, @articles) }

  recorded = replace(edit @articles, [])
  groups = matching.group(keys_of(recorded, listed), edit @ambiguous_addresses)

  var candidates = List<Candidate>()
  for members in groups {
    invariant every candidate in candidates { describes(candidate, @articles) }

    article = article_of(members, recorded, listed, blogs, now)
    if members.any(member => member >= recorded.size) {
      candidates.push(Candidate {
        article: @articles.size,
        blog: article.home.blog,
        published: article.published,
      })
    }

    @articles.push(article)
  }

  candidates
}

// A candidate counts against its article's own blog, whichever blogs list it.
spec fn describes(candidate: Candidate, all: [Article]) -> Bool {
  candidate.article < all.size
    and all[candidate.article].home.blog == candidate.blog
    and all[candidate.article].published == candidate.published
}

fn Record.publish(edit self, picks: [Candidate]) -> List<Article> {
  proved require every pick in picks { describes(pick, @articles) }

  claim @articles.size == (old @articles).size and result.size == picks.size
  claim every pick in picks { describes(pick, @articles) }
  claim every i in 0..picks.size {
    identical(result[i], @articles[picks[i].article]) and result[i].was_published
  }

  claim every blog: Text {
    result.count(article => article.home.blog == blog) == picks.count(pick => pick.blog == blog)
  }

  for at, pick in picks {
    invariant @articles.size == (old @articles).size
    invariant every one in picks { describes(one, @articles) }
    invariant every done in picks[..at] { @articles[done.article].was_published }

    @articles[pick.article].mark_published()
  }

  picks.map(pick => @articles[pick.article])
}

// Makes one article of a group's members, which are positions in `recorded` followed by `listed`.
fn article_of(
  members: [Size],
  recorded: [Article],
  listed: [Entry],
  blogs: Set<Text>,
  now: Moment,
) -> Article {
  same = members.filter(member => member < recorded.size).map(member => recorded[member])
  copies =
    members.filter(member => member >= recorded.size).map(member => listed[member - recorded.size])
  known = joined(same, blogs)
  if copies.is_empty() { return known else panic("a group has a member") }
  with_copies(known, copies, blogs, now)
}

// Returns the keys of each recorded article, and then those of each entry.
fn keys_of(recorded: [Article], listed: [Entry]) -> List<Keys> {
  var without_address = Map<Text, Size>()
  for position, article in recorded {
    if article.addresses.is_empty() { without_address[article.id] = position }
  }

  recorded.map(article => keys_of_article(article))
    + listed.map(entry => keys_of_entry(entry, recorded, without_address))
}

fn keys_of_article(article: Article) -> Keys {
  Keys { identifiers: [article.id] + article.other_ids.keys(), addresses: article.addresses.keys() }
}

// A former identifier only leads to an article that was this very post.
fn keys_of_entry(entry: Entry, recorded: [Article], positions: Map<Text, Size>) -> Keys {
  var identifiers: List<Text> = [entry.identifier]
  if entry.former_identifier is some(former) and positions.get(former) is some(position) {
    if recorded[position].was_listed_as(entry) { identifiers.push(former) }
  }

  Keys { file: entry.file, identifiers, addresses: entry.addresses }
}

// Makes one article of recorded ones that are the same. There's nearly always one or none.
fn joined(same: [Article], blogs: Set<Text>) -> Article? {
  claim (result is none) == same.is_empty()

  // The identifier that lasts is one that subscribers have seen, if they've seen any.
  claim if result is some(one) {
    any article in same {
      article.id == one.id and (article.was_published or same.all(other => not other.was_published))
    }
  }

  if same.is_empty() { return none }
  kept = same.find_where(article => article.was_published) else 0
  var survivor = copy same[kept]
  for position, article in same {
    if position != kept { survivor.absorb(article, blogs) }
  }

  survivor
}

fn with_copies(take known: Article?, copies: [Entry], blogs: Set<Text>, now: Moment) -> Article {
  require not copies.is_empty()

  // A recorded article keeps its identifier, whatever its copies now say.
  claim if old known is some(was) { result.id == was.id and result.published == was.published }

  // It stays with a blog that's in the config, unless another has better grounds.
  claim if old known is some(was) and blogs.has(was.home.blog) {
    result.home == was.home or result.home.rank() < was.home.rank()
  }

  // It's shown in its own blog's latest words, if the record has any.
  claim result.revision == (result.text_of(result.home.blog) else result.revision)

  // While it stays with its blog, other blogs' copies change neither its text nor its date.
  claim if old known is some(was) and result.home.blog == was.home.blog and not was.is_behind() {
    copies.any(entry => entry.blog == was.home.blog) or result.reads_as(was)
  }

  latest = latest_of_each_blog(copies).sorted_by(entry => origins.of(entry).rank())
  var article = known else Article.new(latest[0], now)
  article.settle_home(origins.of(latest[0]), blogs)
  for entry in copies { article.add_keys([entry.identifier], entry.addresses) }

  spec settled = article
  for entry in latest {
    invariant article.is_behind() == settled.is_behind()
      or latest.any(one => one.blog == settled.home.blog)

    article.see(entry, now)
  }

  for entry in copies { article.pass_over(entry) }
  article.revise()
  article
}

// Only one copy speaks for each blog, or two that differ would look like an edit on every run.
fn latest_of_each_blog(copies: [Entry]) -> List<Entry> {
  claim every entry in result { copies.has(entry) }

  var latest = Map<Text, Entry>()
  for entry in copies {
    edit best = latest.get_or_insert(entry.blog, entry)
    if entry.changed is some(date) and not (best.changed is some(had) and had >= date) {
      best = entry
    }
  }

  latest.values()
}
