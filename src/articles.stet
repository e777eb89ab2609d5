// An article as the record remembers it, and the rule for which revision of it is the latest.
import codec
import json { Json }
import sha256
import ./entries { Entry, Revision }
import ./links { Address }
import ./origins { Origin }

// The last copy that one blog was seen to have. `date` is the latest believable one that it gave.
pub data Sighting {
  digest: Text,
  date: Moment?,
  passed_over: Set<(Text, Text)> = Set(),  // the file and digest of each other copy that it had
}

pub type Article {
  pub readonly id: Text,
  pub readonly other_ids: Set<Text> = Set(),
  pub readonly addresses: Set<Address> = Set(),
  pub readonly was_published: Bool = false,  // whether it has ever been in the merged feed
  pub readonly home: Origin,
  pub readonly published: Moment,
  pub readonly updated: Moment,
  pub readonly revision: Revision,
  revised_by: Text,  // the blog that `revision` came from
  sightings: Map<Text, Sighting> = Map(),
}
  // Nothing changes an article's identifier or its place in the order, or turns its clock back.
  claim every method { @id == old @id and @published == old @published }
  claim every method { @updated >= old @updated }

  // Whatever changes what subscribers read gives them the words of the article's own blog.
  claim every method { @reads_as(old self) or @revised_by == @home.blog }

pub Article is Json

// `now` stands in for a missing date, once, so that later runs don't move the article.
pub fn Article.new(first: Entry, now: Moment) -> Article {
  claim result.id == first.identifier and result.revision == first.revision
  claim result.published <= now and result.updated <= now

  updated = believable(first.changed, now) else now
  Article {
    id: first.identifier,
    home: origins.of(first),
    published: believable(first.published, now) else updated,
    updated,
    revision: first.revision,
    revised_by: first.blog,
  }
}

// A date in the future would keep an article on top, and outrank every real edit until then.
fn believable(date: Moment?, now: Moment) -> Moment? {
  if date is some(moment) and moment <= now { moment } else { none }
}

pub fn Article.add_keys(edit self, ids: [Text], addresses: [Address]) {
  for id in ids {
    if id != @id { @other_ids.add(id) }
  }

  @addresses.extend(addresses)
}

pub fn Article.mark_published(edit self) { @was_published = true }

// The home stays when the article leaves that blog's file, so that a copy can't inherit it. It only
// goes to a blog with better grounds, or when it's no longer one of `blogs`.
pub fn Article.settle_home(edit self, rival: Origin, blogs: Set<Text>) {
  if rival.rank() < @home.rank() or not blogs.has(@home.blog) { @home = rival }
}

// Takes in a blog's present copy.
pub fn Article.revise(edit self, entry: Entry, now: Moment) {
  spec seen = old @sightings.get(entry.blog)
  claim @reads_as(old self) or (@revision == entry.revision and @updated <= max(now, old @updated))

  // A copy with a later date wins, if it's from a new blog or is an edit of what its blog had.
  claim if entry.changed is some(date) and old @updated < date <= now {
    if seen is none or (old self).is_edit(entry) {
      @revision == entry.revision and @updated == date
    }
  }

  // An old copy doesn't, whether it's from a new blog or from one that had a later copy before.
  claim if seen is none and entry.changed is some(date) and date <= old @updated {
    @reads_as(old self)
  }

  claim if seen?.date is some(had) and entry.changed is some(date) and date < had {
    @reads_as(old self)
  }

  // Nor does a copy that its blog had last time, which this one now is.
  claim if seen is not none and not (old self).is_edit(entry) { @reads_as(old self) }
  claim @sightings.has(entry.blog) and not @is_edit(entry)

  if @is_stale(entry) { return }
  if @time_of_revision(entry, now) is some(time) {
    @updated = time
    @revision = entry.revision
    @revised_by = entry.blog
  }

  date = believable(entry.changed, now) else @sightings.get(entry.blog)?.date
  @sightings[entry.blog] = Sighting { digest: digest(entry.revision), date }
}

// Notes a copy that was outranked by another from its blog, so that it doesn't look like an edit
// once it's the only one left.
pub fn Article.pass_over(edit self, entry: Entry) {
  edit seen = @sightings.get(entry.blog) else panic("the blog's best copy was taken in first")
  copy_digest = digest(entry.revision)
  if copy_digest != seen.digest { seen.passed_over.add((entry.file, copy_digest)) }
}

spec fn Article.reads_as(self, other: Article) -> Bool {
  @revision == other.revision and @updated == other.updated
}

// Returns when the article was revised to say what `entry` does, or none if that's no advance.
fn Article.time_of_revision(self, entry: Entry, now: Moment) -> Moment? {
  seen = @sightings.get(entry.blog)
  if seen is not none and not @is_edit(entry) { return none }

  date = believable(entry.changed, now)
  if date is some(moment) and moment > @updated { return moment }
  if seen is none { return none }

  // RSS has no date for an edit, so one counts from when it's noticed. That isn't so for a blog
  // that only has an old copy, or a change to its footer would bring the old text back.
  is_home = entry.blog == @home.blog
  is_undated = date is none or date == seen?.date
  if entry.blog == @revised_by or (is_home and is_undated) { max(now, @updated) } else { none }
}

// Whether the entry's blog had another text last time. A new date alone isn't an edit.
fn Article.is_edit(self, entry: Entry) -> Bool {
  @sightings.get(entry.blog) is some(seen)
    and seen.digest != digest(entry.revision)
    and not seen.passed_over.has((entry.file, digest(entry.revision)))
    and not @is_stale(entry)
}

// Whether the entry's blog has had a later copy, as when a cache serves an old file.
fn Article.is_stale(self, entry: Entry) -> Bool {
  @sightings.get(entry.blog)?.date is some(had) and entry.changed is some(date) and date < had
}

fn digest(revision: Revision) -> Text { codec.hex(sha256.sha256(json.encode(revision))) }

// Takes in an article that has turned out to be this one.
pub fn Article.absorb(edit self, other: Article, blogs: Set<Text>) {
  claim @revision == if other.updated > old @updated { other.revision } else { old @revision }

  for blog, theirs in other.sightings {
    edit ours = @sightings.get_or_insert(blog, theirs)
    if theirs.date is some(date) and (ours.date is none or ours.date is some(had) and had < date) {
      ours = theirs
    }
  }

  @add_keys([other.id] + other.other_ids.keys(), other.addresses.keys())
  if blogs.has(other.home.blog) { @settle_home(other.home, blogs) }
  if other.updated > @updated {
    @updated = other.updated
    @revision = other.revision
    @revised_by = other.revised_by
  }
}
