// An article as the record remembers it, and the rules for whose text it shows, and which.
//
// It keeps each blog's latest text once, and `latest_of` finds it. `see_blog` takes in a blog's new
// text without showing it, and `revise` then shows that of the blog that the article belongs to.
import json { Json }
import ./entries { Entry, Revision }
import ./links { Address }
import ./origins { Origin }
import ./sightings { Sighting, Stamp, believable, is_before, stamp_of }

// What a blog last wrote.
data Version {
  revision: Revision,
  written: Moment,  // orders it among that blog's texts, so no other blog's date goes into it
  updated: Moment? = none,  // if it's an edit of the text that's shown, the article's new `updated`
}

pub type Article {
  pub readonly id: Text,
  pub readonly other_ids: Set<Text> = Set(),
  pub readonly addresses: Set<Address> = Set(),
  pub readonly was_published: Bool = false,  // whether it has ever been in the merged feed
  pub readonly home: Origin,
  pub readonly published: Moment,
  pub readonly updated: Moment,
  pub readonly revision: Revision,
  written: Moment? = none,  // when `revision` was written, unless that's `updated`

  // The blog that `revision` came from, or none if the article has passed to another since. In a
  // record from a release that let reposts revise, it may be a blog that only reposted the article.
  revised_by: Text?,

  // Each blog's latest text that's yet to be shown. It's kept in case the article passes to that
  // blog, whose file may only have an older copy by then.
  unshown: Map<Text, Version> = Map(),
  sightings: Map<Text, Sighting> = Map(),
}
  // Nothing changes an article's identifier or its place in the order, or turns its clock back.
  claim every method { @id == old @id and @published == old @published }
  claim every method { @updated >= old @updated }
  claim every method { @was_published or not old @was_published }

  // Whatever changes what subscribers read gives them the words of the article's own blog.
  claim every method {
    @reads_as(old self)
      or (@revised_by == @home.blog and (old self).text_of(@home.blog) == @revision)
  }

  // Nothing makes it forget a blog's date, or an earlier-dated copy could then pass for an edit.
  claim every method {
    every blog: Text {
      every stamp: Stamp {
        not (old self).is_backdated(blog, stamp) or @is_backdated(blog, stamp)
      }
    }
  }

pub Article is Json

// `now` stands in for a missing date, once, so that later runs don't move the article.
pub fn Article.new(first: Entry, home: Origin, now: Moment) -> Article {
  claim result.id == first.identifier and result.revision == first.revision
  claim result.published <= now and result.updated <= now

  updated = believable(first.changed, now) else now
  Article {
    id: first.identifier,
    home,
    published: believable(first.published, now) else updated,
    updated,
    revision: first.revision,
    revised_by: first.blog,
  }
}

// Returns the position of the article that each identifier leads to.
pub fn positions(all: [Article]) -> Map<Text, Size> {
  claim every id, position in result { position < all.size and all[position].is_known_as(id) }
  claim every article in all {
    every id: Text { not article.is_known_as(id) or result.has(id) }
  }

  var found = Map<Text, Size>()
  for position, article in all {
    found[article.id] = position
    spec before = found
    for id in article.other_ids {
      invariant every had, _ in before { found.has(had) }
      invariant every done in article.other_ids { _rest.has(done) or found.has(done) }

      found[id] = position
    }
  }

  found
}

// Whether no identifier leads to two of them.
pub spec fn are_distinct(all: [Article]) -> Bool {
  every i in 0..all.size {
    every j in 0..all.size {
      every id: Text {
        i == j or not all[i].is_known_as(id) or not all[j].is_known_as(id)
      }
    }
  }
}

pub fn Article.add_keys(edit self, ids: [Text], addresses: [Address]) {
  claim every id: Text {
    @is_known_as(id) == ((old self).is_known_as(id) or ids.has(id))
  }

  claim every address: Address {
    @addresses.has(address) == ((old @addresses).has(address) or addresses.has(address))
  }

  for id in ids {
    if id != @id { @other_ids.add(id) }
  }

  @addresses.extend(addresses)
}

pub fn Article.respell_addresses(edit self, respelled: fn(Address) -> Address) {
  @addresses = Set.of(@addresses.map(address => respelled(address)))
}

pub fn Article.mark_published(edit self) { @was_published = true }

// The home stays when the article leaves that blog's file, so that a copy can't inherit it. It only
// goes to a blog with better grounds, or when it's no longer one of `blogs`.
pub fn Article.settle_home(edit self, rival: Origin, blogs: Set<Text>) {
  spec may_stay = blogs.has(old @home.blog) and (old @home).rank() <= rival.rank()
  claim @home == if may_stay { old @home } else { rival }
  claim @reads_as(old self) and every blog: Text { @text_of(blog) == (old self).text_of(blog) }

  if rival.rank() >= @home.rank() and blogs.has(@home.blog) { return }
  if rival.blog != @home.blog { @set_aside() }
  @home = rival
}

// Its link turns out to count as on another blog's site.
pub fn Article.give_up_site(edit self) { @home = @home.off_site() }

// Keeps the text that's shown for the blog that wrote it, unless that blog has a later one.
fn Article.set_aside(edit self) {
  blog = @revised_by.take() else return
  if not @unshown.has(blog) {
    @unshown[blog] = Version { revision: @revision, written: @written else @updated }
  }
}

// A view of a blog's latest text, wherever the article keeps it.
data Latest { revision: read Revision, written: Moment }

// It's in `unshown` while it waits to be shown, and in `revision` once it is. It's none if the
// record has no text of that blog's.
fn Article.latest_of(self, blog: Text) -> Latest? {
  if @unshown.get(blog) is some(version) {
    return Latest { revision: version.revision, written: version.written }
  }

  if @revised_by != blog { return none }
  Latest { revision: @revision, written: @written else @updated }
}

fn Article.last_wrote(self, blog: Text) -> Moment? { @latest_of(blog)?.written }

// Where the blog's latest text links to.
pub fn Article.last_page_of(self, blog: Text) -> Address? { (try @latest_of(blog)).revision.page() }

// Whether the entry says just what its blog last wrote.
pub fn Article.is_latest(self, entry: Entry) -> Bool {
  @latest_of(entry.blog) is some(latest) and latest.revision == entry.revision
}

// Takes in the copies from `best`'s blog, of which that one ranks first, without showing any.
pub fn Article.see_blog(edit self, best: Entry, copies: [Entry], now: Moment) {
  proved require copies.has(best)

  claim @reads_as(old self) and @home == old @home
  claim every blog: Text { blog == best.blog or @has_same_of(blog, old self) }
  claim identical(@unshown, old @unshown) or any entry in copies {
    entry.blog == best.blog and not (old self).has_had(entry.blog, stamp_of(entry))
  }

  claim every entry in copies {
    if is_twin(entry, best) and (old self).must_count(entry) {
      @text_of(entry.blog) == entry.revision
    }
  }

  @see(@speaker(best, copies), now)
  @note_losses(best, copies)
}

// A text that has lost in one file is still an edit if another file has changed to the same.
fn Article.speaker(self, best: Entry, copies: [Entry]) -> read Entry {
  claim is_twin(result, best) and (result == best or copies.has(result))
  claim if result.file != best.file { @is_edit(result) }
  claim result.file != best.file or every entry in copies {
    if entry.file != best.file and is_twin(entry, best) { not @must_count(entry) }
  }

  for entry in copies {
    if entry.file != best.file and is_twin(entry, best) and @is_edit(entry) { return entry }
  }

  best
}

// Whether they're one blog's copies, with the same text and date.
fn is_twin(entry: Entry, other: Entry) -> Bool {
  entry.blog == other.blog and entry.changed == other.changed and entry.revision == other.revision
}

// Takes in a blog's present copy, without showing it.
fn Article.see(edit self, entry: Entry, now: Moment) {
  spec had_text = (old self).text_of(entry.blog)
  spec had_date = old @sightings.get(entry.blog)?.date
  claim @reads_as(old self) and @home == old @home
  claim every blog: Text { blog == entry.blog or @has_same_of(blog, old self) }

  // A blog's first copy is kept, and so is an edit, but not a copy that it had last time.
  claim if had_text is none or (old self).is_edit(entry) {
    @unshown.get(entry.blog)?.revision == entry.revision
  } else {
    identical(@unshown, old @unshown)
  }

  // A text is kept even if the blog wrote the same before.
  claim if (old self).must_count(entry) { @text_of(entry.blog) == entry.revision }

  // An old copy isn't kept, from a blog that had a later one before.
  claim if had_text is not none and had_date is some(had) and entry.changed is some(date) {
    if date < had { identical(@unshown, old @unshown) }
  }

  // An edit with a later date counts from that date, and no date in the future counts.
  claim if (old self).last_wrote(entry.blog) is some(had) and entry.changed is some(date) {
    if had < date <= now and (old self).is_edit(entry) { @last_wrote(entry.blog) == date }
  }

  claim @last_wrote(entry.blog) is some(written)
    and (written <= now or written == (old self).last_wrote(entry.blog))

  // An edit of the text that's shown will move `updated` to its date if that's later, or else to
  // now.
  claim if @revised_by == entry.blog
      and not (old @unshown).has(entry.blog)
      and (old self).is_edit(entry) {
    @unshown.get(entry.blog)?.updated
      == if entry.changed is some(date) and @updated < date <= now {
        date
      } else {
        max(now, @updated)
      }
  }

  // A copy that says nothing new never replaces the blog's text, and now this one is such a copy.
  claim if (old self).has_had(entry.blog, stamp_of(entry)) { identical(@unshown, old @unshown) }
  claim @has_had(entry.blog, stamp_of(entry))

  stamp = stamp_of(entry)
  date = believable(entry.changed, now)
  had = @last_wrote(entry.blog) else {
    @unshown[entry.blog] = Version { revision: entry.revision, written: date else now }

    // A release that let reposts revise may have kept a blog's last date without its text.
    var first = Sighting.new(stamp, now)
    if date is none and @sightings.get(entry.blog) is some(earlier) {
      first.absorb(earlier, is_earlier: false)
    }

    @sightings[entry.blog] = first
    return
  }

  edit seen = @sightings.get_or_insert(entry.blog, Sighting.new(stamp, now))
  is_edit = seen.is_edit(stamp)
  seen.see(stamp, now)
  if is_edit {
    is_shown = @revised_by == entry.blog and not @unshown.has(entry.blog)
    @unshown[entry.blog] = Version {
      revision: entry.revision,
      written: time_of_edit(date, had, now),
      updated: if is_shown { time_of_edit(date, @updated, now) } else { none },
    }
  }
}

// RSS has no date for an edit, so one with no later date counts from when it's noticed.
fn time_of_edit(date: Moment?, previous: Moment, now: Moment) -> Moment {
  if date is some(moment) and moment > previous { moment } else { max(now, previous) }
}

// Shows what the article's own blog last wrote. Nothing else changes what subscribers read.
pub fn Article.revise(edit self) {
  claim @home == old @home and not @is_behind()
  claim @revision == ((old self).text_of(@home.blog) else old @revision)
  claim every blog: Text { @text_of(blog) == (old self).text_of(blog) }

  // `updated` only moves for a text of its own blog's that hasn't been shown.
  claim if not (old @unshown).has(@home.blog) { @updated == old @updated }
  claim if old @unshown.get(@home.blog) is some(latest) {
    if old @revised_by == @home.blog {
      @updated == max(old @updated, latest.updated else latest.written)
    } else {
      @updated == max(old @updated, @sightings.get(@home.blog)?.date else old @updated)
    }
  }

  latest = @unshown.swap_remove(@home.blog) else return
  if @revised_by == @home.blog {
    @updated = max(@updated, latest.updated else latest.written)
  } else {
    // It's changing hands, which only moves `updated` if the new blog's copy gives a later date.
    @set_aside()
    if @sightings.get(@home.blog)?.date is some(date) { @updated = max(@updated, date) }
  }

  @revision = latest.revision
  @revised_by = @home.blog
  @written = if latest.written != @updated { latest.written } else { none }
}

// Notes which of the copies from `best`'s blog have lost, and which of its files have caught up.
fn Article.note_losses(edit self, best: Entry, copies: [Entry]) {
  claim identical(self, Article { ..old self, sightings: @sightings })
  claim every blog: Text { blog == best.blog or @has_same_of(blog, old self) }

  // A copy only loses to a different text in another of its blog's files.
  claim every stamp: Stamp {
    if @has_lost(best.blog, stamp) and not (old self).has_lost(best.blog, stamp) {
      stamp.file != best.file and stamp.digest != stamp_of(best).digest
    }
  }

  edit seen = @sightings.get(best.blog) else panic("the blog's best copy was taken in first")
  stamps = copies.filter_map(entry => if entry.blog == best.blog { stamp_of(entry) } else { none })
  seen.catch_up(stamps)
  winner = stamp_of(best)
  for stamp in stamps { seen.note_outranked(stamp, winner) }
}

// Notes that a copy has lost, if its text has given way to that of an article joined with its own.
pub fn Article.note_lost_in_join(edit self, entry: Entry) {
  edit seen = @sightings.get(entry.blog) else panic("a blog's text came from a copy that was seen")
  seen.note_lost_in_join(stamp_of(entry))
}

pub spec fn Article.is_known_as(self, id: Text) -> Bool { @id == id or @other_ids.has(id) }

// Whether it's `earlier`, except that it may have been published since.
pub spec fn Article.is_same_but_for_publishing(self, earlier: Article) -> Bool {
  identical(self, Article { ..earlier, was_published: @was_published })
    and (@was_published or not earlier.was_published)
}

// Whether it's `earlier`, except that it may have given up its site since.
pub spec fn Article.is_same_but_for_site(self, earlier: Article) -> Bool {
  identical(self, Article { ..earlier, home: @home })
    and (@home == earlier.home or @home == earlier.home.off_site())
}

// Whether it has the identifier and the place of `earlier`, and has forgotten none of its past.
pub spec fn Article.goes_on_from(self, earlier: Article) -> Bool {
  @id == earlier.id
    and @published == earlier.published
    and @updated >= earlier.updated
    and (@was_published or not earlier.was_published)
    and every blog: Text {
      every stamp: Stamp {
        not earlier.is_backdated(blog, stamp) or @is_backdated(blog, stamp)
      }
    }
}

// Whether it's in the latest words that the record has of its own blog's, if there are any.
pub spec fn Article.shows_own_words(self) -> Bool {
  @revision == (@text_of(@home.blog) else @revision)
}

pub spec fn Article.reads_as(self, other: Article) -> Bool {
  @revision == other.revision and @updated == other.updated
}

// The latest text that the record has of a blog's.
pub spec fn Article.text_of(self, blog: Text) -> Revision? {
  if @unshown.get(blog) is some(version) { return version.revision }
  if @revised_by == blog { @revision } else { none }
}

// Whether it knows just what `other` does of the blog's copies.
pub spec fn Article.has_same_of(self, blog: Text, other: Article) -> Bool {
  @text_of(blog) == other.text_of(blog)
    and @unshown.has(blog) == other.unshown.has(blog)
    and identical(@sightings.get(blog), other.sightings.get(blog))
}

// Whether its own blog has a text that's yet to be shown.
pub spec fn Article.is_behind(self) -> Bool { @unshown.has(@home.blog) }

// Whether a run has matched a copy of the blog's with it, and it belongs to another blog.
pub fn Article.is_reposted_by(self, blog: Text) -> Bool {
  blog != @home.blog and @sightings.has(blog)
}

pub fn Article.has_had_several_blogs(self) -> Bool { @sightings.size > 1 }

// The blogs whose copies a run has matched with it.
pub fn Article.carriers(self) -> List<Text> { @sightings.keys() }

// The address that it's shown with, if it belongs to its blog by a link on that blog's own site.
pub fn Article.own_page(self) -> Address? {
  page = try @revision.page()
  if @home.is_on_own_site and @addresses.has(page) { page } else { none }
}

// Whether a copy that differs from the text that's shown is kept out by its date alone.
pub fn Article.ignores_as_backdated(self, entry: Entry) -> Bool {
  if entry.revision == @revision { return false }
  stamp = stamp_of(entry)
  @sightings.get(entry.blog) is some(seen) and seen.is_backdated(stamp) and not seen.has_lost(stamp)
}

// Whether the entry is the text that its blog last had, with a date that it was recorded with.
pub fn Article.was_listed_as(self, entry: Entry) -> Bool {
  @sightings.get(entry.blog) is some(seen)
    and seen.digest == stamp_of(entry).digest
    and (seen.date == entry.changed or @home.published == entry.published)
}

// Whether the record has a text of the blog's, and this copy of the blog's says nothing new.
pub spec fn Article.has_had(self, blog: Text, stamp: Stamp) -> Bool {
  @text_of(blog) is not none and @sightings.get(blog) is some(seen) and seen.has_had(stamp)
}

// Whether the record has a text of the blog's, and has had a later-dated copy than this.
pub spec fn Article.is_backdated(self, blog: Text, stamp: Stamp) -> Bool {
  @text_of(blog) is not none and @sightings.get(blog) is some(seen) and seen.is_backdated(stamp)
}

// Whether the record has a text of the blog's, and the blog has moved on from this copy.
spec fn Article.is_old(self, blog: Text, stamp: Stamp) -> Bool {
  @text_of(blog) is not none and @sightings.get(blog) is some(seen) and seen.is_old(stamp)
}

spec fn Article.has_lost(self, blog: Text, stamp: Stamp) -> Bool {
  @sightings.get(blog) is some(seen) and seen.has_lost(stamp)
}

pub spec fn Article.must_count(self, entry: Entry) -> Bool {
  @sightings.get(entry.blog) is some(seen) and seen.must_count(stamp_of(entry))
}

fn Article.is_edit(self, entry: Entry) -> Bool {
  @sightings.get(entry.blog) is some(seen) and seen.is_edit(stamp_of(entry))
}

// Takes in an article that has turned out to be this one, without showing its text.
pub fn Article.absorb(edit self, other: Article, blogs: Set<Text>) {
  claim @reads_as(old self) and @was_published == old @was_published
  claim every id: Text {
    @is_known_as(id) == ((old self).is_known_as(id) or other.is_known_as(id))
  }

  claim every address: Address {
    @addresses.has(address) == ((old @addresses).has(address) or other.addresses.has(address))
  }

  claim if blogs.has(old @home.blog) {
    @home == old @home or (@home == other.home and other.home.rank() < (old @home).rank())
  }

  claim @home == old @home or (@home == other.home and blogs.has(other.home.blog))
  claim if blogs.has(other.home.blog) {
    blogs.has(@home.blog) and @home.rank() <= other.home.rank()
  }

  // Of each blog's two texts, the later is kept.
  claim every blog: Text {
    @text_of(blog) == match ((old self).last_wrote(blog), other.last_wrote(blog)) {
      (none, _) => other.text_of(blog)
      (some(mine), some(others)) if mine < others => other.text_of(blog)
      else => (old self).text_of(blog)
    }
  }

  // The old copies of both stay old.
  claim every blog: Text {
    every stamp: Stamp {
      if (old self).is_old(blog, stamp) or other.is_old(blog, stamp) { @is_old(blog, stamp) }
    }
  }

  @add_keys([other.id] + other.other_ids.keys(), other.addresses.keys())
  if blogs.has(other.home.blog) { @settle_home(other.home, blogs) }

  var theirs = copy other
  theirs.set_aside()
  for blog, version in theirs.unshown {
    invariant every one: Text {
      if theirs.unshown.get(one) is some(done)
          and not _rest.has(one)
          and is_before((old self).last_wrote(one), done.written) {
        @text_of(one) == done.revision
      } else {
        @text_of(one) == (old self).text_of(one)
      }
    }

    invariant every done, _ in theirs.unshown {
      if _rest.has(done) {
        @last_wrote(done) == (old self).last_wrote(done)
      } else {
        every stamp: Stamp { not other.is_old(done, stamp) or @is_old(done, stamp) }
      }
    }

    invariant every one: Text {
      every stamp: Stamp { not (old self).is_old(one, stamp) or @is_old(one, stamp) }
    }

    seen = theirs.sightings.get(blog) else panic("a blog's text came from a copy that was seen")
    @absorb_version(blog, version, seen)
  }
}

// Takes in what another article had of one blog's.
fn Article.absorb_version(edit self, blog: Text, version: Version, seen: Sighting) {
  claim @text_of(blog)
    == if is_before((old self).last_wrote(blog), version.written) {
      version.revision
    } else {
      (old self).text_of(blog)
    }

  claim every other: Text {
    other == blog
      or (@text_of(other) == (old self).text_of(other)
        and @last_wrote(other) == (old self).last_wrote(other))
  }

  claim every stamp: Stamp { not seen.is_old(stamp) or @is_old(blog, stamp) }
  claim every one: Text {
    every stamp: Stamp { not (old self).is_old(one, stamp) or @is_old(one, stamp) }
  }

  had = @last_wrote(blog)
  edit mine = @sightings.get_or_insert(blog, seen)
  if is_before(had, version.written) {
    earlier = replace(edit mine, seen)
    mine.absorb(earlier, is_earlier: had is not none)
    @unshown[blog] = version
  } else {
    mine.absorb(seen, is_earlier: is_before(version.written, had))
  }
}
