// What the record remembers of one blog's copies of an article, to tell an edit from an old copy.
//
// A copy has *lost* if a different text in another of the blog's files outranked it, as an edit in
// the current file outranks an archive's copy. It's then no edit when it's the only one left.
import codec
import json
import sha256
import ./entries { Entry, Revision }

// What tells one of a blog's copies from another.
pub data Stamp { file: Text, digest: Text, date: Moment? }

pub fn stamp_of(entry: Entry) -> Stamp {
  Stamp { file: entry.file, digest: digest(entry.revision), date: entry.changed }
}

fn digest(revision: Revision) -> Text { codec.hex(sha256.sha256(json.encode(revision))) }

// What loses is a text in one file, whatever its date. Records save it as this pair of the file and
// the digest.
type Listing = (Text, Text)

fn Stamp.listing(self) -> Listing { (@file, @digest) }

pub type Sighting {
  pub readonly digest: Text,    // of the blog's latest text
  pub readonly date: Moment?,   // the latest believable one that it gave
  future_date: Moment? = none,  // the latest that it gave that text before that time had come

  // The copies that have lost are in two sets, which differ in what a later date does. One that has
  // lost lately was beside the latest text when that was last the blog's best copy, or has lost
  // since. It may have been there all along, so a later date doesn't make it an edit. If it's only
  // in `lost_earlier`, a run has listed the latest text without it, and a later date does.
  lost_lately: Set<Listing> = Set(),
  lost_earlier: Set<Listing> = Set(),

  // The digest of each text that has given way to another, and the latest date that it had. A copy
  // of one that has also lost, in either set, is an edit just if it has a later date than that.
  replaced: Map<Text, Moment?> = Map(),
}
  // A copy that's backdated stays so.
  claim every method { not is_before(@date, old @date) }

pub Sighting is json.Json {
  lost_lately as "passed_over"
  lost_earlier as "passed_over_earlier"
}

pub fn Sighting.new(first: Stamp, now: Moment) -> Sighting {
  claim result.has_had(first) and result.date == believable(first.date, now)

  date = believable(first.date, now)
  Sighting { digest: first.digest, date, future_date: if date is none { first.date } else { none } }
}

// A date in the future would keep an article on top, and outrank every real edit until then.
pub fn believable(date: Moment?, now: Moment) -> Moment? {
  if date is some(moment) and moment <= now { moment } else { none }
}

// Whether a copy says nothing new: it's an old one, or the latest text with no later date.
pub spec fn Sighting.has_had(self, stamp: Stamp) -> Bool {
  @is_old(stamp)
    or (stamp.digest == @digest and not is_before(later(@date, @future_date), stamp.date))
}

// Whether the blog has moved on from this copy. A replaced text is only old in a file where it has
// lost to another copy, as in an archive. Anywhere else, the blog has gone back to it.
pub fn Sighting.is_old(self, stamp: Stamp) -> Bool {
  @is_backdated(stamp)
    or (@has_lost(stamp)
      and @replaced.get(stamp.digest) is some(had)
      and not is_before(had, stamp.date))
}

pub fn Sighting.is_backdated(self, stamp: Stamp) -> Bool {
  stamp.date is not none and is_before(stamp.date, @date)
}

pub fn Sighting.has_lost(self, stamp: Stamp) -> Bool {
  @lost_lately.has(stamp.listing()) or @lost_earlier.has(stamp.listing())
}

// Whether a copy has lost, with a date that can't make it an edit, whatever text comes after.
spec fn Sighting.stays_out(self, stamp: Stamp) -> Bool {
  @has_lost(stamp) and not is_before(@replaced.get(stamp.digest) else @date, stamp.date)
}

// Whether a copy has to count: its text isn't the latest, and it's neither backdated nor one that
// lost. What the blog wrote before has no say in it.
pub spec fn Sighting.must_count(self, stamp: Stamp) -> Bool {
  stamp.digest != @digest
    and not (stamp.date is some(date) and @date is some(latest) and date < latest)
    and not @has_lost(stamp)
}

// A new date alone isn't an edit, and nor is a copy that was there all along in another file.
pub fn Sighting.is_edit(self, stamp: Stamp) -> Bool {
  claim if @has_had(stamp) { not result }
  claim if @must_count(stamp) { result }

  // One that lost needs a later date than the latest text has, or than it had itself.
  claim if result and @has_lost(stamp) {
    is_before(@replaced.get(stamp.digest) else @date, stamp.date)
  }

  if stamp.digest == @digest or @is_old(stamp) { return false }
  if @replaced.has(stamp.digest) { return true }
  if @lost_lately.has(stamp.listing()) { return false }

  not @lost_earlier.has(stamp.listing()) or is_before(later(@date, @future_date), stamp.date)
}

// Takes in the blog's best copy of a run.
pub fn Sighting.see(edit self, stamp: Stamp, now: Moment) {
  claim @has_had(stamp)
  claim @digest == if (old self).is_edit(stamp) { stamp.digest } else { old @digest }
  claim @date == later(old @date, believable(stamp.date, now))
  claim every other: Stamp { @has_lost(other) == (old self).has_lost(other) }
  claim every other: Stamp { not (old self).stays_out(other) or @stays_out(other) }

  // Until there's an edit, a copy that it has had says nothing new.
  claim if not (old self).is_edit(stamp) {
    every other: Stamp { not (old self).has_had(other) or @has_had(other) }
  }

  // The only other text that gives way is the one that an edit replaces.
  claim every other: Text {
    other == old @digest
      or other == stamp.digest
      or @replaced.has(other) == (old @replaced).has(other)
  }

  if @is_backdated(stamp) { return }
  if @is_edit(stamp) {
    @retire(copy @digest, later(@date, @future_date))
    @digest = stamp.digest
    @future_date = none
  }

  date = believable(stamp.date, now)
  @date = later(@date, date)
  if stamp.digest == @digest {
    if date is none { @future_date = later(@future_date, stamp.date) }

    // Those that are still beside it lose again in this run, by `note_outranked`.
    @lost_earlier.add_all(@lost_lately)
    @lost_lately.clear()
  } else {
    // The same text may have lost in another file, with any date up to the latest.
    @retire(stamp.digest, later(@replaced.get(stamp.digest) else @date, stamp.date))
  }
}

// Notes that a copy has lost, if the blog's best is another text, in another file.
pub fn Sighting.note_outranked(edit self, stamp: Stamp, best: Stamp) {
  spec loses =
    stamp.file != best.file and stamp.digest != best.digest and stamp.digest != old @digest
  claim @digest == old @digest and @date == old @date
  claim every other: Stamp { not (old self).stays_out(other) or @stays_out(other) }
  claim if loses { @stays_out(stamp) and not @is_edit(stamp) }
  claim every other: Stamp {
    @has_lost(other)
      == ((old self).has_lost(other)
        or (loses and other.file == stamp.file and other.digest == stamp.digest))
  }

  if stamp.file == best.file or stamp.digest == best.digest or stamp.digest == @digest { return }
  @lost_lately.add(stamp.listing())

  // When the winner's date is in the future, this one's may be later than any that's recorded.
  if @replaced.has(stamp.digest) or is_before(@date, stamp.date) {
    @retire(stamp.digest, stamp.date)
  }
}

// A file that lists the latest text has caught up, so an earlier text would be an edit there too.
pub fn Sighting.catch_up(edit self, listed: [Stamp]) {
  claim @digest == old @digest and @date == old @date

  // Nothing else makes it forget a copy that lost, however many runs go by without it.
  claim every stamp: Stamp {
    @has_lost(stamp) == ((old self).has_lost(stamp) and not @has_caught_up(stamp, listed))
  }

  if @lost_lately.is_empty() and @lost_earlier.is_empty() { return }
  var files = Set<Text>(), still_losing = Set<Listing>()
  for at, stamp in listed {
    invariant every file: Text {
      files.has(file) == any one in listed[..at] { one.file == file and one.digest == @digest }
    }

    invariant every file: Text {
      every text: Text {
        still_losing.has((file, text))
          == (text != @digest
            and any one in listed[..at] { one.file == file and one.digest == text })
      }
    }

    if stamp.digest == @digest { files.add(stamp.file) } else { still_losing.add(stamp.listing()) }
  }

  @lost_lately.retain(((file, text)) => not files.has(file) or still_losing.has((file, text)))
  @lost_earlier.retain(((file, text)) => not files.has(file) or still_losing.has((file, text)))
}

// Whether the copy's file lists the latest text, and doesn't have the copy beside it.
spec fn Sighting.has_caught_up(self, stamp: Stamp, listed: [Stamp]) -> Bool {
  (any one in listed { one.file == stamp.file and one.digest == @digest })
    and (stamp.digest == @digest
      or not any one in listed { one.file == stamp.file and one.digest == stamp.digest })
}

// Notes that a copy has lost, if its text gave way to another as two articles were joined.
pub fn Sighting.note_lost_in_join(edit self, stamp: Stamp) {
  claim every other: Stamp { not (old self).has_lost(other) or @has_lost(other) }

  if stamp.digest != @digest and @replaced.has(stamp.digest) { @lost_lately.add(stamp.listing()) }
}

// Takes in what's known of the same blog's copies from elsewhere, but keeps its own latest text.
// The other's latest only gives way if it's known to be earlier.
pub fn Sighting.absorb(edit self, other: Sighting, is_earlier: Bool) {
  claim @digest == old @digest and @date == later(old @date, other.date)
  claim every stamp: Stamp {
    @has_lost(stamp) == ((old self).has_lost(stamp) or other.has_lost(stamp))
  }

  claim every stamp: Stamp {
    if (old self).is_old(stamp) or other.is_old(stamp) { @is_old(stamp) }
  }

  for text, date in other.replaced {
    invariant every done, had in other.replaced {
      _rest.has(done) or (@replaced.get(done) is some(now_had) and not is_before(now_had, had))
    }

    invariant every mine, had in old @replaced {
      @replaced.get(mine) is some(now_had) and not is_before(now_had, had)
    }

    @retire(text, date)
  }

  if is_earlier { @retire(other.digest, later(other.date, other.future_date)) }
  @date = later(@date, other.date)
  @lost_lately.add_all(other.lost_lately)
  @lost_earlier.add_all(other.lost_earlier)
}

fn Sighting.retire(edit self, text: Text, date: Moment?) {
  @replaced[text] = later(@replaced.get(text) else none, date)
}

// Of a blog's copies of an article, the best has the latest date, and then is listed first. So this
// is whether a copy takes the place of the best of those that are listed before it.
pub fn outranks(entry: Entry, best: Entry) -> Bool { is_before(best.changed, entry.changed) }

// No date comes before any date.
pub fn is_before(first: Moment?, second: Moment?) -> Bool {
  second is some(end) and not (first is some(start) and start >= end)
}

fn later(first: Moment?, second: Moment?) -> Moment? {
  if is_before(first, second) { second } else { first }
}
