// Chooses which articles go in the merged feed, and their order.

pub type Limit = Int where it >= 1
pub data Limits { max_entries: Limit, max_per_blog: Limit }

// An article that a file lists now: its position in the record, and whose share it counts against.
pub data Candidate { article: Size, blog: Text, published: Moment }

// Of candidates with the same date, the earlier in the list comes first.
pub fn choose(candidates: [Candidate], limits: Limits) -> List<Candidate> {
  // The feed isn't too long, and no blog has more than its share.
  claim result.size <= limits.max_entries
  claim every blog: Text {
    result.count(pick => pick.blog == blog) <= limits.max_per_blog
  }

  // Nothing is made up or repeated, and the newest comes first.
  claim every article: Size {
    result.count(pick => pick.article == article) <= candidates.count(one => one.article == article)
  }

  claim every pick in result { candidates.has(pick) }
  claim every i in 1..result.size { result[i - 1].published >= result[i].published }

  claim every candidate in candidates {
    result.has(candidate) or is_crowded_out(candidate, result, limits)
  }

  newest_first = candidates.sorted_by(candidate => Moment.epoch() - candidate.published)
  var picks = List<Candidate>(), shares = Map<Text, Int>()
  for at, candidate in newest_first {
    invariant picks.size <= limits.max_entries
    invariant every blog: Text {
      picks.count(pick => pick.blog == blog) == (shares.get(blog) else 0) <= limits.max_per_blog
    }

    invariant every article: Size {
      picks.count(pick => pick.article == article)
        <= newest_first[..at].count(one => one.article == article)
    }

    invariant every pick in picks { newest_first[..at].has(pick) }
    invariant every i in 1..picks.size { picks[i - 1].published >= picks[i].published }
    invariant every done in newest_first[..at] {
      picks.has(done) or is_crowded_out(done, picks, limits)
    }

    share = shares.get(candidate.blog) else 0
    if picks.size < limits.max_entries and share < limits.max_per_blog {
      picks.push(candidate)
      shares[candidate.blog] = share + 1
    }
  }

  picks
}

// Whether the feed, or the candidate's blog's share, is full of articles that are at least as new.
spec fn is_crowded_out(candidate: Candidate, picks: [Candidate], limits: Limits) -> Bool {
  picks.count(pick => pick.published >= candidate.published) >= limits.max_entries
    or picks.count(pick => pick.published >= candidate.published and pick.blog == candidate.blog)
      >= limits.max_per_blog
}
