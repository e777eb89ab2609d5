import ./samples { day }

// Each post is a blog and a day. Returns the positions of those that are chosen.
fn chosen(posts: [(Str, Int)], max_entries: Limit, max_per_blog: Limit) -> List<Size> {
  candidates = List.filled_by(posts.size, at => Candidate {
    article: at,
    blog: posts[at].0,
    published: day(posts[at].1),
  })

  choose(candidates, Limits { max_entries, max_per_blog }).map(pick => pick.article)
}

test "a busy blog keeps its newest posts, and leaves room for a quiet one's older post" {
  posts = [("busy", 7), ("quiet", 1), ("busy", 9), ("busy", 8), ("quiet", 0)]
  expect chosen(posts, 3, 2) == [2, 3, 1]
  expect chosen(posts, 3, 3) == [2, 3, 0]
  expect chosen(posts, 9, 1) == [2, 1]
}

test "posts with the same date keep their order" {
  expect chosen([("b", 1), ("a", 1), ("b", 1), ("a", 1)], 3, 9) == [0, 1, 2]
}

test "with no posts, the feed is empty" { expect chosen([], 1, 1).is_empty() }
