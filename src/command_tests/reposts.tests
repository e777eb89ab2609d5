// Which blog an article belongs to, and whose words are shown, when others carry it too.
import server/scenarios { run_command }
import ../main { with_tool }
import ./helpers { Team, configure, expect_feed, print_feed, printed }
import ./posts { Post, corrected, march, original, pick, ranking, refunds, retries, teaser }

const repost = Post { ..original, blog: pick.blog, id: pick.id, published: pick.published }

test "an article stays with a blog whose file is empty, until it leaves the config" with scenarios {
  with_tool(() => {
    configure([:pay, :digest])
    Team.pay.lists([original], :atom)
    Team.digest.lists([], :atom)
    expect run_command(print_feed) == printed([original])

    carried = Post { ..repost, published: original.published }
    Team.pay.lists([], :atom)
    Team.digest.lists([carried], :atom)
    expect run_command(print_feed) == printed([original])

    configure([:digest])
    expect run_command(print_feed) == printed([carried.in_place_of(original)])
  })
}

test "a repost doesn't undo a correction, even once the original has left its file" with scenarios {
  newer = Post { ..refunds, author: "Ann", is_html: false }
  edited = Post { ..repost, updated: march(6), summary: "Keys last for an hour. Subscribe!" }
  with_tool(() => {
    configure([:pay, :digest])
    Team.pay.lists([corrected], :atom)
    Team.digest.lists([repost], :atom)
    expect run_command(print_feed) == printed([corrected])

    Team.pay.lists([newer], :atom)
    Team.digest.lists([edited], :atom)
    expect run_command(print_feed) == printed([newer, corrected])

    Team.pay.lists([], :atom)
    expect run_command(print_feed) == printed([corrected])
  })
}

test "a teaser neither replaces a post nor holds back its correction" with scenarios {
  with_tool(() => {
    configure([:pay, :digest])
    Team.digest.lists([teaser], :atom)
    for post in [original, corrected] {
      Team.pay.lists([post], :atom)
      expect run_command(print_feed) == printed([post])
    }
  })
}

test "an original that turns up after a teaser is shown, under the teaser's id" with scenarios {
  with_tool(() => {
    configure([:pay, :digest])
    Team.pay.lists([], :atom)
    Team.digest.lists([teaser], :atom)
    expect run_command(print_feed) == printed([teaser])

    Team.pay.lists([original], :atom)
    expect run_command(print_feed)
      == printed([Post { ..original.in_place_of(teaser), updated: march(3) }])
  })
}

test "of two posts about another site's page, the earlier one is shown" with scenarios {
  mention = Post {
    ..original,
    id: "tag:pay.example,2026:talk",
    title: "A good talk",
    link: "https://talks.example/2026/queues",
    published: march(7),
    summary: "Watch this.",
  }

  talk = Post {
    ..teaser,
    id: "tag:digest.example,2026:8",
    title: "Our talk",
    link: mention.link,
    published: march(1),
    updated: march(4),
    summary: "Slides and video.",
  }

  with_tool(() => {
    configure([:pay, :digest])
    Team.pay.lists([mention], :atom)
    Team.digest.lists([talk], :atom)
    expect run_command(print_feed) == printed([talk])
  })
}

test "a digest that corrects its link hides no post, and makes no address ambiguous"
    with scenarios {
  with_tool(() => {
    configure([:pay, :search, :digest])
    Team.pay.lists([retries])
    Team.search.lists([ranking])
    Team.digest.lists([pick])
    expect_feed([ranking, retries])

    Team.digest.lists([Post { ..pick, link: ranking.link }])
    expect_feed([ranking, retries])

    on_refunds = Post {
      id: "tag:weekly.example,2026:1",
      title: "On refunds",
      link: "https://pay.example/refunds?utm_source=weekly",
      published: march(6),
      blog: "Weekly",
      summary: "Good news.",
    }

    configure([:pay, :search, :digest, :weekly])
    Team.pay.lists([refunds, retries])
    Team.digest.lists([Post { ..pick, link: refunds.link }])
    Team.weekly.lists([on_refunds])
    expect_feed([refunds, ranking, retries])
  })
}

test "a corrected link hides no post when the article passes to the digest" with scenarios {
  with_tool(() => {
    configure([:pay, :search, :digest])
    Team.pay.lists([retries])
    Team.search.lists([ranking])
    Team.digest.lists([pick])
    expect_feed([ranking, retries])

    moved = Post { ..pick, link: ranking.link }
    configure([:search, :digest])
    Team.digest.lists([moved])
    expect_feed([ranking, moved.in_place_of(retries)])
  })
}

test "a feed that names itself as its home page keeps its post from a mirror" with scenarios {
  mirrored = Post {
    ..retries,
    link: "https://mirror.example/copies/1",
    published: march(3),
    summary: "Keys last for an hour. Subscribe!",
  }

  with_tool(() => {
    configure([:pay, :mirror])
    Team.pay.lists([retries], home: Team.pay.url)
    Team.mirror.lists([mirrored])
    expect_feed([retries])
  })
}
