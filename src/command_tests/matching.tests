// Which entries are one article, and which stay apart.
import server/scenarios { run_command, write_file }
import ../main { b_xml, feeds_json, with_tool }
import ./helpers {
  Team, configure, expect_feed, merged, merged_ids, print_feed, printed, three_teams,
}
import ./posts { Post, march, on_prices, pick_of, prices, retries }

test "posts with one title and no id or link stay apart, from one run to the next" with scenarios {
  part = each(
    "<description>N</description>",
    `<encoded xmlns="http://purl.org/rss/1.0/modules/content/">N</encoded>`,
    "<pubDate>N Feb 2020</pubDate>",
    `<updated xmlns="http://www.w3.org/2005/Atom">2020-02-0N</updated>`,
    "<link>https://siteN.example/</link>",
    "<author>N</author>",
    "<category>N</category>",
  )

  item = "<item><title>Weekly update</title>{part}</item>"
  (first, second) = (item.replace("N", "1"), item.replace("N", "2"))
  with_tool(() => {
    Team.b.lists_items("")
    Team.a.lists_items(first)
    earlier = merged_ids()

    Team.a.lists_items(second)
    later = merged_ids()
    expect earlier != later

    Team.a.lists_items(second + first)
    expect Set.of(merged_ids()) == Set.of(earlier + later)
  })
}

test "posts that one file gives the same link stay apart, and so do later ones" with scenarios {
  item = "<item><title>Outage</title><link>/status</link><guid>N</guid></item>"
  with_tool(() => {
    Team.b.lists_items("")
    Team.a.lists_items(item.replace("N", "1") + item.replace("N", "2"))
    earlier = merged_ids()

    Team.a.lists_items(item.replace("N", "3"))
    expect Set.of(earlier + merged_ids()).size == 3
  })
}

test "posts that two blogs drafted at the same address on localhost stay apart" with scenarios {
  item = "<item><guid>http://localhost/?p=1</guid><link>/hello</link></item>"
  with_tool(() => {
    Team.a.lists_items(item)
    Team.b.lists_items(item)
    expect merged().size == 2
  })
}

test "a post that has different ids in its blog's RSS and Atom files appears once" with scenarios {
  with_tool(() => {
    write_file("feeds.json", feeds_json.replace("\"B\"", "\"A\"").replace(": 2,", ": 9,"))
    write_file("b.xml", b_xml.replace("<id>3", "<id>5"))
    expect merged().map(item => copy item.title.text) == ["Two, revised", "News", "News", "One"]
  })
}

test "a post that a digest links twice shows once, and stays hidden when it moves" with scenarios {
  (status, talks) = ("https://pay.example/status", "https://talks.example/2026")
  up = Post { ..prices, id: "urn:x:up", link: status }
  failing = Post { ..retries, id: "urn:x:down", link: status }
  days: List<Post> = [pick_of(talks, "urn:x:day2", 7), pick_of(talks, "urn:x:day1", 6)]
  twice = [pick_of(on_prices.link, "urn:x:8", 5), pick_of(prices.link, "urn:x:7", 4)]
  post = Post { ..prices, published: march(3) }
  moved = Post {
    ..post,
    link: "https://pay.example/fees",
    updated: march(8),
    summary: "Fees fall in July.",
  }

  teams: List<Team> = [:digest, :pay, :search]
  with_tool(() => {
    configure(teams)
    Team.digest.lists(days + twice)
    Team.pay.lists([post, up, failing])
    Team.search.lists([])
    expect_feed(days + [post, up, failing])

    configure(teams, hide: [prices.link])
    Team.digest.lists([pick_of(moved.link, "urn:x:9", 9)] + days + twice)
    Team.pay.lists([moved, up, failing])
    expect_feed(days + [up, failing])

    configure(teams)
    Team.digest.lists(days)
    Team.search.lists([pick_of(moved.link, "urn:x:5", 10)])
    expect_feed(days + [moved, up, failing])
  })
}

test "a digest's entries stay apart unless a blog has listed just one post there" with scenarios {
  twice: List<Post> = [pick_of(prices.link, "urn:x:8", 5), pick_of(prices.link, "urn:x:7", 4)]
  own: List<Post> = each([], [prices, Post { ..retries, link: prices.link }])
  with_tool(() => {
    configure([:pay, :digest])
    Team.pay.lists(own)
    Team.digest.lists(twice)
    expect_feed(twice + own)
  })
}

test "a link that a repost only gave later doesn't make copies of a digest's entries"
    with scenarios {
  page = "https://search.example/picks"
  twice: List<Post> = [pick_of(page, "urn:x:8", 5), pick_of(page, "urn:x:7", 4)]
  with_tool(() => {
    configure(three_teams)
    Team.pay.lists([prices])
    Team.search.lists([on_prices])
    Team.digest.lists([])
    expect_feed([prices])

    Team.search.lists([Post { ..on_prices, link: page }])
    Team.digest.lists(twice)
    expect_feed(twice + [prices])
  })
}

test "a repost with tracking after a fragment is a copy, and is hidden with its post"
    with scenarios {
  first_route = Post { ..retries, link: "https://pay.example/#/posts/1" }
  second_route = Post { ..prices, id: "urn:x:2", link: "https://pay.example/#/posts?id=2" }
  post = Post { ..prices, published: march(3) }
  third = pick_of("https://pay.example/#/posts?id=3", "urn:x:3", 4)
  with_tool(() => {
    configure([:pay, :digest])
    Team.pay.lists([post, second_route, first_route])
    Team.digest.lists([
      pick_of("https://pay.example/prices#comments?utm_source=rss", "urn:x:9", 7),
      pick_of("https://pay.example/#/posts?utm_medium=mail&amp;id=2", "urn:x:8", 6),
      pick_of("https://pay.example/#/posts/1?utm_source=rss", "urn:x:7", 5),
      third,
    ])

    expect_feed([third, post, second_route, first_route])

    configure([:pay, :digest], hide: [first_route.link, "{second_route.link}&utm_source=chat"])
    expect_feed([third, post])
  })
}

fn weekly_update(team: Team, id: Str, link: Str, day: Int, summary: Str) -> Post {
  Post { blog: team.blog, id, title: "Weekly update", link, published: march(day), summary }
}

test "posts with one title and local ids stay apart and in order, until the record is cut short"
    with scenarios {
  pays = weekly_update(:pay, "17", "https://pay.example/week/2", 3, "Refunds fell.")
  nameless =
    weekly_update(:pay, "", "http://www.pay.example/week/1/?utm_source=rss", 2, "Fees fell.")
  searchs = weekly_update(:search, "17", "https://search.example/week/2", 3, "Pages load faster.")
  oldest = weekly_update(:search, "16", "https://search.example/week/1", 2, "Synonyms work.")
  newest: List<Post> = [
    Post { ..pays, id: "urn:uuid:824a862b-bd1a-85d0-86d5-f267b824b302" },
    Post { ..searchs, id: "urn:uuid:e3ffcebe-4e38-8242-bb3c-05d02bf60f9d" },
  ]

  third = Post { ..nameless, id: "urn:uuid:5bcd0862-4c86-865a-8212-61abc6323740" }
  with_tool(() => {
    configure([:pay, :search], max_entries: 3)
    Team.pay.lists([pays, nameless])
    Team.search.lists([searchs, oldest])
    expect run_command(print_feed) == printed(newest + [third])

    id = "tag:pay.example,2026:week1"
    edited = weekly_update(:pay, id, "https://pay.example/week/1", 4, "Fees fell by half.")
    configure([:search, :pay], max_entries: 3)
    Team.pay.lists([pays, edited])
    expect_feed(newest + [edited.in_place_of(third)])

    write_file("state/record.json", `{"articles": [{"id": `)
    stopped = run_command(print_feed)
    expect stopped.exit_code == 1
      and stopped.stdout == ""
      and stopped.stderr.contains("record.json")
  })
}

test "a post with an id in each of its blog's files is one post, however often it's linked"
    with scenarios {
  post = Post { ..prices, published: march(3) }
  with_tool(() => {
    configure([:digest, :pay, :pay_archive])
    Team.digest.lists([pick_of(post.link, "8", 5), pick_of(post.link, "7", 4)])
    Team.pay.lists([post])
    Team.pay_archive.lists([Post { ..post, id: "17" }])
    expect_feed([post])
  })
}
