// Taking posts off the page with `hide`.
import server/scenarios { CommandResult, read_file, run_command, write_file }
import ../main { with_tool }
import ./helpers {
  Team, after, backdated, configure, contents_of, down, expect_feed, expect_report, nothing_at,
  print_feed, printed, replace_in, save_feed, three_teams,
}
import ./posts {
  Post, fresh_ranking, march, on_prices, pick, pick_of, prices, ranking, refunds, retries, synonyms,
}

fn list_prices() {
  Team.pay.lists([prices, retries])
  Team.search.lists([fresh_ranking])
  Team.digest.lists([on_prices])
}

test "a post stays hidden as it's edited, moves and goes down, and comes back in its latest words"
    with scenarios {
  with_tool(() => {
    configure(three_teams, hide: [])
    list_prices()
    expect_feed([fresh_ranking, prices, retries])

    configure(three_teams, hide: ["http://www.pay.example/prices/?utm_source=mail"])
    expect_feed([fresh_ranking, retries])

    moved = Post {
      ..prices,
      link: "https://pay.example/2026/fees",
      updated: march(6),
      summary: "Fees fall this year.",
    }

    Team.pay.lists([moved, retries])
    Team.digest.lists([])
    expect_feed([fresh_ranking, retries])

    Team.pay.goes_down()
    expect_feed([fresh_ranking, retries], down("pay.xml", after(1h)), goes_on: true)

    configure(three_teams)
    Team.pay.lists([moved, retries])
    Team.digest.lists([on_prices])
    expect_feed([fresh_ranking, moved, retries])
  })
}

test "a post can be hidden while its file is down, or while only another blog carries it"
    with scenarios {
  with_tool(() => {
    configure(three_teams)
    list_prices()
    expect_feed([fresh_ranking, prices, retries])

    configure(three_teams, hide: [prices.link])
    Team.pay.goes_down()
    expect_feed([fresh_ranking, retries], down("pay.xml", after(1h)), goes_on: true)

    Team.pay.lists([])
    Team.digest.lists([Post { ..on_prices, link: "https://digest.example/picks/1" }])
    expect_feed([fresh_ranking])

    configure([:search, :digest], hide: [prices.link])
    expect_feed([fresh_ranking])
  })
}

test "a URL hides every post that has its address, and none below it" with scenarios {
  changes = "https://search.example/changes"
  why = Post { ..ranking, id: "urn:x:why", link: "{changes}/why", published: march(5) }
  second = Post { ..ranking, id: "urn:x:v2", link: changes, published: march(3) }
  first = Post { ..ranking, id: "urn:x:v1", link: changes }
  with_tool(() => {
    configure(three_teams, hide: [changes, changes])
    Team.pay.lists([retries])
    Team.search.lists([why, fresh_ranking, second, first])
    Team.digest.lists([])
    expect_feed([why, fresh_ranking, retries])
  })
}

test "a post is hidden by its link as its file has it, however odd" with scenarios {
  odd = each("https://münchen.example/Zürich 2", "http://localhost:4000/a", "https://x.example/#v1")
  with_tool(() => {
    configure([:pay, :search], hide: [odd])
    Team.pay.lists([Post { ..prices, link: odd }, retries])
    Team.search.lists([Post { ..ranking, link: odd }])
    expect_feed([retries])
  })
}

test "a hidden post leaves its room to another, and is in the report's entries but isn't shown"
    with scenarios {
  with_tool(() => {
    configure(three_teams, max_per_blog: 1, hide: [prices.link])
    list_prices()
    expect run_command("{print_feed} --report report.json") == printed([fresh_ranking, retries])
    expect_report([
      Team.pay.row("ok", 2, 1),
      Team.search.row("ok", 1, 1),
      Team.digest.row("ok", 1, 0),
    ])
  })
}

test "a digest that changes its link to a hidden post's takes no other post off the page"
    with scenarios {
  with_tool(() => {
    configure(three_teams, hide: [prices.link])
    list_prices()
    Team.digest.lists([pick])
    expect_feed([fresh_ranking, retries])

    Team.digest.lists([on_prices])
    expect_feed([fresh_ranking, retries])
  })
}

test "anything on the list that isn't an http or https URL is a mistake in the config"
    with scenarios {
  wrong = each(
    `["pay.example/prices"]`,
    `["https://a.example/1", "ftp://a.example/1"]`,
    `["tag:pay.example,2026:prices"]`,
    `["//a.example/1"]`,
    `["https://"]`,
    `["https:prices"]`,
    `[""]`,
    `[17]`,
    `[null]`,
    `"https://a.example/1"`,
  )

  with_tool(() => {
    replace_in("feeds.json", `"feeds"`, "\"hide\": {wrong}, \"feeds\"")
    result = run_command(print_feed)
    expect result.exit_code == 2 and result.stdout == "" and result.stderr.contains("hide")
    expect read_file("state/record.json") is none
  })
}

test "a URL that no article has had is warned of in each run, as it's written" with scenarios {
  (typo, respelled) = ("https://pay.example/pricse", "HTTP://www.pay.example/pricse/?utm_id=1")
  with_tool(() => {
    configure(three_teams, hide: [typo])
    list_prices()
    expect_feed([fresh_ranking, prices, retries], nothing_at(typo))

    configure(three_teams, hide: [respelled, prices.link, typo, respelled])
    expect_feed([fresh_ranking, retries], nothing_at(respelled) + nothing_at(typo))

    write_file("my config.json", contents_of("feeds.json"))
    warnings = (nothing_at(respelled) + nothing_at(typo)).replace("feeds.json", "./my config.json")
    expect run_command(`"./my config.json" --state state`).stderr == warnings
  })
}

test "there's no warning for a post that has left its file, or that has no room" with scenarios {
  with_tool(() => {
    configure([:pay], max_per_blog: 1)
    Team.pay.lists([refunds, prices, retries])
    expect_feed([refunds])

    configure([:pay], max_per_blog: 1, hide: [prices.link, retries.link])
    Team.pay.lists([refunds, retries])
    expect_feed([refunds])
  })
}

test "a home page, or a link that a repost gives later, hides nothing" with scenarios {
  hide: List<Str> = ["https://pay.example/", "https://pay.example/blog", prices.link]
  listed = [Post { ..refunds, link: hide[0] }, Post { ..prices, link: hide[1] }, retries]
  with_tool(() => {
    configure([:pay, :digest], hide: hide)
    Team.pay.lists(listed, home: hide[1])
    for carried in [pick, on_prices] {
      Team.digest.lists([carried])
      expect_feed(listed, hide.map(link => nothing_at(link)).join(""))
    }
  })
}

test "a post is hidden by its corrected link from the run that takes it from a mirror"
    with scenarios {
  with_tool(() => {
    configure([:pay, :mirror], hide: [prices.link])
    Team.pay.lists([Post { ..prices, link: "https://staging.example/prices" }, retries])
    Team.mirror.lists([Post { ..prices, link: "https://mirror.example/1", published: march(3) }])
    expect run_command(save_feed) == CommandResult { stderr: nothing_at(prices.link) }

    Team.pay.lists([prices, retries])
    expect run_command(print_feed) == printed([retries])

    // It stays hidden, whether or not there's ever another run with that link.
    if each(true, false) { Team.pay.lists([Post { ..prices, link: "/fees" }, retries]) }

    expect_feed([retries])

    configure([:search, :mirror], hide: [prices.link])
    Team.search.lists([ranking])
    expect_feed([ranking])
  })
}

test "a digest's later link hides its article only while that belongs to the digest"
    with scenarios {
  link = each(ranking.link, "https://talks.example/queues")
  others: List<Post> = if link == ranking.link { [synonyms] } else { [ranking, synonyms] }
  with_tool(() => {
    configure(three_teams)
    Team.pay.lists([retries])
    Team.search.lists([ranking, synonyms])
    Team.digest.lists([pick])
    expect_feed([ranking, retries, synonyms])

    configure([:search, :digest], hide: [link])
    Team.digest.lists([Post { ..pick, link }])
    expect_feed(others)

    Team.digest.lists([pick])
    expect_feed(others)

    configure(three_teams, hide: [link])
    expect run_command(save_feed).stderr == if link == ranking.link { "" } else { nothing_at(link) }
    expect read_file("all.xml")?.contains(retries.summary) == true
  })
}

test "a post is hidden by the link that it's shown with, though its file has an older copy"
    with scenarios {
  relinked = Post { ..pick, link: "https://digest.example/picks/1", published: march(4) }
  with_tool(() => {
    configure(three_teams)
    Team.pay.lists([retries])
    Team.search.lists([ranking])
    for carried in [pick, relinked] {
      Team.digest.lists([carried])
      expect_feed([ranking, retries])
    }

    configure([:search, :digest], hide: [relinked.link])
    Team.digest.lists([pick])
    expect_feed([ranking], backdated("digest.xml", retries.id))
  })
}

test "a front page hides nothing, even when only another blog still carries the post"
    with scenarios {
  launch = Post { ..retries, title: "New site", link: "https://pay.example/" }
  with_tool(() => {
    configure([:pay, :digest])
    Team.pay.lists([launch])
    Team.digest.lists([pick_of(launch.link, launch.id, 2)])
    expect_feed([launch])

    configure([:pay, :digest], hide: [launch.link])
    Team.pay.lists([])
    expect_feed([launch], nothing_at(launch.link))
  })
}
