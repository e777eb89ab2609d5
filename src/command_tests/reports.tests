// What --report says of each file, and when it's saved.
import server/scenarios { CommandResult, read_file, remove_file, run_command, write_file }
import ../main { with_tool }
import ./helpers {
  Team, after, configure, down, expect_feed, expect_report, keep_going, not_a_feed, print_feed,
  printed, replace_in, save_feed,
}
import ./posts { Post, feed_of, march, pick, ranking, refunds, retries, synonyms }

test "the page keeps going through an error page, a cut download and a changed URL" with scenarios {
  newer = Post { ..refunds, published: march(4), summary: "Refunds take a day." }
  facets = Post { ..ranking, id: "urn:x:facets", link: "/facets", published: march(5) }
  stemming = Post { ..synonyms, id: "urn:x:stemming", link: "https://search.example/stemming" }
  on_ranking = Post { ..pick, link: ranking.link, published: march(6) }
  revised = Post { ..ranking, updated: march(7), summary: "Fresh pages rank a little higher." }
  with_report = "{keep_going} --report report.json"
  with_tool(() => {
    configure([:pay, :search, :digest], max_per_blog: 2)
    Team.pay.lists([retries])
    Team.search.lists([ranking, synonyms, stemming])
    Team.digest.lists([])
    expect_feed([ranking, retries, synonyms])

    Team.pay.lists([newer, retries])
    Team.search.goes_down()
    since = after(1h)
    expect_feed([newer, ranking, retries, synonyms], down("search.xml", since), goes_on: true)

    _ = after(1h)
    Team.search.lists([facets])
    Team.digest.lists([Post { ..on_ranking, title: "R&D" }])
    stopped = run_command(print_feed)
    expect stopped.exit_code == 1 and stopped.stdout == ""
    expect stopped.stderr.starts_with("onefeed: digest.xml: ")

    write_file(
      "search.xml",
      Team.search.xml([facets, ranking]).cut_text("<title>Ranking</title><link>https").0,
    )
    Team.digest.lists([on_ranking])
    cut_short = "XML syntax error on line 7: unexpected EOF"
    warning = down("search.xml", since, cut_short)
    expect run_command(with_report)
      == printed([newer, ranking, retries, synonyms], warning, exit_code: 4)

    digests = Team.digest.row("ok", 1, 0)
    expect_report([
      Team.pay.row("ok", 2, 2),
      Team.search.row("held", 3, 2, since, cut_short),
      digests,
    ])

    Team.search.lists([Post { ..revised, published: march(7), updated: none }, stemming])
    expect run_command(keep_going) == printed([newer, revised, retries, stemming])

    replace_in("feeds.json", "pay.example/", "pay.example/blog/")
    Team.pay.goes_down()
    write_file("search.xml", "")
    (again, empty) = (after(1h), "it isn't one XML document")
    warnings = down("pay.xml", again) + down("search.xml", again, empty)
    expect run_command(with_report) == printed([revised, stemming], warnings, exit_code: 4)

    rows = [
      Team.pay.row("absent", 0, 0, again),
      Team.search.row("held", 2, 2, again, empty),
      digests,
    ]
    expect_report(rows)

    Team.digest.goes_down()
    expect run_command(with_report)
      == CommandResult { exit_code: 1, stderr: "onefeed: pay.xml: {not_a_feed}\n" }
    expect_report(rows)
  })
}

test "an article is shown once for each of its own blog's files that lists it" with scenarios {
  with_tool(() => {
    configure([:search, :search_archive, :digest, :weekly])
    Team.search.lists([ranking, ranking, synonyms])
    Team.search_archive.lists([Post { ..ranking, id: "17" }])
    Team.digest.lists([Post { ..pick, link: ranking.link }])
    Team.weekly.lists([])
    write_file("report.json", "An earlier and longer one. ".repeat(99))
    expect run_command("{save_feed} --report report.json") == CommandResult {}
    digests = Team.digest.row("ok", 1, 0)
    expect_report([
      Team.search.row("ok", 3, 2),
      Team.search_archive.row("ok", 1, 1),
      digests,
      Team.weekly.row("ok", 0, 0),
    ])

    // Only the digest now carries it, and contents with no entries are held like any others.
    configure([:weekly, :digest, :search])
    Team.search.lists([])
    Team.weekly.goes_down()
    since = after(1h)
    expect run_command("{keep_going} --report report.json").stdout == feed_of([ranking])
    expect_report([Team.weekly.row("held", 0, 0, since), digests, Team.search.row("ok", 0, 0)])
  })
}

test "the report is only saved once the feed is, and failing to save it exits with 3"
    with scenarios {
  with_tool(() => {
    command = each(print_feed, keep_going)
    if command == keep_going { remove_file("b.xml") }
    expect run_command("{command} --out missing/all.xml --report report.json").exit_code == 3
    expect read_file("report.json") is none

    expect run_command("{command} --out all.xml --report missing/report.json").exit_code == 3
    expect read_file("all.xml") is not none
  })
}
