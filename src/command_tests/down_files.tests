// Files that are down, and the last good contents that stand in for them.
import tasks
import server/scenarios {
  CommandResult, check_concurrent, main_host, read_file, remove_file, run_command, write_file,
}
import ../file_states
import ../main { a_xml, b_xml, feeds_json, with_tool }
import ./helpers {
  Team, after, backdated, configure, down, error_page, expect_feed, keep_going, make_link, merged,
  print_feed, replace_in, save_feed,
}
import ./posts { Post, feed_of, march, ranking, refunds, retries, synonyms }

test "a run goes on without a down file, and gives the reason that would have stopped it"
    with scenarios {
  with_tool(() => {
    configure([:pay, :search])
    Team.pay.lists([retries])
    whole = Team.search.xml([ranking])
    match each("missing", "denied", "folder", "loop", "error page", "ampersand", "cut short") {
      "missing" => {}
      "denied" => {
        Team.search.lists([ranking])
        main_host().edit_disk(disk => { disk.denied = ["search.xml"] })
      }
      "folder" => write_file("search.xml/feed", whole)
      "loop" => make_link("search.xml", to: "search.xml")
      "error page" => Team.search.goes_down()
      "ampersand" => write_file("search.xml", whole.replace("Ranking", "R&D"))
      else => write_file("search.xml", whole.trim_suffix("</rss>"))
    }

    stopped = run_command(print_feed)
    expect stopped.exit_code == 1
    reason = stopped.stderr.trim().strip_prefix("onefeed: search.xml: ") else panic("it's named")

    warning = down("search.xml", after(1h), reason)
    expect_feed([retries], warning, goes_on: true)
    for _ in 0..2 {
      expect run_command("{save_feed} --keep-going")
        == CommandResult { exit_code: 4, stderr: warning }
      expect read_file("all.xml") == feed_of([retries])
    }
  })
}

test "a feed with no entries isn't down, and nor is a config with no files" with scenarios {
  with_tool(() => {
    configure([Team.pay][..each(0, 1)])
    Team.pay.lists([])
    result = run_command(keep_going)
    expect result.exit_code == 0 and result.stderr == ""
  })
}

test "a run stops as ever if all the files are down, or the record is" with scenarios {
  with_tool(() => {
    _ = merged()
    write_file("a.xml", error_page)
    write_file(each("b.xml", "state/record.json"), error_page)
    before = (read_file("all.xml"), read_file("state/record.json"))

    stopped = run_command(save_feed)
    expect stopped.exit_code == 1 and run_command("{save_feed} --keep-going") == stopped
    expect (read_file("all.xml"), read_file("state/record.json")) == before
  })
}

test "a file is down since the first saved run to find it so, after it was last read or added"
    with scenarios {
  with_tool(() => {
    configure([:pay, :search])
    Team.pay.lists([retries])
    Team.search.goes_down()
    expect run_command(save_feed).exit_code == 1

    first = after(1h)
    expect_feed([retries], down("search.xml", first), goes_on: true)

    // This run reads it, but saves nothing.
    _ = after(1h)
    Team.pay.goes_down()
    Team.search.lists([])
    expect run_command(save_feed).exit_code == 1

    Team.pay.lists([retries])
    remove_file("search.xml")
    expect_feed([retries], down("search.xml", first, "no such file or folder"), goes_on: true)

    if each(true, false) { Team.search.lists([]) } else { configure([:pay]) }
    expect_feed([retries])

    configure([:pay, :search])
    Team.search.goes_down()
    expect_feed([retries], down("search.xml", after(1h)), goes_on: true)
  })
}

test "the contents that stand in are those of the last run that read them and saved the record"
    with scenarios {
  with_tool(() => {
    configure([:search, :pay])
    Team.pay.lists([retries])
    Team.search.lists([ranking, synonyms])
    expect_feed([ranking, synonyms, retries])

    Team.search.lists([ranking])
    expect run_command(each(save_feed, keep_going)).exit_code == 0

    Team.search.lists([synonyms])
    Team.pay.goes_down()
    expect run_command(save_feed).exit_code == 1

    Team.search.goes_down()
    Team.pay.lists([refunds])
    warning = down("search.xml", after(1h))
    expect_feed([refunds, ranking], warning, goes_on: true)

    _ = tasks.sleep(24h * 4000)
    expect_feed([refunds, ranking], warning, goes_on: true)

    Team.search.lists([synonyms])
    expect_feed([refunds, synonyms])
  })
}

test "last good contents belong to a blog, a file and a URL together" with scenarios {
  (part, changed) = each(
    (`"Search"`, `"Other"`),
    (`"search.xml"`, `"other.xml"`),
    ("//search.example", "//bot:secret@search.example"),
    ("search.example/feed.xml", "search.example/rss.xml"),
  )

  with_tool(() => {
    configure([:pay, :search])
    Team.pay.lists([retries])
    Team.search.lists([ranking])
    expect_feed([ranking, retries])

    Team.search.goes_down()
    write_file("other.xml", error_page)
    expect_feed([ranking, retries], down("search.xml", after(1h)), goes_on: true)

    replace_in("feeds.json", part, changed)
    file = if part == `"search.xml"` { "other.xml" } else { "search.xml" }
    expect_feed([retries], down(file, after(1h)), goes_on: true)

    configure([:pay, :search])
    expect_feed([retries], down("search.xml", after(1h)), goes_on: true)
  })
}

test "a down file gets no other warning, and the other files get theirs" with scenarios {
  with_tool(() => {
    configure([:pay, :search])
    Team.pay.lists([refunds])
    Team.search.lists([ranking])
    expect_feed([refunds, ranking])

    Team.pay.lists([Post { ..refunds, published: march(4), link: "ftp://pay.example/" }])
    Team.search.lists([Post { ..ranking, published: march(1), summary: "Old." }])
    bad_link =
      "onefeed: pay.xml: warning: left out a link that isn't a web address: ftp://pay.example/\n"
    searchs = backdated("search.xml", ranking.id)
    expect_feed([refunds, ranking], bad_link + backdated("pay.xml", refunds.id) + searchs)

    Team.pay.goes_down()
    expect_feed([refunds, ranking], down("pay.xml", after(1h)) + searchs, goes_on: true)
  })
}

fn last_good_path(contents: Str) -> Text { "state/last-good/{file_states.digest(contents)}" }

test "only the latest contents are kept, for as long as any file needs them" with scenarios {
  edited = a_xml.replace("One", "First")
  with_tool(() => {
    write_file("state/last-good/notes.txt", "The operator's own")
    write_file("b.xml", a_xml)
    _ = merged()
    write_file("b.xml", edited)
    _ = merged()
    expect read_file(last_good_path(a_xml)) == a_xml and read_file(last_good_path(edited)) == edited

    write_file("b.xml", a_xml)
    _ = merged()
    expect read_file(last_good_path(a_xml)) == a_xml and read_file(last_good_path(edited)) is none

    configure([])
    _ = merged()
    expect read_file(last_good_path(a_xml)) is none
    expect read_file("state/last-good/notes.txt") == "The operator's own"
  })
}

test "old contents that can't be removed don't keep the feed from going out" with scenarios {
  with_tool(() => {
    write_file("{last_good_path("")}/inside", "")
    warning =
      "onefeed: state/last-good: warning: couldn't remove old contents: the folder isn't empty\n"
    expect run_command(save_feed) == CommandResult { stderr: warning }
    expect read_file("all.xml") is not none
  })
}

test "damaged last good contents never stand in, and are mended once the file is read"
    with scenarios {
  with_tool(() => {
    _ = merged()
    before = (read_file("all.xml"), read_file("state/record.json"))
    match each<Str?>(none, "", b_xml) {
      some(other) => write_file(last_good_path(a_xml), other)
      none => remove_file(last_good_path(a_xml))
    }

    write_file("a.xml", error_page)
    result = run_command("{save_feed} --keep-going")
    expect result.exit_code == 1
    expect result.stderr.starts_with(
      "onefeed: the last good contents of a.xml: {last_good_path(a_xml)}: "
    )
    expect (read_file("all.xml"), read_file("state/record.json")) == before

    write_file("a.xml", a_xml)
    _ = merged()
    write_file("a.xml", error_page)
    result_now = run_command(keep_going)
    expect result_now.exit_code == 4 and result_now.stdout == before.0
  })
}

test "whatever fails, the contents that stand in are those of the record that was saved"
    with scenarios {
  set_time_limit(120s)
  with_tool(() => {
    configure([:pay, :search])
    Team.pay.lists([retries])
    Team.search.lists([ranking])
    expect run_command(save_feed) == CommandResult {}
    (old_record, old_feed) = (read_file("state/record.json"), read_file("all.xml"))

    Team.search.lists([synonyms])
    simulate(() => { _ = run_command(save_feed) })

    // A run that finishes the work has to last, whatever it found half done.
    if each(false, true) {
      expect run_command(save_feed) == CommandResult {}
      scenarios.power_loss()
    }

    was_saved = read_file("state/record.json") != old_record
    expect was_saved or read_file("all.xml") == old_feed

    Team.search.goes_down()
    posts = if was_saved { [retries, synonyms] } else { [ranking, retries] }
    expect_feed(posts, down("search.xml", after(1h)), goes_on: true)
    main_host().edit_disk(disk => {
      expect disk.files.count((name, _) => name.contains("last-good/")) == 2
    })
  })
}

test "a run that needs last good contents and one that forgets them act as if one ran after the other"
    with scenarios {
  with_tool(() => {
    _ = merged()
    write_file("a.xml", a_xml.replace("<guid>1", "<guid>9").replace("/1<", "/9<"))
    write_file("b.xml", error_page)
    write_file("c.xml", b_xml)
    write_file("other.json", feeds_json.replace("b.xml", "c.xml"))
    check_concurrent("{save_feed} --keep-going", "other.json --state state --out all.xml")
  })
}
