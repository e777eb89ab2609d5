// Which of a blog's texts is shown: edits, undone edits and backdated copies.
import tasks
import server/scenarios { read_file, run_command, write_file }
import ../main { a_xml, with_tool }
import ./helpers { Team, after, backdated, configure, expect_feed, merged, print_feed, printed }
import ./posts { Post, march, original, ranking, refunds, retries, synonyms, teaser }

test "two blogs are merged, and an edit keeps its identifier and its place" with scenarios {
  with_tool(() => {
    before = merged()
    expect before.map(item => copy item.title.text) == ["News", "News", "Two"]

    write_file("a.xml", a_xml.replace("News</title><link>/3", "Big news</title><link>/moved"))
    edited = merged()
    expect edited.map(item => copy item.title.text) == ["News", "Big news", "Two"]
    expect edited.map(item => copy item.id) == before.map(item => copy item.id)
  })
}

test "a later run gives the same bytes, even for entries with no date" with scenarios {
  with_tool(() => {
    write_file("a.xml", a_xml.replace("pubDate", "other"))
    _ = merged()
    saved_record = read_file("state/record.json")

    _ = tasks.sleep(48h)
    expect run_command(print_feed).stdout == read_file("all.xml")
    expect read_file("state/record.json") == saved_record
  })
}

test "a link that's rolled back is put right, as of the run that notices" with scenarios {
  with_tool(() => {
    configure([:pay])
    Team.pay.lists([retries])
    expect run_command(print_feed) == printed([retries])

    for host in ["staging.pay.example", "pay.example", "staging.pay.example", "pay.example"] {
      moved = Post { ..retries, link: "https://{host}/retries" }
      Team.pay.lists([moved])
      shown = Post { ..moved, updated: after(24h) }
      expect run_command(print_feed) == printed([shown])

      _ = after(24h)
      expect run_command(print_feed) == printed([shown])
    }
  })
}

test "a repost's undone edit shows once the article passes, and old copies don't" with scenarios {
  tools = Post {
    ..teaser,
    id: "tag:digest.example,2026:9",
    title: "Tools",
    link: "https://digest.example/tools",
    published: march(6),
    summary: "Use version 2.",
  }

  picks = Post {
    ..teaser,
    id: "tag:digest.example,2026:8",
    title: "Picks",
    link: "https://digest.example/picks",
    published: march(4),
    updated: march(5),
    summary: "Four picks.",
  }

  old_tools = Post { ..tools, summary: "Use version 1." }
  old_picks = Post { ..picks, updated: march(4), summary: "Three picks." }
  carried = Post { ..teaser, link: original.link, summary: "Ann explains how long keys last." }
  with_name = Post { ..carried, summary: "Ann explains how long keys last at Acme." }
  warning = backdated("digest.xml", picks.id)
  with_tool(() => {
    configure([:pay, :digest, :digest_archive])
    Team.pay.lists([original], :atom)
    Team.digest.lists([tools, picks, carried], :atom)
    Team.digest_archive.lists([old_tools], :atom)
    expect run_command(print_feed) == printed([tools, picks, original])

    Team.digest.lists([tools, picks, with_name], :atom)
    Team.digest_archive.lists([], :atom)
    expect run_command(print_feed) == printed([tools, picks, original])

    Team.digest.lists([old_picks, carried], :atom)
    Team.digest_archive.lists([old_tools], :atom)
    expect run_command(print_feed) == printed([tools, picks, original], warning)

    configure([:digest, :digest_archive])
    expect_feed([tools, picks, carried.in_place_of(original)], warning)
  })
}

test "a correction whose date has moved back is ignored, with a warning in each run"
    with scenarios {
  with_tool(() => {
    configure([:pay, :search])
    Team.pay.lists([refunds, retries])
    Team.search.lists([ranking])
    expect_feed([refunds, ranking, retries])

    correction = Post { ..retries, published: march(1) - 6h, summary: "Keys last for a day." }
    Team.pay.lists([refunds, correction])
    expect_feed([refunds, ranking, retries], backdated("pay.xml", retries.id))
  })
}

test "a text that comes back in the run of a join is shown" with scenarios {
  pays = Post { ..retries, title: "Notes", summary: "First." }
  pays_other = Post { ..refunds, title: "Notes", published: march(1), summary: "Second." }
  searchs = Post { ..synonyms, title: "Notes", summary: "First." }
  searchs_other = Post { ..ranking, title: "Notes", published: march(1), summary: "Other." }
  with_tool(() => {
    configure([:pay, :search, :search_archive])
    Team.pay.lists([pays, pays_other])
    Team.search.lists([searchs])
    Team.search_archive.lists([])
    expect run_command(print_feed) == printed([pays, pays_other, searchs])

    now = after(1h)
    (third, second) =
      (Post { ..pays_other, summary: "Third." }, Post { ..searchs, summary: "Second." })
    Team.pay.lists([third])
    Team.search.lists([second, searchs_other])
    expect run_command(print_feed)
      == printed([Post { ..third, updated: now }, Post { ..second, updated: now }, searchs_other])

    // Each has the first post's link, and the other post's address for an id, so it joins the two.
    later = after(1h)
    Team.pay.lists([Post { ..pays, id: pays_other.link }])
    Team.search.lists([Post { ..searchs, id: searchs_other.link }])
    Team.search_archive.lists([second])
    expect_feed([Post { ..pays, updated: later }, Post { ..searchs, updated: later }])
  })
}
