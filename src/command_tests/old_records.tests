// State folders from earlier releases. Each part of this file has one kind of old record.
import server/scenarios { run_command, write_file }
import ../identifiers
import ../main { with_tool }
import ../old_records/former_identifiers { tracked_address }
import ./helpers {
  Team, after, configure, contents_of, down, expect_feed, keep_going, merged, merged_ids,
  print_feed, printed, save_feed, three_teams,
}
import ./posts {
  Post, company_teaser, corrected, march, original, pick, pick_of, prices, ranking, retries,
  team_post, teaser,
}

// The first release let a repost revise an article. It wrote this for `corrected` and `teaser`, and
// kept only the teaser's words.
const reposts_words_record = """
  \{"articles": [\{
    "id": "tag:pay.example,2026:retries", "other_ids": ["tag:digest.example,2026:7"],
    "addresses": ["pay.example/retries"], "was_published": true,
    "home": \{"blog": "Payments", "is_on_own_site": true, "published": "2026-03-01T09:00:00.000Z"},
    "published": "2026-03-01T09:00:00.000Z", "updated": "2026-03-03T09:00:00.000Z",
    "revision": \{
      "title": \{"text": "Worth reading", "is_html": false},
      "link": "https://pay.example/retries?utm_source=digest",
      "summary": \{"text": "Ann on retries.", "is_html": false},
      "content": \{"text": "", "is_html": false}, "authors": ["Bo"], "categories": []
    },
    "revised_by": "Digest",
    "sightings": \{
      "Payments": \{
        "digest": "f4f7e466cd560eac81e8fbcc6e5fbd2501dc70392bcf032bc8b10992243b7778",
        "date": "2026-03-02T09:00:00.000Z", "passed_over": []
      },
      "Digest": \{
        "digest": "b760c0609510eb91c6c9a5869f9273c55e64a212a29a3dee7c3a494fdf865a98",
        "date": "2026-03-03T09:00:00.000Z", "passed_over": []
      }
    }
  }], "ambiguous_addresses": []}
  """

const as_recorded = Post { ..teaser.in_place_of(original), blog: original.blog }

test "an earlier record's article goes back to its blog's words once they're listed"
    with scenarios {
  with_tool(() => {
    write_file("state/record.json", reposts_words_record)
    configure([:pay, :digest])
    Team.pay.lists([], :atom)
    Team.digest.lists([Post { ..teaser, updated: march(6), summary: "Subscribe!" }], :atom)
    expect run_command(print_feed) == printed([as_recorded])

    // The first copy to be listed may be a cache's old one, and then the correction still counts.
    first = each(corrected, original)
    Team.pay.lists([first], :atom)
    expect run_command(print_feed) == printed([Post { ..first, updated: march(3) }])

    Team.pay.lists([corrected], :atom)
    expect merged().map(item => copy item.summary.text) == [corrected.summary]
  })
}

test "an earlier record's article can pass to the blog whose words it has" with scenarios {
  edited = Post {
    ..teaser,
    updated: march(each(3, 6)),
    summary: each(teaser.summary, "Subscribe!"),
  }

  with_tool(() => {
    write_file("state/record.json", reposts_words_record)
    Team.digest.lists([edited], :atom)
    if each(true, false) {
      configure([:pay, :digest])
      Team.pay.lists([], :atom)
      expect run_command(print_feed) == printed([as_recorded])
    }

    configure([:digest])
    expect run_command(print_feed) == printed([edited.in_place_of(original)])
  })
}

test "a repost in an earlier release's record can correct its link at once" with scenarios {
  with_tool(() => {
    write_file("state/record.json", reposts_words_record)
    configure([:pay, :search, :digest])
    Team.pay.lists([Post { ..retries, published: march(2) }])
    Team.search.lists([ranking])
    Team.digest.lists([Post { ..pick, link: ranking.link }])
    expect_feed([ranking, Post { ..retries, updated: march(3) }])
  })
}

test "a down file with no last good contents keeps its blog in the config" with scenarios {
  with_tool(() => {
    write_file("state/record.json", reposts_words_record)
    configure([:pay, :digest])
    Team.pay.goes_down()
    Team.digest.lists([pick])
    warning = down("pay.xml", after(1h))
    expect run_command(keep_going) == printed([as_recorded], warning, exit_code: 4)
  })
}

// Some releases took a text that came back for an old copy. One wrote this after the link had gone
// to the staging site and back.
const stuck_record = """
  \{"articles": [\{
    "id": "tag:pay.example,2026:retries", "other_ids": [],
    "addresses": ["pay.example/retries", "staging.pay.example/retries"], "was_published": true,
    "home": \{"blog": "Payments", "is_on_own_site": true, "published": "2026-03-01T09:00:00.000Z"},
    "published": "2026-03-01T09:00:00.000Z", "updated": "2026-03-02T09:00:00.000Z",
    "revision": \{
      "title": \{"text": "Retries", "is_html": false},
      "link": "https://staging.pay.example/retries",
      "summary": \{"text": "Keys last for a day.", "is_html": true},
      "content": \{"text": "", "is_html": false}, "authors": [], "categories": []
    },
    "revised_by": "Payments", "unshown": \{},
    "sightings": \{"Payments": \{
      "digest": "38cbf8c077d58b3577afb23e9263eed3b94f123a49622e9069d7c92beb047b31",
      "date": "2026-03-01T09:00:00.000Z", "passed_over": [], "passed_over_earlier": [],
      "replaced": \{
        "61826e10492139a8f3834c98190e2d08dac4b8463afa20ba815ff49899366076":
          "2026-03-01T09:00:00.000Z"
      }
    }}
  }], "ambiguous_addresses": []}
  """

test "a post that an earlier release left stuck is put right by the next run" with scenarios {
  post = Post { ..retries, summary: "Keys last for a day." }
  with_tool(() => {
    write_file("state/record.json", stuck_record)
    configure([:pay])
    Team.pay.lists([post])
    noticed = after(24h)
    expect run_command(print_feed) == printed([Post { ..post, updated: noticed }])
  })
}

// Some releases knew a post by its title alone, if it had nothing else but an `updated`. One wrote
// this for `weekly_update`, and would have given that identifier to any such post with that title.
const record_by_title = """
  \{"articles": [\{
    "id": "urn:uuid:0cf84846-9e82-8ab8-bb76-cfa617531e64", "was_published": true,
    "home": \{"blog": "A", "is_on_own_site": false, "published": "2020-02-01T00:00:00.000Z"},
    "published": "2020-02-01T00:00:00.000Z", "updated": "2020-02-01T00:00:00.000Z",
    "revision": \{"title": \{"text": "Weekly update"}}, "revised_by": "A",
    "sightings": \{"A": \{
      "digest": "133eaa570e72015d42b68429280cd4ba7b60ab790b6590e36bbd3011a367c4ff",
      "date": "2020-02-01T00:00:00.000Z"
    }}
  }]}
  """

const weekly_update = """
  <item>
    <title>Weekly update</title><updated xmlns="http://www.w3.org/2005/Atom">2020-02-01</updated>
  </item>
  """

test "a post that an earlier release knew by its title keeps that identifier to itself"
    with scenarios {
  published_id = "urn:uuid:0cf84846-9e82-8ab8-bb76-cfa617531e64"
  first = weekly_update
  second = first.replace("02-01", "02-08")
  record = each(
    record_by_title,

    // A date that was still in the future wasn't recorded for the blog.
    record_by_title.replace(`"date": "2020-02-01T00:00:00.000Z"`, `"date": null`),

    // The post had already been taken for one from January.
    record_by_title.replace(`false, "published": "2020-02`, `false, "published": "2020-01`),

    // Another blog had carried it under that identifier, with an address of its own.
    record_by_title.replace(`"was_published"`, `"addresses": ["b.example/7"], "was_published"`),
  )

  with_tool(() => {
    Team.b.lists_items("")
    write_file("state/record.json", record)
    Team.a.lists_items(second)
    [second_id] = merged_ids() else panic("there's one post")
    expect second_id != published_id

    Team.a.lists_items(first)
    expect merged_ids() == [published_id]

    Team.a.lists_items(second + first)
    expect merged_ids() == [second_id, published_id]
  })
}

test "a post that an earlier release knew by its title stays joined to another" with scenarios {
  record = record_by_title
    .replace(`"id": `, `"id": "urn:x:1", "other_ids": [`)
    .replace(`, "was_published"`, `], "was_published"`)

  with_tool(() => {
    Team.b.lists_items("")
    write_file("state/record.json", record)
    Team.a.lists_items(weekly_update)
    expect merged_ids() == ["urn:x:1"]
  })
}

// Some releases kept nothing of blogs' sites. This leaves the record as one of those would have.
fn forget_sites() {
  saved = contents_of("state/record.json")
  (start, rest) = saved.cut_text(`"sites": `)
  end = rest?.cut_text(`"files": `).1 else panic("the files come after the sites")
  write_file("state/record.json", "{start}\"files\": {end}")
}

test "links to where a post once was are copies, whatever has become of its blog" with scenarios {
  twice = [pick_of(prices.link, "urn:x:8", 5), pick_of(prices.link, "urn:x:7", 4)]
  with_tool(() => {
    configure([:pay, :digest])
    Team.pay.lists([prices])
    Team.digest.lists([])
    expect_feed([prices])

    if each(true, false) { forget_sites() }
    Team.pay.lists([])
    Team.digest.lists(twice)
    match each("empty", "moved", "gone") {
      "empty" => expect_feed([prices])
      "moved" => {
        Team.pay.lists([], home: "https://new.example/")
        expect_feed([prices])
      }
      else => {
        configure([:digest])
        expect_feed([twice[0].in_place_of(prices)])
      }
    }
  })
}

test "an earlier release's post can be linked twice at an address that it has left" with scenarios {
  with_tool(() => {
    configure([:pay, :digest], hide: [prices.link])
    Team.digest.lists([])
    for link in [prices.link, "/fees", "/costs"] {
      Team.pay.lists([Post { ..prices, link }, retries])
      expect_feed([retries])
    }

    forget_sites()
    fees = "https://pay.example/fees"
    Team.digest.lists([pick_of(fees, "urn:x:8", 5), pick_of(fees, "urn:x:7", 4)])
    expect_feed([retries])
  })
}

test "a post that an earlier release gave to the company goes back once its team lists it"
    with scenarios {
  id = each(company_teaser.id, "https://acme.example/?p=17")
  with_tool(() => {
    // Equally near blogs are ranked by date, as all once were.
    configure([:acme, :inner])
    Team.acme.lists([Post { ..company_teaser, id }])
    Team.inner.lists([team_post], home: "https://acme.example/")
    expect_feed([Post { ..company_teaser, id }])
    forget_sites()

    if each(true, false) { Team.acme.lists([]) }
    link = each(team_post.link, "https://acme.example/pay/fees")
    Team.inner.lists([Post { ..team_post, link }])
    expect_feed([Post { ..team_post.in_place_of(company_teaser), id, link }])
  })
}

test "a team keeps its post from a teaser when its file is empty, or its site has moved"
    with scenarios {
  with_tool(() => {
    configure([:acme, :inner])
    Team.acme.lists([])
    Team.inner.lists([team_post])
    expect_feed([team_post])

    if each(true, false) {
      forget_sites()
      Team.inner.lists([])
    } else {
      configure([:acme, :pay])
      Team.pay.lists([])
    }

    Team.acme.lists([company_teaser])
    expect_feed([team_post])
  })
}

// Some releases took `?utm_source` in a fragment for part of the address, as this one does
// `?not_source`. So this runs the command on links with that, and puts it right in the record.
fn run_keeping_tracking(listings: [(Team, List<Post>)]) {
  for (team, listed) in listings {
    write_file("{team}.xml", team.xml(listed).replace("?utm_", "?not_"))
  }

  expect run_command(save_feed).exit_code == 0
  var saved = contents_of("state/record.json")
  for (team, listed) in listings {
    team.lists(listed)
    for post in listed {
      saved = saved.replace(
        former_id(team, post.link.replace("?utm_", "?not_")),
        former_id(team, post.link),
      )
    }
  }

  write_file("state/record.json", saved.replace("?not_", "?utm_"))
}

// The identifier that such a release gave an entry with this link and no id.
fn former_id(team: Team, link: Str) -> Text {
  identifiers.of_address(team.blog, "{tracked_address(link) else panic("it's a link")}")
}

const tracked = "https://pay.example/#/posts/1?utm_source=rss"

test "an earlier release's post and its tracked copy are joined, however often that was listed"
    with scenarios {
  post = Post { ..retries, link: "https://pay.example/#/posts/1" }
  copies = [pick_of(tracked, "urn:x:8", 5), pick_of(tracked, "urn:x:7", 4)]
  with_tool(() => {
    configure([:pay, :digest])
    run_keeping_tracking([(:pay, [post]), (:digest, copies[each(0, 1)..])])
    forget_sites()
    expect_feed([post])
  })
}

test "an earlier release's post with no id keeps its identifier, though its address is ambiguous"
    with scenarios {
  nameless = Post { ..retries, id: "", link: tracked }
  others: List<Post> = each([], [Post { ..prices, link: tracked }])
  with_tool(() => {
    configure([:pay])
    run_keeping_tracking([(:pay, others + [nameless])])
    edited = Post { ..nameless, summary: "Edited." }
    Team.pay.lists([edited])
    for _ in 0..2 { expect merged_ids() == [former_id(:pay, tracked)] }

    Team.pay.lists(others + [edited])
    expect merged_ids() == others.map(post => copy post.id) + [former_id(:pay, tracked)]
  })
}

test "what an earlier release hid by a tracked link stays hidden, wherever it has moved"
    with scenarios {
  link = each(tracked, "https://pay.example/#top?utm_source=rss", "http://localhost/#a?utm_id=1")
  with_tool(() => {
    configure([:pay], hide: [link])
    run_keeping_tracking([(:pay, [Post { ..prices, link }, retries])])
    Team.pay.lists([prices, retries])
    expect_feed([retries])
  })
}

test "an earlier release's posts aren't joined by a link that turns out to be a front page"
    with scenarios {
  first = Post { ..prices, link: "https://pay.example/#top?utm_content=1" }
  second = Post { ..retries, link: "https://pay.example/#top?utm_content=2" }
  with_tool(() => {
    configure([:pay])
    run_keeping_tracking([(:pay, [first, second])])
    Team.pay.lists([Post { ..second, link: retries.link }])
    expect merged_ids() == [second.id]
  })
}

test "a tracked link that a repost gave later hides as it did, and still joins nothing"
    with scenarios {
  with_tool(() => {
    configure(three_teams)
    searchs = Post { ..ranking, link: "https://search.example/#/ranking" }
    run_keeping_tracking([(:pay, [retries]), (:search, [searchs]), (:digest, [pick])])

    relinked = Post { ..pick, link: "{searchs.link}?utm_source=rss" }
    configure([:search, :digest])
    run_keeping_tracking([(:digest, [relinked])])
    if each(true, false) {
      expect merged_ids() == [searchs.id, retries.id]
    } else {
      configure([:search, :digest], hide: [relinked.link])
      Team.digest.lists([pick])
      expect merged_ids().is_empty()
    }
  })
}

// Such a release wrote this for a post with that link and no id.
const tracked_record = """
  \{"articles": [\{
    "id": "urn:uuid:1ee67617-db2d-8116-954a-5b76b7252614", "other_ids": [],
    "addresses": ["pay.example#/posts/1?utm_source=rss"], "was_published": true,
    "home": \{"blog": "Payments", "is_on_own_site": true, "published": "2026-03-01T09:00:00.000Z"},
    "published": "2026-03-01T09:00:00.000Z", "updated": "2026-03-01T09:00:00.000Z",
    "revision": \{
      "title": \{"text": "Retries", "is_html": false},
      "link": "https://pay.example/#/posts/1?utm_source=rss",
      "summary": \{"text": "Keys last for an hour.", "is_html": true},
      "content": \{"text": "", "is_html": false}, "authors": [], "categories": []
    },
    "revised_by": "Payments", "unshown": \{},
    "sightings": \{"Payments": \{
      "digest": "c2c7f43d984c056f80d134906cb6736cc2ffb31aa96088f96b56ee26a001de80",
      "date": "2026-03-01T09:00:00.000Z", "passed_over": [], "passed_over_earlier": [],
      "replaced": \{}
    }}
  }], "ambiguous_addresses": [], "strays": [], "aliases": \{}}
  """

test "an earlier release's post with a tracked link takes an edit, and a plain link is a copy"
    with scenarios {
  recorded = Post { ..retries, id: "urn:uuid:1ee67617-db2d-8116-954a-5b76b7252614", link: tracked }
  edited = Post { ..recorded, id: "", published: march(2), summary: "Keys last for a day." }
  with_tool(() => {
    write_file("state/record.json", tracked_record)
    configure([:pay, :digest])
    Team.pay.lists([edited])
    Team.digest.lists([pick_of("https://pay.example/#/posts/1", "7", 3)])
    expect_feed([edited.in_place_of(recorded)])
  })
}
