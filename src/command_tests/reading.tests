// What is read from the blogs' files, and what stops a run or gets a warning.
import server/scenarios { CommandResult, main_host, read_file, run_command, write_file }
import ../main { a_xml, with_tool }
import ./helpers {
  Team, configure, contents_of, merged, merged_ids, print_feed, replace_in, save_feed,
}

test "an entry shows its original link, and is known by its redirect too" with scenarios {
  original = `<origLink xmlns="http://rssnamespace.org/feedburner/ext/1.0">/post</origLink>`
  with_tool(() => {
    Team.b.lists_items("")
    Team.a.lists_items("<item><guid>1</guid><link>/redirect</link>{original}</item>")
    ids = merged_ids()
    expect read_file("all.xml")?.contains(`<link href="https://a.example/post"/>`) == true

    link = each("/post", "/redirect")
    Team.a.lists_items("<item><guid>2</guid><link>{link}</link></item>")
    expect merged_ids() == ids
  })
}

test "the password that a feed was saved with isn't published" with scenarios {
  with_tool(() => {
    replace_in("feeds.json", "//a.example", "//bot:secret@a.example")
    _ = merged()
    expect read_file("all.xml")?.contains(`<link href="https://a.example/3"/>`) == true
    expect read_file(each("all.xml", "state/record.json"))?.contains("secret") == false
  })
}

test "all of an entry's authors and categories reach the feed" with scenarios {
  parts = "<author>Bo</author><author>Ann</author><category>b</category><category>a</category>"
  with_tool(() => {
    Team.b.lists_items("")
    Team.a.lists_items("<item>{parts}</item>")
    item = merged()[0]
    expect item.authors == ["Bo", "Ann"] and item.categories == ["b", "a"]
  })
}

test "a bad date is a warning" with scenarios {
  with_tool(() => {
    write_file("a.xml", a_xml.replace("1 Jan 2020", "soon"))
    expect run_command(save_feed)
      == CommandResult { stderr: "onefeed: a.xml: warning: left out an unreadable date: soon\n" }
  })
}

test "a damaged feed or record is named, and nothing is overwritten" with scenarios {
  with_tool(() => {
    _ = merged()
    damaged = each("a.xml", "b.xml", "state/record.json")
    write_file(damaged, contents_of(damaged).first_bytes(90))
    before = (read_file("all.xml"), read_file("state/record.json"))

    result = run_command(save_feed)
    expect result.exit_code == 1 and result.stderr.starts_with("onefeed: {damaged}: ")
    expect (read_file("all.xml"), read_file("state/record.json")) == before
  })
}

test "a record that can't be read isn't taken for a first run" with scenarios {
  with_tool(() => {
    _ = merged()
    main_host().edit_disk(disk => { disk.denied = ["state/record.json"] })
    expect run_command(print_feed)
      == CommandResult { exit_code: 1, stderr: "onefeed: state/record.json: access is denied\n" }
  })
}

test "files that can't be read or written" with scenarios {
  with_tool(() => {
    expect run_command("missing.json --state state").exit_code == 2
    expect run_command("{print_feed} --out missing/all.xml").exit_code == 3

    replace_in("feeds.json", "b.xml", "c.xml")
    expect run_command(save_feed)
      == CommandResult { exit_code: 1, stderr: "onefeed: c.xml: no such file or folder\n" }
  })
}

test "a feed that can't be read exits with 1, whether or not there's an output yet" with scenarios {
  with_tool(() => {
    if each(true, false) { _ = merged() }
    main_host().edit_disk(disk => { disk.denied = ["b.xml"] })
    expect run_command(each(save_feed, print_feed))
      == CommandResult { exit_code: 1, stderr: "onefeed: b.xml: access is denied\n" }
  })
}

test "RSS 1.0 and Atom with xml:base give whole entries, with their links resolved" with scenarios {
  rss = """
    <rdf:RDF xmlns:rdf="http://www.w3.org/1999/02/22-rdf-syntax-ns#"
        xmlns="http://purl.org/rss/1.0/" xmlns:dc="http://purl.org/dc/elements/1.1/">
      <channel><title>pay</title><link>https://pay.example/</link></channel>
      <item rdf:about="tag:pay.example,2026:retries">
        <title>Retries</title><link>2026/retries</link><dc:date>2026-03-02T10:00:00+01:00</dc:date>
        <dc:creator>Ann</dc:creator><dc:creator>Bo</dc:creator>
        <description>&lt;a href="../keys"&gt;Keys&lt;/a&gt;</description>
      </item>
      <item rdf:about="tag:pay.example,2026:dump">
        <title>Data</title><link>ftp://pay.example/dump</link>
        <dc:date>2026-03-01T09:00:00Z</dc:date><description>Fetch it.</description>
      </item>
    </rdf:RDF>
    """

  atom = """
    <feed xmlns="http://www.w3.org/2005/Atom" xml:base="/blog/">
      <title>search</title><link href="https://search.example/"/><author><name>Cy</name></author>
      <entry>
        <id>tag:search.example,2026:ranking</id><title>Ranking</title><link href="ranking"/>
        <updated>2026-03-03T09:00:00Z</updated><category term="search"/>
        <content type="xhtml" xml:base="media/"><div
          xmlns="http://www.w3.org/1999/xhtml"><img src="chart.png"/></div></content>
      </entry>
    </feed>
    """

  (chart, keys) = ("https://search.example/blog/media/chart.png", "https://pay.example/keys")
  feed = """
    <?xml version="1.0" encoding="utf-8"?>
    <feed xmlns="http://www.w3.org/2005/Atom">
      <id>https://all.example/feed.xml</id>
      <title>All</title>
      <link rel="self" href="https://all.example/feed.xml"/>
      <updated>2026-03-03T09:00:00.000Z</updated>
      <entry>
        <id>tag:search.example,2026:ranking</id>
        <title>Ranking</title>
        <link href="https://search.example/blog/ranking"/>
        <published>2026-03-03T09:00:00.000Z</published>
        <updated>2026-03-03T09:00:00.000Z</updated>
        <author><name>Cy</name></author>
        <category term="search"/>
        <source><title>Search</title></source>
        <content type="html">&lt;img src=&quot;{chart}&quot;&gt;</content>
      </entry>
      <entry>
        <id>tag:pay.example,2026:retries</id>
        <title>Retries</title>
        <link href="https://pay.example/2026/retries"/>
        <published>2026-03-02T09:00:00.000Z</published>
        <updated>2026-03-02T09:00:00.000Z</updated>
        <author><name>Ann</name></author>
        <author><name>Bo</name></author>
        <source><title>Payments</title></source>
        <summary type="html">&lt;a href=&quot;{keys}&quot;&gt;Keys&lt;/a&gt;</summary>
      </entry>
      <entry>
        <id>tag:pay.example,2026:dump</id>
        <title>Data</title>
        <published>2026-03-01T09:00:00.000Z</published>
        <updated>2026-03-01T09:00:00.000Z</updated>
        <author><name>Payments</name></author>
        <source><title>Payments</title></source>
        <summary type="html">Fetch it.</summary>
        <content type="html">Fetch it.</content>
      </entry>
    </feed>

    """

  with_tool(() => {
    configure([:pay, :search])
    write_file("pay.xml", rss)
    write_file("search.xml", atom)
    warning = "pay.xml: warning: left out a link that isn't a web address: ftp://pay.example/dump"
    expect run_command(print_feed) == CommandResult { stdout: feed, stderr: "onefeed: {warning}\n" }
  })
}
