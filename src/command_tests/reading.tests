// What is read from the blogs' files, and what stops a run or gets a warning.
import server/scenarios { CommandResult, main_host, read_file, run_command, write_file }
import ../main { a_xml, with_tool }
import ./helpers { Team, contents_of, merged, merged_ids, print_feed, replace_in, save_feed }

test "an entry shows its original link, and is known by its redirect too" with scenarios {
  original = `<origLink xmlns="http://rssnamespace.org/feedburner/ext/1.0">/post</origLink>`
  with_tool(() => {
    Team.b.lists_items("")
    Team.a.lists_items("<item><guid>1</guid><link>/redirect</link>{original}</item>")
    ids = merged_ids()
    expect read_file("all.xml")?.contains(`<link href="https://a.example/post"/>`) == true

    link = each("/post", "/redirect")
    Team.a.lists_items("<item><guid>2</guid><link>{link}</link></item>")
    expect merged_ids() == ids
  })
}

test "the password that a feed was saved with isn't published" with scenarios {
  with_tool(() => {
    replace_in("feeds.json", "//a.example", "//bot:secret@a.example")
    _ = merged()
    expect read_file("all.xml")?.contains(`<link href="https://a.example/3"/>`) == true
    expect read_file(each("all.xml", "state/record.json"))?.contains("secret") == false
  })
}

test "all of an entry's authors and categories reach the feed" with scenarios {
  parts = "<author>Bo</author><author>Ann</author><category>b</category><category>a</category>"
  with_tool(() => {
    Team.b.lists_items("")
    Team.a.lists_items("<item>{parts}</item>")
    item = merged()[0]
    expect item.authors == ["Bo", "Ann"] and item.categories == ["b", "a"]
  })
}

test "a bad date is a warning" with scenarios {
  with_tool(() => {
    write_file("a.xml", a_xml.replace("1 Jan 2020", "soon"))
    expect run_command(save_feed)
      == CommandResult { stderr: "onefeed: a.xml: warning: left out an unreadable date: soon\n" }
  })
}

test "a damaged feed or record is named, and nothing is overwritten" with scenarios {
  with_tool(() => {
    _ = merged()
    damaged = each("a.xml", "b.xml", "state/record.json")
    write_file(damaged, contents_of(damaged).first_bytes(90))
    before = (read_file("all.xml"), read_file("state/record.json"))

    result = run_command(save_feed)
    expect result.exit_code == 1 and result.stderr.starts_with("onefeed: {damaged}: ")
    expect (read_file("all.xml"), read_file("state/record.json")) == before
  })
}

test "a record that can't be read isn't taken for a first run" with scenarios {
  with_tool(() => {
    _ = merged()
    main_host().edit_disk(disk => { disk.denied = ["state/record.json"] })
    expect run_command(print_feed)
      == CommandResult { exit_code: 1, stderr: "onefeed: state/record.json: access is denied\n" }
  })
}

test "files that can't be read or written" with scenarios {
  with_tool(() => {
    expect run_command("missing.json --state state").exit_code == 2
    expect run_command("{print_feed} --out missing/all.xml").exit_code == 3

    replace_in("feeds.json", "b.xml", "c.xml")
    expect run_command(save_feed)
      == CommandResult { exit_code: 1, stderr: "onefeed: c.xml: no such file or folder\n" }
  })
}

test "a feed that can't be read exits with 1, whether or not there's an output yet" with scenarios {
  with_tool(() => {
    if each(true, false) { _ = merged() }
    main_host().edit_disk(disk => { disk.denied = ["b.xml"] })
    expect run_command(each(save_feed, print_feed))
      == CommandResult { exit_code: 1, stderr: "onefeed: b.xml: access is denied\n" }
  })
}
