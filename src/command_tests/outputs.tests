// Saving the feed: what it can't overwrite, and what a failure leaves behind.
import server/scenarios {
  CommandResult, main_host, read_file, remove_file, run_command, write_file,
}
import ../decoding { Decoding }
import ../main { a_xml, with_tool }
import ./helpers { keep_going, make_link, merged, merged_ids, print_feed, save_feed }

test "the output can't overwrite an input or the record" with scenarios {
  out = each("a.xml", "./feeds.json", "state/record.json")
  command = each(print_feed, keep_going)
  option = each("--out", "--report")
  with_tool(() => {
    before = read_file(out)
    expect run_command("{command} {option} {out}").exit_code == 2
    expect read_file(out) == before
  })
}

test "the output can't take a down file's place, by any name" with scenarios {
  with_tool(() => {
    remove_file("b.xml")
    out = each("b.xml", "./b.xml", "to-b", "elsewhere", "a.xml")
    make_link("to-b", to: "b.xml")
    if out == "elsewhere" { make_link("b.xml", to: "elsewhere") }
    option = each("--out", "--report")
    expect run_command("{keep_going} {option} {out}")
      == CommandResult { exit_code: 2, stderr: "onefeed: {option} is one of the inputs\n" }

    expect read_file("b.xml") is none and read_file("state/record.json") is none
  })
}

test "the output can't take the place of a file that can't be read" with scenarios {
  with_tool(() => {
    main_host().edit_disk(disk => { disk.denied = ["b.xml"] })
    expect run_command("{keep_going} {each("--out", "--report")} b.xml").exit_code == 2
  })
}

test "the report can't take the feed's place, whether or not there is one yet" with scenarios {
  with_tool(() => {
    if each(true, false) { _ = merged() }
    before = read_file("all.xml")
    make_link("to-all", to: "all.xml")
    (out, other) = each(
      ("all.xml", "all.xml"),
      ("all.xml", "./all.xml"),
      ("all.xml", "to-all"),
      ("to-all", "all.xml"),
    )
    expect run_command("{print_feed} --out {out} --report {other}")
      == CommandResult { exit_code: 2, stderr: "onefeed: --report and --out name one file\n" }
    expect read_file("all.xml") == before
  })
}

test "a link can't lead the report over the record, even in the first run" with scenarios {
  with_tool(() => {
    make_link("to-record", to: "state/record.json")
    for _ in 0..2 {
      expect run_command("{save_feed} --report to-record").exit_code == 2
    }

    expect merged().size == 3
  })
}

test "a failure to write outranks a down file" with scenarios {
  with_tool(() => {
    remove_file("b.xml")
    expect run_command("{keep_going} --out missing/all.xml").exit_code == 3
  })
}

// Without the record, the new guids would give new identifiers.
test "whatever fails, an identifier that went out is kept" with scenarios {
  with_tool(() => {
    simulate(() => { _ = run_command(save_feed) })
    went_out =
      read_file("all.xml").map(saved => Decoding.decode(saved).items.map(one => copy one.id))

    write_file("a.xml", a_xml.replace("<guid>", "<guid>new-"))
    ids = merged_ids()
    if went_out is some(earlier) { expect ids == earlier }
  })
}
