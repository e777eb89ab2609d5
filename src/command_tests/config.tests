// Mistakes in the config, runs that take turns, and a config that changes while a run waits.
import io
import server/scenarios {
  CommandResult, check_concurrent, main_host, read_file, run_command, write_file,
}
import ../main { b_xml, feeds_json, with_tool }
import ./helpers { Team, after, configure, down, expect_feed, replace_in, save_feed }
import ./posts { feed_of, fresh_ranking, prices, retries }

test "a mistake in the config is explained" with scenarios {
  (right, wrong, message) = each(
    (": 2,", ": 0,", "max_per_blog"),
    ("max_per_blog", "max_per_blogs", "max_per_blogs"),
    ("https://a.example/rss", "a.example", "must be an http or https URL"),
    ("\"B\"", "\" \"", "can't be blank"),
    ("b.xml", "a.xml", "lists a file twice"),
  )

  with_tool(() => {
    replace_in("feeds.json", right, wrong)
    result = run_command(save_feed)
    expect result.exit_code == 2 and result.stderr.contains(message)
  })
}

test "two runs at once act as if one ran after the other" with scenarios {
  with_tool(() => {
    write_file("c.xml", b_xml.replace("news", "other").replace("<id>3", "<id>5"))
    write_file("other.json", feeds_json.replace("b.xml", "c.xml"))
    check_concurrent(save_feed, "other.json --state state --out all.xml")
  })
}

// Starts the command while another run holds the state folder, and lets it go on after `meanwhile`.
fn run_after_waiting(command: Str, meanwhile: fn()) -> CommandResult {
  waiting = main_host().run_function(() => {
    _lock = io.lock("state/")
    started = scenarios.start_command(command)
    expect started.wait_for_exit(1s) is none
    meanwhile()
    started
  })

  exit_code = waiting.wait_for_exit(5s) else panic("the lock is free")
  CommandResult { exit_code, stdout: waiting.stdout(), stderr: waiting.stderr() }
}

test "a run that has waited hides what was hidden meanwhile, and keeps a new file's contents"
    with scenarios {
  with_tool(() => {
    configure([:pay])
    Team.pay.lists([prices, retries])
    Team.search.lists([fresh_ranking])
    expect_feed([prices, retries])

    result = run_after_waiting(save_feed, () => configure([:pay, :search], hide: [prices.link]))
    expect result == CommandResult {}
    expect read_file("all.xml") == feed_of([fresh_ranking, retries])

    Team.search.goes_down()
    expect_feed([fresh_ranking, retries], down("search.xml", after(1h)), goes_on: true)
  })
}

test "however the config changes meanwhile, a run that has waited acts like one that starts then"
    with scenarios {
  (part, changed) = each(
    (`"All"`, `"News"`),
    ("all.example", "news.example"),
    (": 2,", ": 1,"),
    (`"feeds"`, `"hide": ["https://a.example/3", "https://a.example/4"], "feeds"`),
    (`"B"`, `"C"`),
    ("a.example/rss", "c.example/rss"),
    ("b.xml", "missing.xml"),
    ("b.xml", "report.json"),
    (": 2,", ": 0,"),
    ("]", ""),
  )

  options = "--report report.json {each("", "--keep-going")}"
  with_tool(() => {
    for state in ["state", "twin"] {
      expect run_command("feeds.json --state {state} {options}").exit_code == 0
    }

    result = run_after_waiting("feeds.json --state state {options}", () => {
      replace_in("feeds.json", part, changed)
    })

    reported = read_file("report.json")
    twin = run_command("feeds.json --state twin {options}")
    expect result == twin and read_file("report.json") == reported
    expect read_file("state/record.json") == read_file("twin/record.json")
  })
}
