// These tests run the real main, and the real Go decoder, on a simulated machine.
import json
import tasks
import server/scenarios {
  CommandResult, check_concurrent, main_host, read_file, remove_file, run_command, write_file,
}
import ./blogs { Blogs, Step }
import ./decoding { Decoding }
import ./outages { Found, Mishap, Outages }
import ./picks { Picks, Round }

pub const feeds_json = """
  \{"title": "All", "url": "https://all.example/feed.xml", "max_per_blog": 2, "feeds": [
    \{"blog": "A", "file": "a.xml", "url": "https://a.example/rss"},
    \{"blog": "B", "file": "b.xml", "url": "https://b.example/atom"}
  ]}
  """

pub const a_xml = """
  <rss><channel>
    <item><title>One</title><link>/1</link><guid>1</guid><pubDate>1 Jan 2020</pubDate></item>
    <item><title>Two</title><link>/2</link><guid>2</guid><pubDate>2 Jan 2020</pubDate></item>
    <item><title>News</title><link>/3</link><guid>3</guid><pubDate>3 Jan 2020</pubDate></item>
  </channel></rss>
  """

pub const b_xml = """
  <feed xmlns="http://www.w3.org/2005/Atom">
    <entry><id>3</id><title>News</title><link href="news"/><updated>2020-01-04</updated></entry>
    <entry>
      <id>4</id><title>Two, revised</title><link href="http://www.a.example/2/?utm_source=b"/>
      <updated>2020-01-05</updated>
    </entry>
  </feed>
  """

const merge = "feeds.json --state state --out all.xml"

pub fn with_tool(scene: fn()) {
  files = [("feeds.json", feeds_json.bytes), ("a.xml", a_xml.bytes), ("b.xml", b_xml.bytes)]
  scenarios.run(main, autostart: false, files: files, scene)
}

// Runs the command, and returns the id and the title of each entry that it saves.
fn merged() -> List<(Text, Text)> {
  expect run_command(merge) == CommandResult {}
  saved = read_file("all.xml") else panic("the feed was saved")
  Decoding.decode(saved).items.map(item => (copy item.id, copy item.title.text))
}

// Runs the command an hour after each step, and compares the entries and the warnings that it
// prints with the model's.
fn check_history(steps: [Step]) {
  first: List<Step> = [
    :publish(:cy, :id_and_link, 1),
    :publish(:bo, :id_and_link, 1),
    :publish(:cy, :link, 2),
  ]

  with_tool(() => {
    var model = Blogs.new(), now = Moment.from_seconds(Clock.now().seconds())
    for step in first + steps {
      now = now + 1h
      _ = tasks.sleep(now - Clock.now())
      for (name, text) in model.files_after(step, now) { write_file(name, text) }

      result = run_command("feeds.json --state state")
      ids = Decoding.decode(result.stdout).items.map(item => copy item.id)
      expect result.exit_code == 0
      expect result.stdout.cut_text("</updated>\n").1 == model.expected_entries(ids) + "</feed>\n"

      warnings = model.expected_warnings()
      lines = result.stderr.lines()
      typos = model.expected_typos().map(link => nothing_at(link))
      expect lines.size == warnings.size + typos.size
      expect lines[warnings.size..].map(line => "{line}\n") == typos
      for at, (file, id) in warnings {
        expect "{lines[at]}\n" == backdated(file, id else lines[at].cut_last(' ').1 else "")
      }
    }
  })
}

type Steps = List<Step> where it.size <= 16

test "whatever blogs do with their RSS and Atom files, the feed is a model's" (steps: Steps)
    with scenarios {
  set_time_limit(120s)
  check_history(steps)
}

// A quick test run draws few histories, so this one has every kind of step.
test "a history of edits, reposts, stale files and limits gives the model's feeds" with scenarios {
  check_history([
    :repost_or_drop(0, :ann, 3),
    :publish(:cy, :id, 3),
    :publish(:ann, :nothing, 1),
    :publish(:ann, :nothing, 1),
    :set_limits(3, 3),
    :revise(0, :content, false),
    :serve_stale(:cy, 0),
    :revise(0, :link, false),
    :undo(0, false),
    :undo(0, false),
    :change_id(0),
    :revise(1, :author, true),
    :serve_stale(:bo, 0),
    :undo(1, false),
    :undo(1, true),
    :withdraw_or_restore(0),
    :repost_or_drop(0, :ann, 0),
    :withdraw_or_restore(0),
    :set_limits(0, 3),
    :set_limits(3, 0),
  ])
}

test "a history of hiding and showing posts gives the model's feeds" with scenarios {
  check_history([
    :set_limits(3, 0),
    :repost_or_drop(2, :ann, 3),
    :hide_or_show(2),
    :hide_ahead(:bo),
    :publish(:bo, :link, 3),
    :hide_or_show(1),
    :revise(1, :link, true),
    :serve_stale(:bo, 0),
    :change_id(1),
    :withdraw_or_restore(2),
    :hide_or_show(2),
    :undo(1, true),
    :hide_or_show(1),
    :publish(:ann, :nothing, 1),
    :hide_or_show(4),
  ])
}

// In the tests below, Digest carries Payments' posts. Their dates are days of March 2026.
data Post {
  id: Str,
  title: Str,
  link: Str,
  published: Int,
  updated: Int,
  author: Str,
  summary: Str,
}

const retries = Post {
  id: "tag:pay.example,2026:retries",
  title: "Retries",
  link: "https://pay.example/retries",
  published: 1,
  updated: 1,
  author: "Ann",
  summary: "Keys last for an hour.",
}

const repost = Post { ..retries, id: "tag:digest.example,2026:7", published: 3, updated: 3 }
fn march(day: Int) -> Text { "2026-03-{day.zero_pad(2)}T09:00:00.000Z" }

// The entry as the merged feed writes it, which does for a blog's file too.
fn Post.under(self, blog: Str) -> Text {
  """
      <entry>
        <id>{@id}</id>
        <title>{@title}</title>
        <link href="{@link}"/>
        <published>{march(@published)}</published>
        <updated>{march(@updated)}</updated>
        <author><name>{@author}</name></author>
        <source><title>{blog}</title></source>
        <summary>{@summary}</summary>
      </entry>

    """
}

fn feed_around(posts: [Post], written: [Text]) -> Text {
  """
    <?xml version="1.0" encoding="utf-8"?>
    <feed xmlns="http://www.w3.org/2005/Atom">
      <id>https://all.example/feed.xml</id>
      <title>All</title>
      <link rel="self" href="https://all.example/feed.xml"/>
      <updated>{march(posts.map(post => post.updated).max() else panic("there's a post"))}</updated>
    {written.join("")}</feed>

    """
}

// In the tests below, several teams write RSS. A post's author is the blog that it's credited to.
const pay_retries = Post { ..retries, author: "Payments" }

const pay_refunds = Post {
  id: "tag:pay.example,2026:refunds",
  title: "Refunds",
  link: "https://pay.example/refunds",
  published: 5,
  updated: 5,
  author: "Payments",
  summary: "Refunds fell.",
}

const ranking = Post {
  id: "tag:search.example,2026:ranking",
  title: "Ranking",
  link: "https://search.example/ranking",
  published: 2,
  updated: 2,
  author: "Search",
  summary: "Fresh pages rank higher.",
}

const pick = Post {
  ..repost,
  title: "Pick of the week",
  author: "Digest",
  summary: "Worth reading.",
}

table Team | blog: Str  | path: Str {
  pay      | "Payments" | "pay.example/feed.xml"
  search   | "Search"   | "search.example/feed.xml"
  digest   | "Digest"   | "digest.example/feed.xml"
  weekly   | "Weekly"   | "weekly.example/feed.xml"
  mirror   | "Mirror"   | "mirror.example/feed.xml"
  archive  | "Search"   | "search.example/archive.xml"
  acme     | "Acme"     | "acme.example/feed.xml"
  inner    | "Payments" | "acme.example/pay/feed.xml"
}

fn configure(teams: [Team], max_per_blog: Int = 10, hide: [Str]? = none) {
  feeds = teams.map(team => """
    \{"blog": "{team.blog}", "file": "{team}.xml", "url": "https://{team.path}"}
    """)

  hide_field = hide.map(urls => "\"hide\": {json.encode(urls.map(one => copy one))}, ") else ""
  write_file(
    "feeds.json",
    """
      \{"title": "All", "url": "https://all.example/feed.xml", "max_per_blog": {max_per_blog},
      {hide_field}"feeds": [{feeds.join(", ")}]}
      """,
  )
}

fn Team.rss(self, posts: [Post]) -> Text {
  items = posts.map(post => """
    <item>
      <guid isPermaLink="false">{post.id}</guid><title>{post.title}</title><link>{post.link}</link>
      <pubDate>{post.published} Mar 2026 09:00:00 GMT</pubDate>
      <description>{post.summary}</description>
    </item>
    """)

  """
    <rss version="2.0"><channel><link>https://{@path.cut_last('/').0}/</link>
    {items.join("")}</channel></rss>
    """
}

fn Team.lists(self, posts: [Post]) { write_file("{self}.xml", @rss(posts)) }

fn feed_from_rss(posts: [Post]) -> Text {
  written = posts.map(post => post.under(post.author).replace("<summary", `<summary type="html"`))
  feed_around(posts, written)
}

// Runs the command twice, and expects these posts and warnings each time.
fn expect_feed(posts: [Post], warnings: Str = "") {
  for _ in 0..2 {
    expect run_command("feeds.json --state state")
      == CommandResult { stdout: feed_from_rss(posts), stderr: warnings }
  }
}

fn backdated(file: Str, id: Str) -> Text {
  "onefeed: {file}: warning: ignored a backdated copy of {id}\n"
}

// In the tests below, files go down.
const keep_going = "feeds.json --state state --keep-going"
const error_page = "<html><body><h1>502 Bad Gateway</h1></body></html>\n"
const not_a_feed = "it's XML, but not an RSS or Atom feed"

fn Team.goes_down(self) { write_file("{self}.xml", error_page) }

fn down(file: Str, since: Moment, reason: Str = not_a_feed) -> Text {
  "onefeed: {file}: warning: down since {since}: {reason}\n"
}

// Waits for the next run, and returns its time.
fn an_hour_later() -> Moment {
  now = Moment.from_seconds(Clock.now().seconds()) + 1h
  _ = tasks.sleep(now - Clock.now())
  now
}

// Runs the command twice, and expects it to go on with these posts and warnings each time.
fn expect_going_on(posts: [Post], warnings: Str) {
  for _ in 0..2 {
    expect run_command(keep_going)
      == CommandResult { exit_code: 4, stdout: feed_from_rss(posts), stderr: warnings }
  }
}

const synonyms = Post {
  ..ranking,
  id: "tag:search.example,2026:synonyms",
  title: "Synonyms",
  link: "https://search.example/synonyms",
  published: 1,
  updated: 1,
  summary: "A sofa is a couch.",
}

// One file's object in the report.
fn Team.row(
  self,
  status: Str,
  listed: Int,
  shown: Int,
  since: Moment? = none,
  why: Str = not_a_feed,
) -> Text {
  (problem, time) = if since is some(moment) {
    ("\"{why}\"", "\"{moment}\"")
  } else {
    ("null", "null")
  }

  """
    \{"blog": "{@blog}", "file": "{self}.xml", "status": "{status}", "problem": {problem},
    "down_since": {time}, "entries": {listed}, "shown": {shown}}
    """
}

fn expect_report(rows: [Text]) {
  expect read_file("report.json") == json.pretty("[{rows.join(",")}]") + "\n"
}

test "the page keeps going through an error page, a cut download and a changed URL" with scenarios {
  refunds = Post { ..pay_refunds, published: 4, updated: 4, summary: "Refunds take a day." }
  facets = Post { ..ranking, id: "urn:x:facets", link: "/facets", published: 5 }
  stemming = Post { ..synonyms, id: "urn:x:stemming", link: "https://search.example/stemming" }
  on_ranking = Post { ..pick, link: ranking.link, published: 6 }
  revised = Post { ..ranking, updated: 7, summary: "Fresh pages rank a little higher." }
  with_report = "{keep_going} --report report.json"
  with_tool(() => {
    configure([:pay, :search, :digest], max_per_blog: 2)
    Team.pay.lists([pay_retries])
    Team.search.lists([ranking, synonyms, stemming])
    Team.digest.lists([])
    expect_feed([ranking, pay_retries, synonyms])

    Team.pay.lists([refunds, pay_retries])
    Team.search.goes_down()
    since = an_hour_later()
    expect_going_on([refunds, ranking, pay_retries, synonyms], down("search.xml", since))

    _ = an_hour_later()
    Team.search.lists([facets])
    Team.digest.lists([Post { ..on_ranking, title: "R&D" }])
    stopped = run_command("feeds.json --state state")
    expect stopped.exit_code == 1 and stopped.stdout == ""
    expect stopped.stderr.starts_with("onefeed: digest.xml: ")

    write_file(
      "search.xml",
      Team.search.rss([facets, ranking]).cut_text("<title>Ranking</title><link>https").0,
    )
    Team.digest.lists([on_ranking])
    cut_short = "XML syntax error on line 7: unexpected EOF"
    expect run_command(with_report) == CommandResult {
      exit_code: 4,
      stdout: feed_from_rss([refunds, ranking, pay_retries, synonyms]),
      stderr: down("search.xml", since, cut_short),
    }

    digests = Team.digest.row("ok", 1, 0)
    expect_report([
      Team.pay.row("ok", 2, 2),
      Team.search.row("held", 3, 2, since, cut_short),
      digests,
    ])

    Team.search.lists([Post { ..revised, published: 7 }, stemming])
    expect run_command(keep_going)
      == CommandResult { stdout: feed_from_rss([refunds, revised, pay_retries, stemming]) }

    config = read_file("feeds.json") else panic("it's there")
    write_file("feeds.json", config.replace("pay.example/", "pay.example/blog/"))
    Team.pay.goes_down()
    write_file("search.xml", "")
    (again, empty) = (an_hour_later(), "it isn't one XML document")
    expect run_command(with_report) == CommandResult {
      exit_code: 4,
      stdout: feed_from_rss([revised, stemming]),
      stderr: down("pay.xml", again) + down("search.xml", again, empty),
    }

    rows = [
      Team.pay.row("absent", 0, 0, again),
      Team.search.row("held", 2, 2, again, empty),
      digests,
    ]
    expect_report(rows)

    Team.digest.goes_down()
    expect run_command(with_report)
      == CommandResult { exit_code: 1, stderr: "onefeed: pay.xml: {not_a_feed}\n" }
    expect_report(rows)
  })
}

test "an article is shown once for each of its own blog's files that lists it" with scenarios {
  with_tool(() => {
    configure([:search, :archive, :digest, :weekly])
    Team.search.lists([ranking, ranking, synonyms])
    Team.archive.lists([Post { ..ranking, id: "17" }])
    Team.digest.lists([Post { ..pick, link: ranking.link }])
    Team.weekly.lists([])
    write_file("report.json", "An earlier and longer one. ".repeat(99))
    expect run_command("{merge} --report report.json") == CommandResult {}
    digests = Team.digest.row("ok", 1, 0)
    expect_report([
      Team.search.row("ok", 3, 2),
      Team.archive.row("ok", 1, 1),
      digests,
      Team.weekly.row("ok", 0, 0),
    ])

    // Only the digest now carries it, and contents with no entries are held like any others.
    configure([:weekly, :digest, :search])
    Team.search.lists([])
    Team.weekly.goes_down()
    since = an_hour_later()
    expect run_command("{keep_going} --report report.json").stdout == feed_from_rss([ranking])
    expect_report([Team.weekly.row("held", 0, 0, since), digests, Team.search.row("ok", 0, 0)])
  })
}

test "the report is only saved once the feed is, and failing to save it exits with 3"
    with scenarios {
  with_tool(() => {
    command = each("feeds.json --state state", keep_going)
    if command == keep_going { remove_file("b.xml") }
    expect run_command("{command} --out missing/all.xml --report report.json").exit_code == 3
    expect read_file("report.json") is none

    expect run_command("{command} --out all.xml --report missing/report.json").exit_code == 3
    expect read_file("all.xml") is not none
  })
}

// Runs the command an hour after each step. Its twin has a state folder of its own, and is really
// given the contents that the model says stand in.
fn check_outages(steps: [(Step, Mishap, Bool)]) {
  first: List<(Step, Mishap, Bool)> = [
    (:publish(:cy, :id_and_link, 1), :go_down_or_up(:ann), true),
    (:publish(:bo, :link, 2), :nothing, true),
  ]

  with_tool(() => {
    var writers = Blogs.new(), model = Outages.new()
    for (step, mishap, may_go_on) in first + steps {
      now = an_hour_later()
      served = Map.of_pairs(writers.files_after(step, now))
      model.apply(mishap)
      found = model.find(served, now)
      write_file("feeds.json", outages.config_of(found, writers.hide))
      for one in found {
        write_file(
          one.line.file,
          if one.down_since is none { served[one.line.file] } else { error_page },
        )
      }

      command = if may_go_on { keep_going } else { "feeds.json --state state" }
      result = run_command("{command} --report report.json")
      down_files = found.filter(one => one.down_since is not none).map(one => copy one.line.file)
      if down_files.first() is some(file) and (not may_go_on or down_files.size == found.size) {
        expect result == CommandResult { exit_code: 1, stderr: "onefeed: {file}: {not_a_feed}\n" }
        continue
      }

      model.save(found)
      for one in found {
        write_file(one.line.file, one.contents else "<rss><channel/></rss>")
      }

      twin = run_command("feeds.json --state twin --report twin.json")
      expect twin.exit_code == 0

      warnings = found.filter_map(one => down(one.line.file, try one.down_since))
        + twin.stderr.lines()
          .filter(line => not down_files.any(file => line.starts_with("onefeed: {file}:")))
          .map(line => "{line}\n")

      exit_code: Int = if down_files.is_empty() { 0 } else { 4 }
      expect result == CommandResult { exit_code, stdout: twin.stdout, stderr: warnings.join("") }
      expect_twins_report(found)
    }
  })
}

fn expect_twins_report(found: [Found]) {
  [rows, twins] = ["report.json", "twin.json"].map(name => {
    json.decode<List<reports.Row>>(read_file(name) else panic("it was saved"))
  }) else panic("there are two")

  expect rows.size == found.size
  for at, one in found {
    expect rows[at].status.name == one.status()
    expect rows[at] == reports.Row {
      ..twins[at],
      status: rows[at].status,
      problem: one.down_since.map(_ => copy not_a_feed),
      down_since: one.down_since,
    }
  }
}

type Troubles = List<(Step, Mishap, Bool)> where it.size <= 12

test "whatever goes down, the feed is the one that unchanged files would give" (steps: Troubles)
    with scenarios {
  set_time_limit(120s)
  check_outages(steps)
}

// A quick test run draws few histories, so this one has every kind of mishap.
test "a history of outages and config changes gives its twin's feeds" with scenarios {
  check_outages([
    (:publish(:ann, :nothing, 3), :go_down_or_up(:ann), false),
    (:repost_or_drop(0, :bo, 0), :nothing, true),
    (:revise(0, :content, true), :nothing, true),
    (:serve_stale(:cy, 1), :nothing, false),
    (:publish(:cy, :id, 3), :go_down_or_up(:cy), false),
    (:withdraw_or_restore(1), :nothing, true),
    (:withdraw_or_restore(1), :go_down_or_up(:bo), true),
    (:undo(0, false), :go_down_or_up(:ann), true),
    (:change_id(0), :go_down_or_up(:ann), true),
    (:revise(1, :title, false), :rename_or_undo(:cy), true),
    (:revise(1, :link, false), :rename_or_undo(:cy), true),
    (:publish(:ann, :id, 0), :move_or_undo(:bo), true),
    (:publish(:ann, :id, 1), :go_down_or_up(:cy), true),
    (:publish(:bo, :id, 1), :leave_or_join(:cy), true),
    (:publish(:bo, :id, 2), :go_down_or_up(:cy), true),
    (:publish(:bo, :id, 3), :leave_or_join(:cy), true),
    (:publish(:cy, :link, 3), :go_down_or_up(:bo), true),
  ])
}

fn nothing_at(link: Str) -> Text { "onefeed: feeds.json: warning: nothing to hide at {link}\n" }

// Runs the command after each round, and compares the posts that it prints with the model's.
fn check_picks(rounds: [Round]) {
  with_tool(() => {
    var model = Picks.new()
    for round in rounds {
      for (name, text) in model.files_after(round) { write_file(name, text) }
      result = run_command("feeds.json --state state")
      expect result.exit_code == 0 and result.stderr == ""

      items = Decoding.decode(result.stdout).items
      expect items.map(item => "{item.id} {item.authors.join("")}: {item.title.text}").sorted()
        == model.expected()
    }
  })
}

type Rounds = List<Round> where it.size <= 10

test "however often blogs link to a post, it shows once in its own words, unless it's hidden" (
  rounds: Rounds,
) with scenarios {
  set_time_limit(120s)
  check_picks(rounds)
}
