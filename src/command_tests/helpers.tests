// How the tests in this folder write the config and the blogs' files, and run the command.
import file_details
import json
import tasks
import server/scenarios { CommandResult, main_host, read_file, run_command, write_file }
import ../decoding { Decoding, Item }
import ./posts { Post, feed_of }

// Each has one file in the config, which is named after it, as pay.xml is.
pub table Team   | blog: Str  | url: Str {
  a              | "A"        | "https://a.example/rss"
  b              | "B"        | "https://b.example/atom"
  pay            | "Payments" | "https://pay.example/feed.xml"
  pay_archive    | "Payments" | "https://pay.example/archive.xml"
  search         | "Search"   | "https://search.example/feed.xml"
  search_archive | "Search"   | "https://search.example/archive.xml"
  digest         | "Digest"   | "https://digest.example/feed.xml"
  digest_archive | "Digest"   | "https://digest.example/archive.xml"
  weekly         | "Weekly"   | "https://weekly.example/feed.xml"
  mirror         | "Mirror"   | "https://mirror.example/feed.xml"
  acme           | "Acme"     | "https://acme.example/feed.xml"
  inner          | "Payments" | "https://acme.example/pay/feed.xml"
}

pub const three_teams: List<Team> = [:pay, :search, :digest]

pub fn configure(
  teams: [Team],
  max_entries: Int = 50,
  max_per_blog: Int = 10,
  hide: [Str]? = none,
) {
  feeds = teams.map(team => """
    \{"blog": "{team.blog}", "file": "{team}.xml", "url": "{team.url}"}
    """)

  hide_field = hide.map(urls => "\"hide\": {json.encode(urls.map(one => copy one))}, ") else ""
  write_file(
    "feeds.json",
    """
      \{"title": "All", "url": "https://all.example/feed.xml", {hide_field}
      "max_entries": {max_entries}, "max_per_blog": {max_per_blog}, "feeds": [{feeds.join(", ")}]}
      """,
  )
}

pub type Format = rss | atom

// What the team's file holds if it lists these posts. By default, its home page is its URL's
// folder.
pub fn Team.xml(self, listed: [Post], format: Format = :rss, home: Str? = none) -> Text {
  page: Text = home else "{@url.cut_last('/').0}/"
  match format {
    :rss => """
      <rss version="2.0"><channel><link>{page}</link>
      {listed.map(post => post.as_rss()).join("")}</channel></rss>
      """
    :atom => """
      <feed xmlns="http://www.w3.org/2005/Atom"><link href="{page}"/>
      {listed.map(post => post.as_atom()).join("")}</feed>
      """
  }
}

pub fn Team.lists(self, listed: [Post], format: Format = :rss, home: Str? = none) {
  write_file("{self}.xml", @xml(listed, format, home))
}

// For RSS items that a Post can't describe. The file names no home page.
pub fn Team.lists_items(self, items: Str) {
  write_file("{self}.xml", "<rss><channel>{items}</channel></rss>")
}

pub const error_page = "<html><body><h1>502 Bad Gateway</h1></body></html>\n"
pub const not_a_feed = "it's XML, but not an RSS or Atom feed"

pub fn Team.goes_down(self) { write_file("{self}.xml", error_page) }

pub fn contents_of(file: Str) -> Text { read_file(file) else panic("{file} is there") }

pub fn replace_in(file: Str, part: Str, changed: Str) {
  expect contents_of(file).contains(part)
  write_file(file, contents_of(file).replace(part, changed))
}

pub fn make_link(name: Path, to: Path) {
  main_host().edit_disk(disk => {
    with Fs, Disk, FileInfo, FileControl = edit disk { file_details.make_symlink(to, name) }
  })
}

// Waits for the next run, and returns its time.
pub fn after(delay: Duration) -> Moment {
  now = Moment.from_seconds(Clock.now().seconds()) + delay
  _ = tasks.sleep(now - Clock.now())
  now
}

pub const print_feed = "feeds.json --state state"
pub const save_feed = "feeds.json --state state --out all.xml"
pub const keep_going = "feeds.json --state state --keep-going"

// How a run ends if it prints these posts and warnings.
pub fn printed(shown: [Post], warnings: Str = "", exit_code: Int = 0) -> CommandResult {
  CommandResult { exit_code, stdout: feed_of(shown), stderr: warnings }
}

// Runs the command twice, and expects these posts and warnings each time. With `goes_on`, it's
// given --keep-going, and has to need it.
pub fn expect_feed(shown: [Post], warnings: Str = "", goes_on: Bool = false) {
  (command, exit_code) = if goes_on { (keep_going, 4) } else { (print_feed, 0) }
  for _ in 0..2 {
    expect run_command(command) == printed(shown, warnings, exit_code)
  }
}

// Runs the command once, expects no warning, and returns the entries that it saves.
pub fn merged() -> List<Item> {
  expect run_command(save_feed) == CommandResult {}
  Decoding.decode(contents_of("all.xml")).items
}

pub fn merged_ids() -> List<Text> { merged().map(item => copy item.id) }

pub fn backdated(file: Str, id: Str) -> Text {
  "onefeed: {file}: warning: ignored a backdated copy of {id}\n"
}

pub fn down(file: Str, since: Moment, reason: Str = not_a_feed) -> Text {
  "onefeed: {file}: warning: down since {since}: {reason}\n"
}

pub fn nothing_at(link: Str) -> Text { "onefeed: feeds.json: warning: nothing to hide at {link}\n" }

// The file's object in the report.
pub fn Team.row(
  self,
  status: Str,
  listed: Int,
  shown: Int,
  since: Moment? = none,
  why: Str = not_a_feed,
) -> Text {
  (problem, time) = if since is some(moment) {
    ("\"{why}\"", "\"{moment}\"")
  } else {
    ("null", "null")
  }

  """
    \{"blog": "{@blog}", "file": "{self}.xml", "status": "{status}", "problem": {problem},
    "down_since": {time}, "entries": {listed}, "shown": {shown}}
    """
}

pub fn expect_report(rows: [Text]) {
  expect read_file("report.json") == json.pretty("[{rows.join(",")}]") + "\n"
}
