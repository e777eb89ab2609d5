// Runs the real main, and the real Go decoder, on a simulated machine. The tests that do so are in
// command_tests/, a file for each subject.
import server/scenarios

pub const feeds_json = """
  \{"title": "All", "url": "https://all.example/feed.xml", "max_per_blog": 2, "feeds": [
    \{"blog": "A", "file": "a.xml", "url": "https://a.example/rss"},
    \{"blog": "B", "file": "b.xml", "url": "https://b.example/atom"}
  ]}
  """

pub const a_xml = """
  <rss><channel>
    <item><title>One</title><link>/1</link><guid>1</guid><pubDate>1 Jan 2020</pubDate></item>
    <item><title>Two</title><link>/2</link><guid>2</guid><pubDate>2 Jan 2020</pubDate></item>
    <item><title>News</title><link>/3</link><guid>3</guid><pubDate>3 Jan 2020</pubDate></item>
  </channel></rss>
  """

pub const b_xml = """
  <feed xmlns="http://www.w3.org/2005/Atom">
    <entry><id>3</id><title>News</title><link href="news"/><updated>2020-01-04</updated></entry>
    <entry>
      <id>4</id><title>Two, revised</title><link href="http://www.a.example/2/?utm_source=b"/>
      <updated>2020-01-05</updated>
    </entry>
  </feed>
  """

// The machine starts with the three files above, and no state folder.
pub fn with_tool(scene: fn()) {
  files = [("feeds.json", feeds_json.bytes), ("a.xml", a_xml.bytes), ("b.xml", b_xml.bytes)]
  scenarios.run(main, autostart: false, files: files, scene)
}
