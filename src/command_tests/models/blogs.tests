// Three blogs that write RSS and Atom files, and a model of the feed that should come of them. The
// model knows which post each copy is of, so it needs none of the program's matching.
import json
import ../../samples { day }

pub table Blog | is_atom: Bool {
  ann          | false
  bo           | true
  cy           | false
}

pub type Few = u8 where it < 4
pub type Part = title | link | summary | content | author | category
pub type KnownBy = id_and_link | link | id | nothing

// A post is chosen by its number, modulo how many there are.
pub type Step =
  | publish(Blog, KnownBy, published: Few)
  | revise(post: u8, Part, is_dated: Bool)
  | undo(post: u8, is_dated: Bool)
  | change_id(post: u8)
  | withdraw_or_restore(post: u8)
  | repost_or_drop(post: u8, Blog, published: Few)
  | serve_stale(Blog, runs_ago: Few)
  | set_limits(entries: Few, per_blog: Few)
  | hide_or_show(post: u8)  // by the link that it has now
  | hide_ahead(Blog)        // the link that the next step may give one of its posts

// Every post begins with the same title.
data Copy {
  post: Size,
  blog: Blog,
  id: Text?,
  link: Text?,
  published: Moment,
  updated: Moment? = none,
  title: Text = "News",
  summary: Text = "Short",
  content: Text,
  author: Text? = none,
  category: Text = "news",
}

data Post {
  latest: Copy,
  previous: Copy,  // from before its last edit
  is_listed: Bool = true,

  // What subscribers should be told. The id is the one that they first saw.
  shown: Copy,
  updated: Moment,
  id: Text? = none,
  links: Set<Text> = Set(),  // all that it has had, as the operator would paste them
}

pub type Blogs {
  posts: List<Post> = [],
  reposts: List<Copy> = [],
  served: List<List<Copy>> = [],  // what the files had in each run
  max_entries: Int = 4,
  max_per_blog: Int = 2,
  pub readonly hide: List<Text> = [],
}

pub fn Blogs.new() -> Blogs { Blogs {} }

// Takes the step, and returns the name and the text of each input of the run that follows it.
pub fn Blogs.files_after(edit self, step: Step, now: Moment) -> List<(Text, Text)> {
  @apply(step, now)
  var copies = @reposts + @posts.filter(post => post.is_listed).map(post => copy post.latest)
  if step is :serve_stale(blog, runs_ago)
      and @served.get(@served.size - 2 - runs_ago) is some(then) {
    copies = copies.filter(one => one.blog != blog) + then.filter(one => one.blog == blog)
  }

  for one in copies { @posts[one.post].read(one, now) }
  @served.push(copies)
  feeds = Blog.all.map(blog => """
    \{"blog": "{blog}", "file": "{blog}.xml", "url": "https://{blog}.example/feed"}
    """)

  config = """
    \{"title": "All", "url": "https://all.example/", "feeds": [{feeds.join(", ")}],
    "max_entries": {@max_entries}, "max_per_blog": {@max_per_blog}, "hide": {json.encode(@hide)}}
    """

  Blog.all.map(blog => ("{blog}.xml", file_of(blog, copies))) + [("feeds.json", config)]
}

fn Blogs.apply(edit self, step: Step, now: Moment) {
  fresh = "v{@served.size}"
  match step {
    :publish(blog, known_by, published) => {
      latest = Copy {
        post: @posts.size,
        blog,
        id: if known_by is :id_and_link | :id {
          "{@posts.count(post => post.latest.blog == blog)}"
        } else {
          none
        },
        link: if known_by is :id_and_link | :link { "/{fresh}" } else { none },
        published: day(published),
        content: fresh,
      }

      @posts.push(Post { latest, previous: latest, shown: latest, updated: latest.published })
    }
    :revise(number, part, is_dated) =>
      @posts[number % @posts.size].revise(part, fresh, is_dated, now)
    :undo(number, is_dated) => @posts[number % @posts.size].undo(is_dated, now)
    :change_id(number) => {
      edit post = @posts[number % @posts.size]
      if post.is_listed and post.latest.link is not none { post.latest.id = fresh }
    }
    :withdraw_or_restore(number) => {
      edit post = @posts[number % @posts.size]
      post.is_listed = not post.is_listed
    }
    :repost_or_drop(number, blog, published) => {
      original = @posts[number % @posts.size].latest
      if @reposts.find_where(one => one.post == original.post and one.blog == blog) is some(at) {
        _ = @reposts.remove(at)
      } else if blog != original.blog and original.link is some(path) {
        link = "http://www.{original.blog}.example{path}/?utm_source={blog}"
        @reposts.push(Copy {
          ..original,
          blog,
          id: fresh,
          link,
          published: day(published),
          content: "Read this",
        })
      }
    }
    :serve_stale(_, _) => {}
    :set_limits(entries, per_blog) => {
      @max_entries = 1 + 2 * entries
      @max_per_blog = 1 + per_blog
    }
    :hide_or_show(number) => {
      latest = @posts[number % @posts.size].latest
      link = pasted(latest.blog, latest.link else "/none")
      if @hide.find(link) is some(at) { _ = @hide.remove(at) } else { @hide.push(link) }
    }
    :hide_ahead(blog) => @hide.push(pasted(blog, "/v{@served.size + 1}"))
  }
}

fn pasted(blog: Blog, path: Str) -> Text { "https://www.{blog}.example{path}?utm_medium=mail" }

// It's only edited in ways that leave it something to be known by.
fn Post.revise(edit self, part: Part, text: Str, is_dated: Bool, now: Moment) {
  if not @is_listed or (@latest.id is none and (@latest.link is none or part == :link)) { return }
  @previous = @latest
  match part {
    :title => @latest.title = text
    :link => @latest.link = "/{text}"
    :summary => @latest.summary = text
    :content => @latest.content = text
    :author => @latest.author = text
    :category => @latest.category = text
  }

  if is_dated { @latest.updated = now - 1m }
}

// A second undo makes the edit again.
fn Post.undo(edit self, is_dated: Bool, now: Moment) {
  if not @is_listed { return }
  undone = Copy { ..@previous, id: @latest.id, updated: @latest.updated }
  @previous = replace(edit @latest, undone)
  if is_dated { @latest.updated = now - 1m }
}

// Whatever its own blog serves is shown, even from a stale file, unless it's backdated.
fn Post.read(edit self, served: Copy, now: Moment) {
  if served.blog == @shown.blog and served.link is some(path) {
    @links.add(pasted(served.blog, path))
  }

  date = served.updated else served.published
  had = @shown.updated else @shown.published
  if served.blog != @shown.blog or date < had { return }
  if @differs_from(served) {
    @updated = if date > @updated { date } else { now }
  }

  @shown = served
}

fn Post.differs_from(self, served: Copy) -> Bool {
  (Copy { ..served, id: @shown.id, updated: @shown.updated }) != @shown
}

// Returns the file and the id of each post that isn't shown as its own blog now serves it. The id
// is none if the post has never been in the feed.
pub fn Blogs.expected_warnings(self) -> List<(Text, Text?)> {
  listed = @served.last() else panic("there has been a run")
  Blog.all
    .flat_map(blog => listed.filter(one => one.blog == blog))
    .filter(one => one.blog == @posts[one.post].shown.blog and @posts[one.post].differs_from(one))
    .map(one => ("{one.blog}.xml", copy @posts[one.post].id))
}

// Returns the URLs on the list that no post has had.
pub fn Blogs.expected_typos(self) -> List<Text> {
  Set.of(@hide.filter(link => not @posts.any(post => post.links.has(link)))).keys()
}

fn file_of(blog: Blog, copies: [Copy]) -> Text {
  own = copies.filter(one => one.blog == blog)
  atom = "http://www.w3.org/2005/Atom"
  if blog.is_atom {
    return "<feed xmlns=\"{atom}\">{own.map(one => one.as_atom()).join("")}</feed>"
  }

  """
    <rss xmlns:atom="{atom}" xmlns:content="http://purl.org/rss/1.0/modules/content/"><channel>
    {own.map(one => one.as_rss()).join("")}</channel></rss>
    """
}

fn Copy.as_rss(self) -> Text {
  """
    <item>
      {@id.map(id => "<guid>{id}</guid>") else ""}
      {@link.map(link => "<link>{link}</link>") else ""}
      <title>{@title}</title><category>{@category}</category>
      <pubDate>{1 + (@published - day(0)).seconds() / 86_400} Jan 1970 01:00 +0100</pubDate>
      {@updated.map(date => "<atom:updated>{date}</atom:updated>") else ""}
      {@author.map(name => "<author>{name}</author>") else ""}
      <description>{@summary}</description><content:encoded>{@content}</content:encoded>
    </item>
    """
}

fn Copy.as_atom(self) -> Text {
  """
    <entry>
      {@id.map(id => "<id>{id}</id>") else ""}
      {@link.map(link => "<link href=\"{link}\"/>") else ""}
      <title>{@title}</title><category term="{@category}"/>
      <published>{@published}</published><updated>{@updated else @published}</updated>
      {@author.map(name => "<author><name>{name}</name></author>") else ""}
      <summary type="html">{@summary}</summary><content type="html">{@content}</content>
    </entry>
    """
}

// Returns the entries that the feed should have now. `ids` are those that it does have, in order.
// Only a post that's in the feed for the first time takes its id from there, if no other has it.
pub fn Blogs.expected_entries(edit self, ids: [Text]) -> Text {
  listed = @served.last() else panic("there has been a run")
  var chosen = List<Size>()
  for date in reverse 0..4 {
    for number, post in @posts {
      if @hide.any(link => post.links.has(link)) { continue }
      is_due = post.latest.published == day(date) and listed.any(one => one.post == number)
      share = chosen.count(other => @posts[other].latest.blog == post.latest.blog)
      if is_due and chosen.size < @max_entries and share < @max_per_blog { chosen.push(number) }
    }
  }

  for place, number in chosen {
    if @posts[number].id is none and ids.get(place) is some(id) {
      if @posts.all(post => post.id != id) { @posts[number].id = id }
    }
  }

  chosen.map(number => @posts[number].as_merged()).join("")
}

fn Post.as_merged(self) -> Text {
  blog = @shown.blog
  link = @shown.link.map(path => "\n    <link href=\"https://{blog}.example{path}\"/>") else ""
  """
      <entry>
        <id>{@id else "one of its own"}</id>
        <title>{@shown.title}</title>{link}
        <published>{@shown.published}</published>
        <updated>{@updated}</updated>
        <author><name>{@shown.author else "{blog}"}</name></author>
        <category term="{@shown.category}"/>
        <source><title>{blog}</title></source>
        <summary type="html">{@shown.summary}</summary>
        <content type="html">{@shown.content}</content>
      </entry>

    """
}
