// Blogs that link to each other's posts as often as they like, and the posts that should come of
// them. The model knows which post each pick is of, so it needs none of the program's matching.
import json

pub table Blog | home: Str {
  acme         | "https://acme.example/"
  pay          | "https://acme.example/pay/"
  cards        | "https://acme.example/pay/cards/"
  digest       | "https://digest.example/"
}

// A post, a pick or a link is chosen by its number, modulo how many there are.
pub type Writing =
  | publish(Blog)
  | tease(Blog, by: Blog)  // another blog links to a post that its own has yet to list
  | revise(post: u8, moves: Bool)
  | withdraw_or_restore(post: u8)

pub type Reading =
  | pick(post: u8, Blog, link: u8, is_early: Bool)
  | drop_or_restore(pick: u8)
  | hide_or_show(post: u8, link: u8)
  | reorder

// What happens before one run. Only a link that this run or an earlier one finds can be picked.
type Readings = List<Reading> where it.size <= 5
pub data Round { writing: Writing, readings: Readings }

data Item { id: Text, title: Text, link: Text, day: Int = 2 }

data Post {
  id: Text,  // the one that subscribers first saw
  blog: Blog,
  item: Item,
  links: List<Text>,
  is_listed: Bool = true,
  teased_by: Blog? = none,  // until its own blog lists it
}

data Pick { post: Size, blog: Blog, item: Item, is_listed: Bool = true }

pub type Picks {
  posts: List<Post> = [],
  picks: List<Pick> = [],
  order: List<Blog> = [:acme, :pay, :cards, :digest],
  hide: List<Text> = [],
  runs: Int = 0,
}

pub fn Picks.new() -> Picks { Picks {} }

// Plays the round, and returns the name and the text of each input of the run that follows it.
pub fn Picks.files_after(edit self, round: Round) -> List<(Text, Text)> {
  @runs += 1
  @write(if @posts.is_empty() { :publish(:pay) } else { round.writing })
  for reading in round.readings { @read(reading) }

  feeds = @order.map(blog => """
    \{"blog": "{blog}", "file": "{blog}.xml", "url": "{blog.home}feed"}
    """)

  config = """
    \{"title": "All", "url": "https://all.example/", "feeds": [{feeds.join(", ")}],
    "max_per_blog": 50, "hide": {json.encode(@hide)}}
    """

  Blog.all.map(blog => ("{blog}.xml", @file_of(blog))) + [("feeds.json", config)]
}

fn Picks.write(edit self, writing: Writing) {
  fresh = "v{@runs}"
  match writing {
    :publish(blog) => {
      link = "{blog.home}{fresh}"
      item = Item { id: "urn:post:{fresh}", title: fresh, link }
      @posts.push(Post { id: item.id, blog, item, links: [link] })
    }
    :tease(blog, by) => {
      @write(:publish(blog))
      if by == blog { return }
      post = @posts.size - 1
      item = Item { ..@posts[post].item, id: "urn:teaser:{fresh}", title: "Read this", day: 1 }
      @posts[post] = Post { ..@posts[post], id: item.id, is_listed: false, teased_by: by }
      @picks.push(Pick { post, blog: by, item })
    }
    :revise(number, moves) => {
      edit post = @posts[number % @posts.size]
      post.is_listed = true
      post.item.title = fresh
      if post.teased_by.take() is none and moves { post.item.link = "{post.blog.home}{fresh}" }
      post.links.push_unique(post.item.link)
    }
    :withdraw_or_restore(number) => {
      edit post = @posts[number % @posts.size]
      post.is_listed = not post.is_listed
      post.teased_by = none
    }
  }
}

fn Picks.read(edit self, reading: Reading) {
  match reading {
    :pick(number, blog, link, is_early) => {
      post = number % @posts.size
      if blog == @posts[post].blog or @posts[post].teased_by is not none { return }
      item = Item {
        id: "urn:pick:{@picks.size}",
        title: "Read this",
        link: @posts[post].link(link),
        day: if is_early { 1 } else { 3 },
      }

      @picks.push(Pick { post, blog, item })
    }
    :drop_or_restore(number) => if not @picks.is_empty() {
      edit pick = @picks[number % @picks.size]

      // A teaser that no run saw would be no teaser, so it stays for its first.
      if pick.item.id != "urn:teaser:v{@runs}" { pick.is_listed = not pick.is_listed }
    }
    :hide_or_show(number, which) => {
      link = @posts[number % @posts.size].link(which)
      if @hide.find(link) is some(at) { _ = @hide.remove(at) } else { @hide.push(link) }
    }
    :reorder => @order.reverse()
  }
}

fn Post.link(self, number: u8) -> Text { @links[number % @links.size] }

fn Picks.file_of(self, blog: Blog) -> Text {
  own = @posts.filter(post => post.blog == blog and post.is_listed).map(post => copy post.item)
  picked = @picks.filter(pick => pick.blog == blog and pick.is_listed).map(pick => copy pick.item)
  items = (picked + own).map(item => """
    <item>
      <guid>{item.id}</guid><title>{item.title}</title><link>{item.link}</link>
      <pubDate>{item.day} Jan 2020</pubDate>
    </item>
    """)

  "<rss><channel><link>{blog.home}</link>{items.join("")}</channel></rss>"
}

// Each post that anyone lists and that isn't hidden, once, as "id blog: title".
pub fn Picks.expected(self) -> List<Text> {
  var shown = List<Text>()
  for number, post in @posts {
    is_picked = @picks.any(pick => pick.post == number and pick.is_listed)
    if (post.is_listed or is_picked) and not post.links.any(link => @hide.has(link)) {
      words = post.teased_by.map(by => "{by}: Read this") else "{post.blog}: {post.item.title}"
      shown.push("{post.id} {words}")
    }
  }

  shown.sorted()
}
