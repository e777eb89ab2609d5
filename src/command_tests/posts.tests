// Posts, how a blog's file and the merged feed write them, and those that many tests share.
import time

pub data Post {
  blog: Str,  // the one that the merged feed should show it under
  id: Str,    // if it's empty, an RSS file gives it none
  title: Str,
  link: Str,
  published: Moment,
  updated: Moment? = none,
  author: Str? = none,
  summary: Str,
  is_html: Bool = true,  // which it always is in RSS
}

// 09:00 on that day of March 2026.
pub fn march(day: Int) -> Moment { Moment.from_seconds(1_772_355_600) + 24h * (day - 1) }

expect "{march(1)}" == "2026-03-01T09:00:00.000Z"

// The post as it's shown in an article that was first published as `first`.
pub fn Post.in_place_of(self, first: Post) -> Post {
  Post { ..self, id: first.id, published: first.published, updated: @updated else @published }
}

pub fn Post.as_rss(self) -> Text {
  guid = if @id == "" { "" } else { "<guid isPermaLink=\"false\">{@id}</guid>" }
  updated = @updated.map(date => "<updated xmlns=\"http://www.w3.org/2005/Atom\">{date}</updated>")
  """
    <item>
      {guid}<title>{@title}</title><link>{@link}</link>
      <pubDate>{time.format_http(@published)}</pubDate>{updated else ""}
      <description>{@summary}</description>{@author.map(name => "<author>{name}</author>") else ""}
    </item>
    """
}

// The entry as the merged feed writes it, which does for a blog's file too.
pub fn Post.as_atom(self) -> Text {
  """
      <entry>
        <id>{@id}</id>
        <title>{@title}</title>
        <link href="{@link}"/>
        <published>{@published}</published>
        <updated>{@updated else @published}</updated>
        <author><name>{@author else @blog}</name></author>
        <source><title>{@blog}</title></source>
        <summary{if @is_html { ` type="html"` } else { "" }}>{@summary}</summary>
      </entry>

    """
}

// The whole merged feed, if it has these posts.
pub fn feed_of(posts: [Post]) -> Text {
  updated = posts.map(post => post.updated else post.published).max() else panic("there's a post")
  """
    <?xml version="1.0" encoding="utf-8"?>
    <feed xmlns="http://www.w3.org/2005/Atom">
      <id>https://all.example/feed.xml</id>
      <title>All</title>
      <link rel="self" href="https://all.example/feed.xml"/>
      <updated>{updated}</updated>
    {posts.map(post => post.as_atom()).join("")}</feed>

    """
}

pub const retries = Post {
  blog: "Payments",
  id: "tag:pay.example,2026:retries",
  title: "Retries",
  link: "https://pay.example/retries",
  published: march(1),
  summary: "Keys last for an hour.",
}

pub const prices = Post {
  blog: "Payments",
  id: "tag:pay.example,2026:prices",
  title: "New prices",
  link: "https://pay.example/prices",
  published: march(2),
  summary: "Fees fall in June.",
}

pub const refunds = Post {
  blog: "Payments",
  id: "tag:pay.example,2026:refunds",
  title: "Refunds",
  link: "https://pay.example/refunds",
  published: march(5),
  summary: "Refunds fell.",
}

pub const synonyms = Post {
  blog: "Search",
  id: "tag:search.example,2026:synonyms",
  title: "Synonyms",
  link: "https://search.example/synonyms",
  published: march(1),
  summary: "A sofa is a couch.",
}

pub const ranking = Post {
  blog: "Search",
  id: "tag:search.example,2026:ranking",
  title: "Ranking",
  link: "https://search.example/ranking",
  published: march(2),
  summary: "Fresh pages rank higher.",
}

pub const fresh_ranking = Post { ..ranking, published: march(4) }

// Digest's entries that link to Payments' posts.
pub const pick = Post {
  blog: "Digest",
  id: "tag:digest.example,2026:7",
  title: "Pick of the week",
  link: retries.link,
  published: march(3),
  summary: "Worth reading.",
}

pub const on_prices = Post { ..pick, link: "https://pay.example/prices?utm_source=digest" }

pub fn pick_of(link: Str, id: Str, day: Int) -> Post {
  Post { ..pick, id, link, published: march(day) }
}

// These are for Atom files. Ann signs the post on retries and corrects it, and Bo teases it.
pub const original = Post { ..retries, author: "Ann", is_html: false }
pub const corrected = Post { ..original, updated: march(2), summary: "Keys last for a day." }

pub const teaser = Post {
  ..pick,
  title: "Worth reading",
  link: "https://pay.example/retries?utm_source=digest",
  author: "Bo",
  summary: "Ann on retries.",
  is_html: false,
}

// For a Payments whose site is inside Acme's.
pub const team_post = Post {
  ..prices,
  link: "https://acme.example/pay/prices",
  published: march(4),
}

pub const company_teaser = Post {
  blog: "Acme",
  id: "tag:acme.example,2026:teaser",
  title: "From our teams",
  link: team_post.link,
  published: march(3),
  summary: "Read on.",
}
