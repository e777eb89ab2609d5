// Files that go down and configs that change, and a model of what should stand in for each file.
import json
import ./blogs { Blog }

pub type Mishap =
  | nothing
  | go_down_or_up(Blog)
  | leave_or_join(Blog)
  | rename_or_undo(Blog)
  | move_or_undo(Blog)

// A file's part of the config.
pub data Line { blog: Text, file: Text, url: Text }

// A file as a run should find it. `contents` are its own, its last good ones or none.
pub data Found { line: Line, contents: Text?, down_since: Moment? }

pub type Outages {
  down: Set<Blog> = Set(),
  left: Set<Blog> = Set(),
  renamed: Set<Blog> = Set(),
  moved: Set<Blog> = Set(),
  saved: List<Found> = [],  // by the last run that saved the record
}

pub fn Outages.new() -> Outages { Outages {} }

pub fn Outages.apply(edit self, mishap: Mishap) {
  match mishap {
    :nothing => {}
    :go_down_or_up(blog) => toggle(edit @down, blog)
    :leave_or_join(blog) => toggle(edit @left, blog)
    :rename_or_undo(blog) => toggle(edit @renamed, blog)
    :move_or_undo(blog) => toggle(edit @moved, blog)
  }
}

fn toggle(edit set: Set<Blog>, blog: Blog) {
  if set.has(blog) { _ = set.swap_remove(blog) } else { set.add(blog) }
}

// `served` has what each file would hold if it weren't down.
pub fn Outages.find(self, served: Map<Text, Text>, now: Moment) -> List<Found> {
  Blog.all.filter(blog => not @left.has(blog)).map(blog => {
    line = Line {
      blog: if @renamed.has(blog) { "new {blog}" } else { "{blog}" },
      file: "{blog}.xml",
      url: "https://{blog}.example/{if @moved.has(blog) { "new/" } else { "" }}feed",
    }

    if not @down.has(blog) {
      return Found { line, contents: served[line.file], down_since: none }
    }

    before = @saved.first_where(found => found.line == line)
    Found { line, contents: before?.contents, down_since: before?.down_since else now }
  })
}

pub fn Outages.save(edit self, found: [Found]) { @saved = found }

pub fn Found.status(self) -> Str {
  if @down_since is none { "ok" } else if @contents is none { "absent" } else { "held" }
}

pub fn config_of(found: [Found], hide: List<Text>) -> Text {
  feeds = found.map(one => """
    \{"blog": "{one.line.blog}", "file": "{one.line.file}", "url": "{one.line.url}"}
    """)

  """
    \{"title": "All", "url": "https://all.example/", "max_entries": 5, "max_per_blog": 2,
    "hide": {json.encode(hide)}, "feeds": [{feeds.join(", ")}]}
    """
}
