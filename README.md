# One Feed From Many

`onefeed` merges saved RSS and Atom files into one Atom feed. Subscribers see each article once, at
its latest revision, and no blog gets more than its share. Go's encoding/xml decodes the files, in a
sandbox, and everything else is written in Stet.

## Running it
Building needs Go 1.23 or later and a C compiler. Keep main.foreign beside the program.

    stet build
    tmp/main example/feeds.json --state tmp/state --out tmp/all.xml

That writes the same as example/expected.xml, where Search's repost leaves Payments' original alone.
Without `--out`, the feed is printed. **Keep the `--state` folder between runs.** Its record.json is
how articles keep their identifiers, and it holds each blog's latest text of every article ever seen.

The config, such as [example/feeds.json](example/feeds.json), has:

| Field | Meaning |
|-|-|
| `title`, `url` | The merged feed's title, and where it will be served |
| `max_entries` | The most entries in it (50 by default) |
| `max_per_blog` | The most from one blog (10 by default) |
| `feeds` | For each saved file, its `blog`'s name, the `file` (from the working folder), and the `url` that it was saved from, which relative links need |

A blog may have several files. List the freshest first.

It exits with 1 if a feed or the record can't be read, and then changes neither the output nor the
record. It exits with 2 for a mistake in the command or the config, and with 3 if it can't write.

**Articles' HTML isn't sanitized.** The page that shows the feed has to do that.

## How it decides
- **The same article.** Entries are the same if they share an identifier or a cleaned address, now
  or in any earlier run. An id such as `17` only counts within its blog. Cleaning ignores http or
  https, `www.`, a trailing slash, the order of parameters, and tracking such as `utm_source`.
- **Only the blog that an article belongs to can revise it.** Another blog's copy keeps the article
  in the feed, but changes neither its text nor its `updated`. So **a correction that's made only in
  another blog's copy isn't shown.**
- **The latest revision** is that blog's copy with the latest date. If it's edited without a new
  date, as RSS does, the edit counts from the run that notices it. A stale file can't bring back a
  text that has been replaced, so **to undo an edit, give the post a later date or change a word.**
- **An article passes to another blog** if that has better grounds, as when the original turns up
  after a repost, or if its own is taken out of the config. It then shows the new blog's copy, and
  keeps its identifier and its `published`. Its `updated` becomes that copy's date, if that's later.
- **The order** is newest first, by the date that the article had when it was first seen.

[NOTES.md](NOTES.md) has the finer rules and the open questions.

## What's proved
- The chosen articles are never more than `max_entries`, or than `max_per_blog` of one blog. They're
  newest first, and the choosing repeats none. One is only left out if the feed, or its blog's share,
  is full of articles that are at least as new. Finding its blog is only tested.
- Taking in copies never changes an article's identifier or its publication date, or moves its
  `updated` back. When recorded articles are joined, the result has one of their identifiers, and a
  published one if there is one. Finding the recorded article for an entry is only tested.
- An article that takes in a run's copies shows the text that the record has for its own blog, if it
  has one. Unless it's joined with another or passes to another blog, other blogs' copies alone change
  neither its text nor its `updated`. Writing that as Atom is only tested.
- A blog's text in the record is its first copy, and then each edit, but not a copy dated before one
  that it has had. When articles are joined, each blog's later text is kept. Telling whether a copy
  has been edited, and choosing among one blog's copies in a run, are only tested.
- Taking in copies leaves an article with a blog that's in the config, unless another has better
  grounds. Working out the grounds, and the list of blogs, is only tested.
- The feed isn't written until saving the record has succeeded.

## What's only tested
Decoding, links, dates and the Atom output are tested on examples and generated text. Matching is
compared with a slow model. Generated histories of runs test that each article appears once, that
published identifiers last, that titles don't affect matching, and that a second run changes nothing.
They also test whose words are shown as articles join and pass between blogs, and compare `updated`
with a model. A record from an earlier release is tested on examples. Crashes, disk failures and
simultaneous runs are simulated.

A run on 100,000 posts (240 MB) took about 7 seconds and 1 GB of memory.
