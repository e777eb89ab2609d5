# One Feed From Many

`onefeed` merges saved RSS and Atom files into one Atom feed. Subscribers see each article once, at
its latest revision, and no blog gets more than its share. Go's encoding/xml decodes the files, in a
sandbox, and everything else is written in Stet.

## Running it
Building needs Go 1.23 or later and a C compiler. Keep main.foreign beside the program.

    stet build
    tmp/main example/feeds.json --state tmp/state --out tmp/all.xml

That writes the same as example/expected.xml. Without `--out`, the feed is printed. **Keep the
`--state` folder between runs.** Its record.json is how articles keep their identifiers, and it holds
the latest text of every article ever seen.

The config, such as [example/feeds.json](example/feeds.json), has:

| Field | Meaning |
|-|-|
| `title`, `url` | The merged feed's title, and where it will be served |
| `max_entries` | The most entries in it (50 by default) |
| `max_per_blog` | The most from one blog (10 by default) |
| `feeds` | For each saved file, its `blog`'s name, the `file` (from the working folder), and the `url` that it was saved from, which relative links need |

A blog may have several files. List the freshest first.

It exits with 1 if a feed or the record can't be read, and then changes neither the output nor the
record. It exits with 2 for a mistake in the command or the config, and with 3 if it can't write.

**Articles' HTML isn't sanitized.** The page that shows the feed has to do that.

## How it decides
- **The same article.** Entries are the same if they share an identifier or a cleaned address, now
  or in any earlier run. An id such as `17` only counts within its blog. Cleaning ignores http or
  https, `www.`, a trailing slash, the order of parameters, and tracking such as `utm_source`.
- **The latest revision** is the one with the latest date. If the article's own blog edits it without
  a new date, as RSS does, the edit counts from the run that notices it.
- **The order** is newest first, by the date that the article had when it was first seen.

[NOTES.md](NOTES.md) has the finer rules and the open questions.

## What's proved
- The chosen articles are never more than `max_entries`, or than `max_per_blog` of one blog. They're
  newest first, and the choosing repeats none. One is only left out if the feed, or its blog's share,
  is full of articles that are at least as new. Finding its blog is only tested.
- Taking in copies never changes an article's identifier or its publication date, or moves its
  `updated` back. When recorded articles are joined, the result has one of their identifiers, and a
  published one if there is one. Finding the recorded article for an entry is only tested.
- An article's text isn't replaced by a newly seen blog's copy with an earlier date, or by a copy
  dated before one that the same blog has had. It is replaced by an edit, or a newly seen blog's copy,
  whose date is later and not in the future. Telling whether a copy has been edited is only tested.
- The feed isn't written until saving the record has succeeded.

## What's only tested
Decoding, links, dates and the Atom output are tested on examples and generated text. Matching is
compared with a slow model. Generated histories of runs test that each article appears once, that
published identifiers last, that titles don't affect matching, and that a second run changes nothing.
Crashes, disk failures and simultaneous runs are simulated.

A run on 100,000 posts (240 MB) took about 8 seconds and 0.9 GB of memory.
