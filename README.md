# One Feed From Many

`onefeed` is for a company that shows the posts of many team blogs on one page. You save each blog's
RSS or Atom file, and it merges them into one Atom feed. Subscribers see each article once, in its own
blog's latest words, even if other blogs repost it, and no blog gets more than its share.

## Running it
Building needs Stet, Go 1.23 or later and a C compiler. From the project's folder, run:

    stet build
    tmp/main example/feeds.json --state tmp/state --out tmp/all.xml

That writes the same feed as example/expected.xml, in which Search's repost leaves Payments' original
alone. Without `--out`, the feed is printed. If you move the program, keep main.foreign beside it.

**Keep the `--state` folder between runs, and back it up as a whole.** It holds the *record* of past
decisions, which is how articles keep their identifiers, and a copy of each blog's file. Runs that
share a folder take turns, and each goes by the config as it stands when its turn comes.

The config, such as [example/feeds.json](example/feeds.json), has these fields:

| Field | Meaning |
|-|-|
| `title`, `url` | The merged feed's title, and where it will be served |
| `max_entries` | The most entries in it (50 by default) |
| `max_per_blog` | The most from one blog (10 by default) |
| `hide` | The URLs of articles to leave out (none by default) |
| `feeds` | For each saved file, its `blog`'s name, the `file` (from the working folder), and the `url` that it was saved from, which relative links need |

A blog may have several files. List the freshest first.

The command exits with 1 if a feed or the record can't be read, and then changes neither the output
nor the record. It exits with 2 for a mistake in the command or the config, with 3 if it can't write,
and with 4 if it went on while a file was down.

### Taking a post off the page
Put its link in the config, as in `"hide": ["https://pay.example/prices"]`. Every article that has had
that link is left out, even if it's edited or moves, whichever blogs carry it. It comes back once the
URL is off the list. A URL that no article has had gets a "nothing to hide" warning.

### When a file is down
A file is *down* if it's missing, can't be read or isn't a feed, and that stops the run. With
`--keep-going`, the run gives a warning and goes on as if the file still held its *last good contents*,
or no entries if it has none. It still stops if every file is down.

`--report FILE` saves a JSON array once the feed is written, with an object for each file in the
config's order:

| Field | Meaning |
|-|-|
| `blog`, `file` | As in the config |
| `status` | `"ok"`, `"held"` (down, with last good contents) or `"absent"` (down, with none) |
| `problem`, `down_since` | The warning's reason and time, or null if it's ok |
| `entries` | How many entries it lists, or its last good contents do, even hidden ones |
| `shown` | How many articles in the feed are listed by it and belong to its blog |

## How it decides
Each file lists *entries*. Entries are one *article* if they share an id or an *address*, now or in an
earlier run. An address is a link without the parts that don't change its page, such as `www.` or
`?utm_source=rss`. If one file gives different posts the same address, as a status page's feed does,
that address becomes *ambiguous*, and never joins entries again.

An article belongs to the blog with the best *grounds*: a link on its own site, and then the earliest
date. If one blog's site is inside another's and both carry it, the link counts for the nearer one.
Only that blog can revise the article, and other blogs' entries are *reposts*. A copy that's dated
before one that its blog has had is *backdated*, and is ignored, unless that date was in the future.
The feed is newest first, by the date that each article had when it was first seen.

[NOTES.md](NOTES.md) has the finer rules.

## Limits
Most of these come with no warning.

**Scripts and secrets**
- Articles' HTML isn't sanitized, so a `<script>` goes out as it is. The page has to deal with that.
- A user and password in a file's `url` aren't published, but a link such as `#note` inherits its
  query, so leave any token out. "Nothing to hide" prints its URL whole, with any password.

**A hidden post can still show**
- Subscribers keep what they've already fetched.
- A post with no address can't be hidden, and a site's front page isn't one. If a file names the hidden
  URL as its home page, its entry with that link is shown.
- A post with no id, or whose id is its link, becomes a new article if it moves.
- A repost that links to `/prices#fees` or `/prices?ref=digest` isn't hidden by `/prices`.
- If a post passes to a digest and is hidden by a link that the digest only gave later, it comes back
  when it returns to its own blog. The run then warns that there's nothing to hide.

**One post can show twice**
- An ambiguous address stays so. It becomes one if a digest links a post twice before its own blog has
  listed it, or did so under an earlier release. To hide such a post once it has moved, put each of
  its links in `hide`.
- An entry with no id and no address may get a new identifier.

**Two posts can become one,** and then hiding either hides both
- An entry joins two posts if its id is one's link and its link is the other's, or if it changes its
  link before any run has matched it as a repost.
- A new post at a departed one's address goes out as an edit of it, with the old date.
- Entries with no id and one link are one article. So are posts in two of a blog's files that have one
  id, such as `1`, or one link, such as `/status`.
- Two blogs' posts are one if they have the same id on `[::1]`, `0.0.0.0` or `blog.localhost`, which
  don't count as localhost.

**The wrong words can show**
- A correction isn't shown if it's only in a repost. Nor is a backdated one, which gets a warning.
- A stale file undoes an edit that had no new date, until a fresh one is saved. A copy dated in the
  future outranks its blog's other files.
- While one of a blog's files is down, an edit with no new date in a later file loses to its last good
  contents. The old text stays even once the dead file leaves the config.
- Respelling a file's name in the config, as `./b` for `b`, can bring back an old text from it.
- A feed that names a tag's page or another host as its home page may lose a post to a mirror.
- If a post has a canonical link to another site, the links in its body are resolved there.
- Atom XHTML with several outer `div`s, which isn't valid, loses all but the first.
- An RSS title in CDATA shows `&#8217;` spelt out.

**Files**
- A dead blog's posts stay until its file leaves the config, since last good contents never expire.
- The config can't be in the state folder. `--state .` exits with 2 and "access is denied".
- `--out` and `--report` are refused if they name one file, an input or anything in the state folder.
  But a link to a new name in that folder isn't noticed, and the output is written there. Once
  that file exists, the link is refused.
- An earlier release may refuse a record that this one has saved.
- The record keeps each blog's latest text of every article ever seen. A run on 100,000 posts (240 MB)
  takes 7 to 16 seconds, by the machine, and 1.3 GB of memory.

## What's proved
`stet prove` shows that these hold in any one run, whatever the entries are and whatever record earlier
runs have left. Each also names the related jobs that are only tested.

- **Length and order.** The feed never has more than `max_entries` articles, or more than
  `max_per_blog` from one blog. They're newest first, and some file lists each of them. A listed
  article is only left out if it's hidden, or if its room is taken by articles that are at least as
  new. That the command uses no tighter limits, and no longer `hide`, than the config's is only tested.
- **Each article once.** No identifier leads to two articles, and nor does an address, unless it's
  ambiguous. Finding the ambiguous ones is only tested.
- **No false matches.** Entries are only joined through a chain of shared identifiers and addresses.
  Once a run has matched a repost, no link that it gives later joins anything while it's a repost.
  Telling which blogs have reposted an article is only tested. So is making up an identifier, which
  uses the title if there's no id or address.
- **Identifiers.** An article keeps its identifier and its publication date, and its `updated` never
  moves back. Two that turn out to be one go on as one of them, and a published one if there is one.
- **Hiding.** An article is never in the feed while `hide` has any address that's recorded for it, and
  nothing else hides one. A repost that isn't matched with it is another article, and can show. Hiding
  by a link on localhost or by one that a repost gave later, and printing the warnings, are only tested.
- **Whose article.** An article only leaves a blog in the config for one with better grounds, for one
  with grounds as good when two articles are joined, or once a nearer blog has carried it. Working out
  the grounds and which blog is nearer, and giving a new article to the best, are only tested.
- **Whose words.** The feed shows the latest text that the record has from an article's own blog, if
  it has one. Unless the article is joined or changes hands, reposts change neither its text nor its
  `updated`.
- **Edits.** If all of a blog's copies in a run have one text and one date, that becomes its text, even
  if it wrote the same before, unless they're backdated or were once outranked by another of its files.
  A backdated copy is never an edit. Choosing among copies that disagree, noting every outranked one,
  and telling texts apart by their digests are only tested.
- **Down files.** Nothing stands in for a file without `--keep-going`, and then only contents that were
  read under the same blog, file name and URL. That they're undamaged is checked on every use. Telling
  that a file is down, the exit code and the report's contents are only tested.
- **Crashes.** New last good contents are saved first, then the record, then the feed, and then the
  report. Old contents are only removed once the record is saved, and never if it names them. That all
  the new ones are saved is only tested.
- **Waiting.** A run goes by a config that it read once it had its turn, unless that comes from a pipe
  or a device. Telling those from a file, and keeping other runs out, are only tested.
- **Overwriting.** Saving the record fails if `--out` or `--report` turns out to be the record. That the
  run then stops, and that neither overwrites an input or the other, are only tested.

## What's only tested
The proofs rely on these jobs, which are only tested: decoding XML, reading dates, cleaning links,
giving a post the same identifier in each run, saving and reloading the record, and writing Atom. So
are handing every entry and blog to the merge, handing each of an article's copies to the steps that
revise it, and keeping what those steps make of it.

Nor is it proved that a second run on unchanged files gives the same feed, that last good contents
give the feed that an unchanged file would, or that an earlier release's record is read rightly.

`stet test --scripts` tries all of these. Beside examples, it generates histories in which blogs
publish, edit, repost and go down, and compares the feeds with simple models. It also simulates
crashes, disk failures and simultaneous runs, and runs the built program on 20,000 posts.

## The code
| In src/ | What's there |
|-|-|
| main.stet, command/ | The steps of a run, and all use of files |
| entries.stet, decoding.go | Turning a file into entries. Go's encoding/xml decodes it, in a sandbox |
| record.stet, articles.stet | What's saved between runs |
| merge/ | Merging a run's entries into the record. Start at merging.stet |
| old_records/ | The allowances for earlier releases' records |
| command_tests/, record_tests/ | The tests of the whole command and of the merge, a file for each subject |
