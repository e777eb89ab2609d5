# One Feed From Many

`onefeed` merges saved RSS and Atom files into one Atom feed. Subscribers see each article once, at
its latest revision, and no blog gets more than its share. Go's encoding/xml decodes the files, in a
sandbox, and everything else is written in Stet.

## Running it
Building needs Go 1.23 or later and a C compiler. Keep main.foreign beside the program.

    stet build
    tmp/main example/feeds.json --state tmp/state --out tmp/all.xml

That writes the same as example/expected.xml, where Search's repost leaves Payments' original alone.
Without `--out`, the feed is printed. **Keep the `--state` folder between runs.** Its record.json is
how articles keep their identifiers, and it holds each blog's latest text of every article ever seen.
Its last-good/ has a copy of each file, which the record names, so back them up together.
An earlier release may refuse a record that this one has saved.

The config, such as [example/feeds.json](example/feeds.json), has:

| Field | Meaning |
|-|-|
| `title`, `url` | The merged feed's title, and where it will be served |
| `max_entries` | The most entries in it (50 by default) |
| `max_per_blog` | The most from one blog (10 by default) |
| `hide` | The URLs of articles to leave out (none by default) |
| `feeds` | For each saved file, its `blog`'s name, the `file` (from the working folder), and the `url` that it was saved from, which relative links need |

A blog may have several files. List the freshest first. A user and password in a file's `url` aren't
published, but **a link such as `#note` can inherit its query,** so leave any token out.

Runs with one `--state` folder take turns. **A run that has waited goes by the config as it stands when
its turn comes.** If that has a mistake, it stops with 2 and changes nothing.

It exits with 1 if a feed or the record can't be read, and then changes neither the output nor the
record. It exits with 2 for a mistake in the command or the config, with 3 if it can't write, and with
4 if it went on while a file was down.

**Articles' HTML isn't sanitized.** The page that shows the feed has to do that.

## Taking a post off the page
Put its link in the config, as in `"hide": ["https://pay.example/prices"]`. Links are cleaned as usual,
so tracking doesn't matter. Every article that has had that address is left out, even if it's edited or
moves, whichever blogs carry it, and its room goes to another. No page below it is hidden. Once the URL
is off the list, the article comes back in its blog's latest words, at its usual place.

- **A post with no address can't be hidden.** A site's front page or a blog's home page isn't one.
- **Subscribers keep what they've already fetched.**
- A post with no id, or whose id is its link, is known by its address. If it moves, it's a new article
  and needs a new URL.

Anything on the list that isn't an http or https URL exits with 2. A URL that no article has had, in
this run or an earlier one, gets a warning, which doesn't change the exit code:

    onefeed: feeds.json: warning: nothing to hide at https://pay.example/pricse

## When a file is down
A file is down if it's missing, can't be read or isn't a feed. That stops the run, unless it has
`--keep-going`. Then the run goes on as if the file still held its **last good contents**: what it
held in the last run that read it and saved the record, with or without the option. A down file with
none stands as an empty feed. Each down file gets one warning:

    onefeed: search.xml: warning: down since 2026-03-04T09:00:00.000Z: no such file or folder

There's no time limit, so **a dead blog's posts stay until its file leaves the config.** Last good
contents belong to a `blog`, `file` and `url` together, and are forgotten once a run saves the record
with a config that lacks that combination. A state folder from an earlier release has none.

The run still stops with 1 if all the files are down, or if the record or a down file's last good
contents can't be read.

`--report FILE`, with or without `--keep-going`, saves a JSON array once the feed is written. It has
an object for each file, in the config's order:

| Field | Meaning |
|-|-|
| `blog`, `file` | As in the config |
| `status` | `"ok"`, `"held"` (down, with last good contents) or `"absent"` (down, with none) |
| `problem`, `down_since` | The warning's reason and time, or null if it's ok |
| `entries` | How many entries it lists, or its last good contents do, even hidden ones |
| `shown` | How many articles in the feed are listed by it and belong to its blog |

`--out` and `--report` can't name one file, an input or anything in the state folder.

## How it decides
- **The same article.** Entries are the same if they share an identifier or a cleaned address, now
  or in any earlier run. An id such as `17` only counts within its blog. Cleaning ignores http or
  https, `www.`, a trailing slash, the order of a query's parameters, and tracking such as `utm_source`,
  even after a fragment, as in `#/posts/1?utm_source=rss`.
- **One link in several entries.** If one file lists two entries with different ids and one address,
  as a status page's feed does, they stay apart, and that address never joins anything again. But if
  a blog has listed just one post at an address on its own site, in this run or earlier, other blogs'
  entries with that address are copies of it, however many there are.
- **Reposts.** Once a run has matched an entry with another blog's article, it's a repost. It stays
  with that article while it keeps its identifier, and an address that it only gives later joins
  nothing and makes nothing ambiguous. It stops being a repost if the article passes to its blog.
- **One site inside another.** If two blogs carry an article and its link is on both their sites, it
  only counts as on the one whose home page is nearer. So `acme.example/pay/prices` is the post of the
  blog at `acme.example/pay/`, and the one at `acme.example/` has copies, whatever their dates. A post
  that went to the outer blog comes back once its own lists it.
- **Only the blog that an article belongs to can revise it.** Another blog's copy keeps the article
  in the feed, but changes neither its text nor its `updated`. So **a correction that's made only in
  another blog's copy isn't shown.**
- **The latest revision** is that blog's copy with the latest date. If it's edited without a new
  date, as RSS does, the edit counts from the run that notices it. A text that comes back is an edit
  like any other, so **after an edit with no new date, a stale file brings back the earlier text
  until a fresh one is saved.**
- **Old copies.** A copy dated before one that its blog has had is ignored. One that lost to another
  of its blog's files, as an archive's may, isn't an edit when it's the only one left.
  A backdated correction looks just like a stale file, so each run warns of each article whose own
  blog's best copy is backdated and differs from the text shown, unless it has lost to another file:
  `onefeed: pay.xml: warning: ignored a backdated copy of tag:pay.example,2026:retries`.
- **An article passes to another blog** if that has better grounds, as when the original turns up
  after a repost, or if its own is taken out of the config. It then shows the new blog's copy, and
  keeps its identifier and its `published`. Its `updated` becomes that copy's date, if that's later.
- **The order** is newest first, by the date that the article had when it was first seen.

[NOTES.md](NOTES.md) has the finer rules and the open questions.

## Limits
- **An address that's already ambiguous stays so,** and a post there can show more than once. That
  happens if a digest links a post twice before its own blog has listed it, or did so under an earlier
  release. If that post has moved and is hidden, put each of its links in `hide`.
- An entry can still join two posts if it gives both addresses when first seen, or changes its link
  before it's a repost. A new post at a departed one's address is taken for an edit.
- A post whose date has moved back shows no edits until its date catches up, and a copy dated in the
  future outranks its blog's other files.
- A feed that names a tag's page or another host as its home page may lose a post to a mirror.
- Entries with no id and one link are one article, and an entry with no address may get a new
  identifier.

## What's proved
The proofs are about one run, from any record. These jobs, which several rules rely on, are only tested:

- Decoding XML, writing Atom, and saving and reloading the record, which cleans its addresses again.
- Cleaning addresses, and giving a post the same identifier in each run.
- Handing the merge every entry. The command is proved to keep within the config's limits and to hide
  what it lists, but that it uses no tighter limits and no longer list is only tested.
- Handing each of an article's copies to the steps that revise it, and keeping their result. What's
  said below of other blogs' copies, edits and old copies is proved of those steps.

An address is **ambiguous** once one file lists two articles that have had it, unless they're copies
of a post on another blog's site, and then it joins nothing. An address **counts** unless a repost only
gave it later. A blog's **grounds** for an article are a link on its own site, and then the earliest
date.

- **The length, the shares and the order.** The feed never has more than `max_entries` articles, or
  more than `max_per_blog` that belong to one blog. They're newest first, and each is listed in a file.
  A listed one is only left out if it's hidden, or if the feed, or its blog's share, is full of
  articles that are at least as new.
- **Hiding.** An article stays out of the feed if any address that has counted for it is in `hide`,
  whoever lists it now and wherever it has moved. An article is only hidden if the record gives it an
  address in `hide`, so an empty list hides nothing. The addresses picked for a warning are just
  those that hide no recorded article. Printing the warnings, and URLs on localhost, are only tested.
  - **It's proved of articles, and a copy that isn't matched is another article.** That one can show,
    with no warning. It happens if a post moves and its id changes too, as when its id is its link, or
    if a copy links to the post's new address and that's ambiguous.
  - **Hiding by a repost's later link,** once the article has passed to that blog, is only tested.
    Such a link may stop hiding the article if it passes to another blog again.
- **Each article once.** No identifier leads to two articles, in the record or the feed. Nor does an
  address, unless it's ambiguous, and then it stays so. No identifier is forgotten, nor any address
  that counts. Finding the ambiguous ones is only tested, and a post at one can show more than once.
- **Titles.** A run only joins entries and recorded articles through a chain of identifiers and
  addresses that they share. Making an entry's identifier and addresses is only tested, and uses its
  title if it has no id or address.
- **Reposts.** Once an entry is a repost, no address that it gives joins anything. That takes a record
  in which no identifier leads to two articles, as after any run. Any other entry's addresses all
  count, except those that were set aside while it was a repost. Telling which blogs have reposted an
  article, which addresses are set aside, and that a repost's later address isn't kept or made
  ambiguous, are only tested.
- **Identifiers.** An article keeps its identifier and its publication date, and its `updated` never
  moves back. When recorded articles are joined, the result goes on as one of them, and a published
  one if there is one.
- **Its blog.** An article stays with a blog that's in the config, unless another has better grounds,
  or it's joined with an article whose blog has grounds as good. A blog only loses the grounds of its
  own site if another in the config has carried the article, and is nearer to one of its links. Working
  out and ranking the grounds, which blog is nearer, that the farther one does lose them, the list of
  blogs, and that a new article goes to the best of them, are only tested.
- **Whose words.** Each article in the feed shows the text that the record has for its own blog, if
  it has one. Unless it's joined with another or passes to another blog, other blogs' copies alone
  change neither its text nor its `updated`.
- **Edits.** The record keeps a blog's first copy of an article, and then each edit. If all of a blog's
  copies in a run have one text and one date, that becomes its text, even if it wrote the same before,
  unless they're all old copies. When articles are joined, each blog's later text is kept. That
  different texts have different digests, and choosing among copies that disagree, are only tested.
- **Old copies.** A copy is never an edit if it's dated before one that was taken for its blog, unless
  that date was in the future. An outranked copy is only noted as having lost if the winner is a
  different text in another file. It then needs a later date to be an edit. The note is only dropped
  when its file lists the blog's latest text, and joining articles keeps it. That a run notes every
  copy that lost, and which ones it notes as it joins articles, are only tested.
- **Dates.** An entry last changed at the later of its two dates. Reading a date is only tested.
- **Down files.** In the record, a file that was read gets those contents, and one that's down keeps
  its contents and the time when it was first found down. Any other file is forgotten. No file gets
  contents that were read under another blog, file name or URL (compared by its digest). Nothing stands
  in without `--keep-going`, and then only what the record names for that file. That those contents are
  undamaged is checked on every call. Telling that a file is down, the warnings, the exit code and the
  report's contents are only tested.
- **Crashes.** The feed isn't written until saving the record has succeeded, and the report comes after
  the feed. The step that saves new last good contents succeeds before the record is saved. Old contents
  are only removed after that, and never if the record names them. That the step saves all the new ones
  is only tested.
- **Waiting.** The step that reads the files is given a config that was read once the run had its lock,
  unless that comes from a pipe or a device. The feed's title, URL, limits and hidden links are that
  config's. That the lock keeps other runs out, and telling a pipe from a file, are only tested.
- **Overwriting.** The step that saves the record fails if the `--out` or `--report` that it's given is
  the record. That the run then stops, and that neither overwrites an input or the other, are only tested.

## What's only tested
That a second run on unchanged files gives the same feed isn't proved. It's tested on generated
histories of runs, through the command, and on 20,000 posts.

Generated histories also go from RSS and Atom files, through the real command and Go's decoder, to
the printed entries, which have to be a model's. In them blogs publish, edit, undo, withdraw, repost
and serve stale files while posts are hidden and shown again, and the warnings have to be the model's
too. Others test whose words are shown as articles join and pass between blogs, or as a blog's two
files go back and forth among a few texts, and compare `updated` with a model. In others again,
reposts keep changing their links, and each post has to stay in the feed under its own identifier
unless it's the hidden one. That no entry goes out with a hidden link, however articles join and pass,
is tested on generated histories too. So is that a post shows once, however often other blogs link
to it, and in its own blog's words, though that blog's site is inside another's.

That last good contents give the very feed that an unchanged file would isn't proved either. In
generated histories, files go down and come back while the config changes, and each run has to match
a twin that's really given those contents.

Decoding, links, dates and the Atom output are tested on examples and generated text. Matching is
compared with a slow model. Digests and made-up identifiers are compared with fixed values, since
records hold them. A record from an earlier release is tested on examples. Crashes, disk failures,
simultaneous runs and a config that changes while a run waits are simulated.

A run on 100,000 posts (240 MB) took 7 to 16 seconds, by the machine, and 1.3 GB of memory,
whether or not its files were down. Their last good contents take as much disk as the files do.
