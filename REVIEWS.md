# Reviews

## 2027-01-07, after `hide`
**Tried,** on the built program: some 40 spellings of a hidden URL; hidden posts that are edited, move,
are reposted, pass between blogs or go down; odd dates, bodies and encodings; the merged feed as its
own input; links, a full disk, a record cut short and six runs at once; 20,000 posts with one id or
one link, 40,000 hidden URLs and 500 blogs (a second at most). In 11,000 random histories, no entry
went out with a link that was on the list, and no second run gave another feed.

### Bugs
**1. A hidden post that has moved comes back through other blogs, with no warning.** The config has
`"hide": ["https://pay.example/prices"]`, and one RSS file for each blog, whose home page is its own
site. Each item is given as its guid and its link on `https://pay.example`. All runs use one state folder.

| Run | Payments | Digest | Search | The feed |
|-|-|-|-|-|
| 1 | `1` /prices | `7` /prices | | empty |
| 2 | `1` /fees | `7` /prices, `8` /fees | | **Digest's copy, linking to /fees** |
| 3 | `1` /fees | | `5` /fees | **Search's copy, linking to /fees** |

Each feed should be empty. The ticket and README.md say that an article stays hidden if it moves,
whichever blogs carry it, and every item here links to the one post. The program exits with 0 and
prints no warning. In run 3 the digest's items are gone, and an ordinary repost still gets through. If
Payments is then renamed in the config, the post itself comes back. With no `hide`, runs 2 and 3 show
the post twice (rule 1). NOTES.md's rule on entries that "stay apart" describes this matching, but it
conflicts with rule 11 here. Adding /fees to the list does hide the copies.

**2. Some well-formed Latin-1 and UTF-16 feeds are refused.** Take an RSS file with an item titled
`café`. NOTES.md says that both encodings are read, so the item should be in the feed. Python's XML
parser reads each of these forms, and its ElementTree writes the first two. Each stops the run with 1.

| The file | The message |
|-|-|
| Latin-1, declared `encoding='latin-1'` | `only UTF-8, UTF-16, Latin-1 and Windows-1252 can be read` |
| UTF-16, declared `UTF-16LE` (or `UTF-16BE`), with no byte order mark | `XML syntax error on line 1` |
| Latin-1, declared `encoding = "ISO-8859-1"`, with spaces around `=` | `XML syntax error on line 1: invalid UTF-8` |

### For the owner to decide
README.md or NOTES.md names or implies each of these. I saw each, with no warning unless it says so.

A hidden post can show:
- **It moves, and its guid is its link,** as in many blogs' feeds. It's then a new article. README.md
  only warned of a post with no id.
- **It passes to another blog** (the open question in NOTES.md). Payments leaves the config, and its
  post is shown with a digest's later link, `https://news.example/prices`, which is then hidden. When
  Payments returns, so does the post. The run warns "nothing to hide", though that link was on the page.
- **A repost links to `/prices#fees` or `/prices?ref=digest`.** Each is another address.
- **A file names the hidden URL as its home page.** Its entry with that link is shown.

Other posts can be lost or wrong:
- An entry whose id is one post's link, and whose link is another's, joins them. Hiding one hides both.
- A new post at a departed one's address goes out as an edit of it, with the old date.
- Two entries with no id and one link are shown as one.
- A feed that names a tag's page as its home page loses a post to a mirror, whose words are shown.
- A stale file undoes an edit that had no new date, and an old copy dated in the future outranks the
  blog's fresher file. A backdated correction is ignored, with a warning.

Secrets and scripts:
- A link such as `#note` publishes a token in the query of the file's `url`.
- "Nothing to hide" prints any password in the URL.
- A `<script>` in a body goes out as it is.

## 2027-01-07, a second look
**Tried,** on the built program, where the review above didn't look: a config that changes while runs
wait; 136 runs killed partway; pipes, closed streams and odd paths; one blog's site inside another's;
links in bodies; odd ids and XML; a 400 MB file, 5,000 files and 20,000 articles joined at once (20
seconds at most). These random histories showed nothing: 1,000 with the clock passing their dates and
each run repeated a second later, 1,500 that begin on one of six earlier releases, and 1,000 compared
with the release before `hide` and with a twin that hides and unhides. The bugs above weren't retried.

### Bugs
**1. A run that was waiting its turn puts a hidden post back, and loses last good contents.** Payments
lists `https://pay.example/prices`. All runs have the same config file, `--state` and `--out`.

1. Run A is under way. Run B starts, as from a timer, and waits for it.
2. The operator adds that URL to `hide`, adds a file for Search, and starts run C.
3. A ends, and C happens to go next. The feed has Search's post and not /prices.
4. B goes last. **The feed has /prices again, and not Search's post.** B exits with 0 and no warning.
5. Search's file goes down. With `--keep-going` it's **`absent`, and not `held`.**

The post should stay hidden (rule 11), and Search should keep its contents: the config had both changes
before B wrote anything. The post stays up until another run. With 20,000 posts, runs started 0.15
seconds apart and only `hide` changed, it was back in 4 tries of 10. To see all of it every time, hold
an `flock` on the state folder in A's place, start B and stop it with SIGSTOP, release the lock, run C,
and continue B.

**2. Tracking after a fragment makes another address, so a hidden post's repost shows.** Payments lists
`https://pay.example/#/posts/1`, and Digest lists `https://pay.example/#/posts/1?utm_source=rss` under
its own id. The feed should have the post once, and not at all with the first URL in `hide`: README.md
says that tracking doesn't matter, and NOTES.md excepts it in a fragment too. The program shows it
twice, and with `hide` it shows Digest's copy, with no warning. `/log#v2?utm_source=rss` does the same.

**3. Minor: a well-formed feed that declares an entity is refused.** An RSS file starts with
`<!DOCTYPE rss [<!ENTITY co "Acme">]>` and has `<title>&co;</title>`. NOTES.md only asks that it be well
formed, so the title should be `Acme`, as Python reads it. The run stops with 1 and
`invalid character entity &co;`.

**4. Minor: an id that isn't ASCII is rewritten.** NOTES.md says that URL and `tag:` ids are published
as they are. `https://pay.example/café` goes out as `https://pay.example/caf%C3%A9`, which is another id
in Atom. Subscribers already have the rewritten ones (rule 2), so it may be the note that should change.

### For the owner to decide
I saw each of these, with no warning unless it says so. The first four follow from rules that are
written down.

- **A company's main blog can take a team's post, and show its teaser instead.** Acme's home page is
  `https://acme.example/`, and Payments' is `https://acme.example/pay/`, so Payments' posts are on
  both blogs' own sites. Payments' post of 10:00 is in the feed. Acme lists a teaser with its link,
  dated just `2026-01-04`, the same day. The feed now has the teaser under Acme's name, and never
  Payments' edits. Acme also wins a new post if the dates tie and it's first in the config, or if
  Payments gives no date. The same teaser from another host changes nothing.
- **A correction can be lost when a blog's feed moves.** A blog has two files with one post. The first
  goes down, and the second has an edit with no new date, which loses to the last good contents. Once
  the dead file leaves the config, the old text still shows, though no file has it.
- **Respelling a file's name brings back an old text.** A copy that lost in `b` is rightly ignored
  when it's the only one left. Write `./b` in the config, and it's shown as an edit.
- **Two posts become one** if two of a blog's files each have a guid `1`, with different links, or each
  have a post at `/status`, with different `tag:` ids. Two blogs' posts do if both have the id
  `http://[::1]:4000/?p=1`, or one on `0.0.0.0` or `blog.localhost`, which don't count as localhost.
- A post with a canonical link to another site has its body's links resolved there, so
  `/img/chart.png` no longer leads to the blog's picture.
- Atom XHTML with several `div`s, which isn't valid, loses everything outside the first.
- A config in the state folder, as with `--state .`, exits with 2 and "access is denied". README.md
  doesn't say that they have to be apart.
