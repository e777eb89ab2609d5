# Reviews

## 2027-01-07, after `hide`
**Tried,** on the built program: some 40 spellings of a hidden URL; hidden posts that are edited, move,
are reposted, pass between blogs or go down; odd dates, bodies and encodings; the merged feed as its
own input; links, a full disk, a record cut short and six runs at once; 20,000 posts with one id or
one link, 40,000 hidden URLs and 500 blogs (a second at most). In 11,000 random histories, no entry
went out with a link that was on the list, and no second run gave another feed.

### Bugs
**1. A hidden post that has moved comes back through other blogs, with no warning.** The config has
`"hide": ["https://pay.example/prices"]`, and one RSS file for each blog, whose home page is its own
site. Each item is given as its guid and its link on `https://pay.example`. All runs use one state folder.

| Run | Payments | Digest | Search | The feed |
|-|-|-|-|-|
| 1 | `1` /prices | `7` /prices | | empty |
| 2 | `1` /fees | `7` /prices, `8` /fees | | **Digest's copy, linking to /fees** |
| 3 | `1` /fees | | `5` /fees | **Search's copy, linking to /fees** |

Each feed should be empty. The ticket and README.md say that an article stays hidden if it moves,
whichever blogs carry it, and every item here links to the one post. The program exits with 0 and
prints no warning. In run 3 the digest's items are gone, and an ordinary repost still gets through. If
Payments is then renamed in the config, the post itself comes back. With no `hide`, runs 2 and 3 show
the post twice (rule 1). NOTES.md's rule on entries that "stay apart" describes this matching, but it
conflicts with rule 11 here. Adding /fees to the list does hide the copies.

**2. Some well-formed Latin-1 and UTF-16 feeds are refused.** Take an RSS file with an item titled
`café`. NOTES.md says that both encodings are read, so the item should be in the feed. Python's XML
parser reads each of these forms, and its ElementTree writes the first two. Each stops the run with 1.

| The file | The message |
|-|-|
| Latin-1, declared `encoding='latin-1'` | `only UTF-8, UTF-16, Latin-1 and Windows-1252 can be read` |
| UTF-16, declared `UTF-16LE` (or `UTF-16BE`), with no byte order mark | `XML syntax error on line 1` |
| Latin-1, declared `encoding = "ISO-8859-1"`, with spaces around `=` | `XML syntax error on line 1: invalid UTF-8` |

### For the owner to decide
README.md or NOTES.md names or implies each of these. I saw each, with no warning unless it says so.

A hidden post can show:
- **It moves, and its guid is its link,** as in many blogs' feeds. It's then a new article. README.md
  only warned of a post with no id.
- **It passes to another blog** (the open question in NOTES.md). Payments leaves the config, and its
  post is shown with a digest's later link, `https://news.example/prices`, which is then hidden. When
  Payments returns, so does the post. The run warns "nothing to hide", though that link was on the page.
- **A repost links to `/prices#fees` or `/prices?ref=digest`.** Each is another address.
- **A file names the hidden URL as its home page.** Its entry with that link is shown.

Other posts can be lost or wrong:
- An entry whose id is one post's link, and whose link is another's, joins them. Hiding one hides both.
- A new post at a departed one's address goes out as an edit of it, with the old date.
- Two entries with no id and one link are shown as one.
- A feed that names a tag's page as its home page loses a post to a mirror, whose words are shown.
- A stale file undoes an edit that had no new date, and an old copy dated in the future outranks the
  blog's fresher file. A backdated correction is ignored, with a warning.

Secrets and scripts:
- A link such as `#note` publishes a token in the query of the file's `url`.
- "Nothing to hide" prints any password in the URL.
- A `<script>` in a body goes out as it is.
