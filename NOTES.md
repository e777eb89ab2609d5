# Notes

## Rules that must always hold
1. I see each article once, however many blogs carry it and however often it's edited, and never
   while it's hidden, whichever file lists it and whichever release hid it. If a blog has listed just
   one post at an address on its own site, other blogs' copies never make it show twice, or while
   it's hidden, unless that address was already ambiguous.
2. An article keeps the identifier that it was published with, even if it has no id, after a crash,
   or with a state folder from an earlier release. Two that turn out to be one keep one of theirs.
3. No post vanishes because another has the same title.
4. What I read under a blog's name is what that blog last wrote, even if it wrote the same before,
   and whatever other blogs do with their copies. A text that comes back is an edit like any other.
   A copy dated before one that its blog has had is ignored, and one that lost to another of its
   blog's files isn't an edit when it's the only one left.
5. No blog gets more than its share, and no post is left out while there's room for it, unless I've
   hidden it.
6. Running again on unchanged files gives the same entries in the same order.
7. An article stays with its blog while that blog is in the config, unless another has better
   grounds.
8. Whatever a repost links to later, no other post is hidden or changes its identifier.
9. While last good contents stand in, I get the very feed that I'd have had if the file hadn't
   changed, even after a crash. One blog's posts never stand in for another's.
10. No run writes anything from a config that was replaced while it waited.

## Other rules
README.md has the main rules and the limits, and explains the terms.

**The config**
- A config that comes from a pipe is read once, before the run waits for its turn.
- If the config has a mistake by the time that a waiting run has its turn, the run stops with 2 and
  changes nothing.
- Anything in `hide` that isn't an http or https URL is a mistake in the config.

**Reading**
- RSS 0.9x, 1.0 and 2.0 and Atom 1.0 are read, in UTF-8, UTF-16, Latin-1 or Windows-1252. The XML has
  to be well formed and nested no more than 10,000 deep, but it may use HTML 4's named entities.
  A feed that uses an entity that it declares itself is refused.
- Latin-1 may be declared by any of its registered names, in any case and with any `-` or `_`. UTF-16
  needs a byte order mark or a declaration.
- An unreadable date, or an entry's link that isn't http or https, is left out with a warning.
- A date with no zone, or an unknown one, is in UTC. An entry last changed at the later of its dates.
- Links in a body are resolved against xml:base, or else the entry's link, or else the file's URL.
  A diagram's references to its own parts stay as they are.
- An Atom entry's link is its first to a page, or else its first of any type, such as a PDF.
- An entry keeps its title, link, authors, categories, summary and content. Enclosures are dropped.
  With no author, it's credited to its blog.

**Down files**
- A file's last good contents are what it held in the last run that read it and saved the record,
  with or without `--keep-going`. They belong to its `blog`, `file` and `url` together, and are
  forgotten once a run saves the record with a config that lacks that combination. Those are compared
  as they're written, so a file whose `url` gets a new password or token has none until it's read.
- A down file gets one warning, of why and since when it's down, and none of the links, dates or
  backdated copies in its last good contents.
- If a down file's last good contents are damaged or missing, the run stops with 1, until the file can
  be read or leaves the config. The next run that reads the file mends them.
- If every file is down, the message names the first.
- Old contents that can't be removed from the state folder get a warning, and the run goes on.
- In the report, `shown` counts an article once for each of its blog's files that lists it, however
  often.
- A `--report` that can't even be looked up, such as one below a plain file, stops the run with 3
  before anything is written, as `--out` does.
- A run that creates `--out` or `--report` may log a "Limits: denied" line for a down file that's a
  broken link, or that has the output's name in a missing folder. It changes nothing else.

**Hiding**
- A URL is cleaned as a link is, and hides every article that has ever had that address, even an
  ambiguous one. It hides no page below it. One on localhost hides such articles in every blog.
- A repost's later link hides nothing while it's a repost. Once the article passes to its blog, its
  addresses and the link that's shown hide it from that very run. If that link is one that matching
  never counts, it stops hiding the article when that passes to another blog (rule 8).
- If several blogs have carried an article, and its own doesn't list the link that's shown, that link
  hides it even if it's the blog's home page, unless that's a site's front page.
- A hidden article takes up none of the feed's length or its blog's share. It's still matched, revised
  and warned of if it's backdated, so it comes back in its latest words and at its usual place. It
  doesn't count as published until it has been in the feed.
- "Nothing to hide" comes in each run, in the list's order, and once for each way that a URL is
  written. It doesn't change the exit code.

**Matching**
- Ids that are URLs (but not on localhost), `tag:` URIs, URNs or UUIDs count across blogs. They're
  published as they are, except that one that isn't ASCII goes out percent-encoded. Any other becomes a
  UUID made from it and the blog's name. So after a blog is renamed in the config, only addresses link
  such entries to the record.
- An entry's addresses are its link, a canonical or FeedBurner original link, and an id that's a URL.
  A site's front page and the blog's home page don't count. One on localhost only counts within its
  blog, unless the file was saved from there too.
- An address also ignores http or https, a trailing slash and the order of a query's parameters.
  A fragment is part of it, except for tracking, `#top`, `#comments` and `#more`. After a `?` in
  a fragment, tracking and empty parameters are left out, but the order of the others counts.
- An entry with no id and no address is known by its text and date, so an edit makes it a new one.
  With only a title, it's known by its file, link, authors and categories too. Entries that are alike
  in all of that are told apart by their order in the file, so one that takes another's place between
  two runs looks like the same post. One with nothing but a title is numbered among all that have that
  title and no text or publication date.
- For making an address ambiguous, an entry has each address that its article has, even if it's
  a repost and wherever it links now. Copies of a post on another blog's own site are the exception
  (rule 1), even once that blog has moved or left the config.
- A blog that lists one address under two ids, in different runs or files, has listed just one post
  there.
- Two published articles that turn out to be one keep the identifier of the one recorded first.
- Entries that have been merged are never split again.

**Reposts**
- An entry is a known repost if its identifier leads to another blog's article, and an earlier run has
  matched any entry of its blog's with that. A renamed blog's entries are seen for the first time.
- It stays with that article while it keeps its identifier, and keeps the article in the feed. An
  address that it only gives later joins nothing and makes nothing ambiguous.
- A repost's later link counts as grounds, though it joins nothing. So a repost that moves its link
  to its own site takes the article if it's dated earlier, or if the original's link isn't on its own
  site.
- Once an article has passed to a repost's blog, that entry is no repost, and its addresses count from
  the next run. One that it gave later, as a repost, only counts if the link was on its own site, no
  other article had that address, and no other article's repost gave it first.

**Whose article**
- Of blogs with equal grounds, a new article belongs to the first in the config. It counts against its
  blog's share, even while only another blog carries it, or its own blog's file is empty.
- A blog's own site is what's below the home pages that its feed names, leaving out one whose cleaned
  address is that of the file's `url`. If it names no other, it's the host that the file came from.
  An address at which it has listed a post on its own site stays on that site if it moves.
- A nearer blog takes a link off another's site whatever their dates, but only if it's in the config
  and has carried the article. So a post that went to the outer blog comes back once its own lists it.
  Blogs that each link to a page that no nearer one has on its site are ranked by date.
- The blog that holds an article is judged by the links that it gives now, or else by the one that it
  gave last. If none is on its site, it's judged by the article's addresses that are.
- When two articles turn out to be one, it belongs to whichever of their blogs has better grounds and
  is still in the config. On a tie, it stays with the one whose identifier lasts.
- An article that passes to another blog shows what that blog last wrote, even if its file now has an
  earlier-dated copy. Its `updated` becomes that text's date, if that's later. For a missing or future
  date, the last date that the blog gave it counts, and if there's none, `updated` stays.

**Revisions**
- An edit with no new date, as in RSS, counts from the run that notices it. A new date with no change
  of text isn't a revision.
- Backdating a post hides a new text until its date is put right, or for longer if it has lost to
  another file meanwhile.
- Each run warns of each article whose own blog's best copy is backdated and differs from the text
  shown, even if the feed has no room for it, unless that copy has lost to another file.
- Of a blog's copies in one run, the best has the latest date, and then is listed first. One that lost
  isn't an edit when it's the only one left, however many runs it misses. It is one if it reaches
  another of the blog's files, or comes back after its own file has had the latest text.
- A later date makes a copy that lost an edit too, if its text was once the blog's latest, if it lost
  to a date in the future, or once a run has listed the winner without it.
- A copy only loses to a different text in another file, and never to a second copy in its own.
- When two of a blog's articles are joined, its later text is shown, unless one file lists both and
  they rank the other way there. If the blog lists only the earlier one, that has come back, unless
  it's backdated or has lost.

**The feed**
- A post leaves the feed once no file lists it, and has the same identifier if it comes back.
- A share is a count. The feed stays short when only blogs that have reached it have more to offer.
- A missing or future date is replaced by the time of the run that first sees it.
- Articles with the same date stay in the order in which they were first listed.

**Old records**
- If a record's addresses have tracking after a fragment, they lose it. One that was ambiguous with it
  is ambiguous without, unless it's the link of the one article that has it on its own blog's site. One
  that turns out to be a front page still hides the articles that had it.
- If a record doesn't say which addresses were on whose site, a blog's are those of the articles that
  it has carried, below the home pages that it names when it's next read. If it has moved or left the
  config, they're the links that its articles are shown with.
- If a record has only a repost's words for an article, those stay until its own blog's copy is listed,
  which then takes over as if the article had passed to it.
- If a record took an address from a repost's later link, that stays with the article.
- Some releases didn't note that a copy had lost if its text had already been replaced. If such a copy
  is the only one left at the next run, its text comes back. A text that they noted as lost in the same
  file, or as backdated there, needs a later date or new wording, and isn't warned of.
- A state folder from before `--keep-going` has no last good contents.
