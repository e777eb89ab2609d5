#!/usr/bin/env python3
"""Runs the built program, $PROGRAM, on many blogs, and reads its output with another XML parser.

Every blog also carries an old copy of each tenth post of the next one, and dates half of them later
than the original. An argument sets the number of posts on each blog.
"""
import json
import os
import subprocess
import sys
import time
from collections import Counter
from xml.etree import ElementTree

BLOGS = 100
POSTS = int(sys.argv[1]) if len(sys.argv) > 1 else 200
SHARE = POSTS // 2
ATOM = "{http://www.w3.org/2005/Atom}"
BODY = '<p>Some words, and <a href="../other">a link</a>. ' + "More words. " * 160 + "</p>"


def item(guid, link, post, title):
    date = time.strftime("%a, %d %b %Y %H:%M:%S GMT", time.gmtime(1_600_000_000 + 3600 * post))
    return (
        f"<item><guid>{guid}</guid><link>{link}</link><title>{title}</title>"
        f"<pubDate>{date}</pubDate><description><![CDATA[{BODY}]]></description></item>"
    )


def save_blogs(title, shift=0):
    for blog in range(BLOGS):
        other = f"http://www.b{(blog + 1) % BLOGS}.example"
        own = [item(post, f"/{post}/", post, title) for post in range(POSTS)]
        copies = [
            item(f"copy{post}", f"{other}/{post + shift}?utm_source=rss", post + post % 20, "Old")
            for post in range(0, POSTS, 10)
        ]
        with open(f"{blog}.xml", "w") as file:
            file.write(f"<rss><channel>{''.join(own + copies)}</channel></rss>")


def run(*options, exit_code=0):
    start = time.monotonic()
    command = [os.environ["PROGRAM"], "feeds.json", "--state", "state", *options]
    result = subprocess.run(command, stdout=subprocess.PIPE)
    assert result.returncode == exit_code
    print(f"{time.monotonic() - start:.1f} s")
    return result.stdout


def column(feed, *names):
    path = "/".join(ATOM + name for name in ("entry", *names))
    return [element.text for element in ElementTree.fromstring(feed).findall(path)]


feeds = [
    {"blog": f"b{blog}", "file": f"{blog}.xml", "url": f"https://b{blog}.example/rss"}
    for blog in range(BLOGS)
]


def configure(**more):
    with open("feeds.json", "w") as file:
        fields = {"max_entries": BLOGS * POSTS, "max_per_blog": SHARE, **more}
        json.dump({"title": "All", "url": "https://all.example/", "feeds": feeds, **fields}, file)


configure()
save_blogs("First")
first = run()
assert Counter(column(first, "source", "title")) == {feed["blog"]: SHARE for feed in feeds}
assert len(set(column(first, "id"))) == BLOGS * SHARE
assert set(column(first, "title")) == {"First"}
assert run() == first

save_blogs("Edited")
edited = run()
assert column(edited, "id") == column(first, "id")
assert set(column(edited, "title")) == {"Edited"}

save_blogs("First")
undone = run()
assert column(undone, "id") == column(first, "id")
assert set(column(undone, "title")) == {"First"}

# Each copy now links to the post after its own.
save_blogs("First", shift=1)
assert run() == undone

# The newer half of each blog's posts is hidden, so the older half takes its place.
newer = range(POSTS - SHARE, POSTS)
configure(hide=[f"http://b{blog}.example/{post}" for blog in range(BLOGS) for post in newer])
older = column(run(), "id")
assert len(set(older)) == BLOGS * SHARE and not set(older) & set(column(first, "id"))
configure()

# All the files but the first go down.
for blog in range(1, BLOGS):
    os.truncate(f"{blog}.xml", 1000)
assert run("--keep-going", "--report", "report.json", exit_code=4) == undone
with open("report.json") as file:
    rows = json.load(file)
assert [row["status"] for row in rows] == ["ok"] + ["held"] * (BLOGS - 1)
assert {(row["entries"], row["shown"]) for row in rows} == {(POSTS + len(range(0, POSTS, 10)), SHARE)}
assert len(os.listdir("state/last-good")) == BLOGS
