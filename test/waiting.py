#!/usr/bin/env python3
"""Replaces the config in several ways while the built program, $PROGRAM, waits for its turn."""
import fcntl
import json
import os
import subprocess
import time


def save_config(name, blogs, hide):
    feeds = [{"blog": blog, "file": f"{blog}.xml", "url": f"https://{blog}.example/"} for blog in blogs]
    with open(name, "w") as file:
        json.dump({"title": "All", "url": "https://all.example/", "hide": hide, "feeds": feeds}, file)


for blog in ("pay", "search"):
    with open(f"{blog}.xml", "w") as file:
        file.write(f"<rss><channel><item><link>/{blog}-post</link></item></channel></rss>")

for way in ("write", "rename", "link"):
    config = f"{way}.json"
    save_config("old.json", ["pay"], [])
    (os.symlink if way == "link" else os.rename)("old.json", config)

    os.mkdir(way)
    turn = os.open(way, os.O_RDONLY)
    fcntl.flock(turn, fcntl.LOCK_EX)
    waiting = subprocess.Popen([os.environ["PROGRAM"], config, "--state", way], stdout=subprocess.PIPE)
    time.sleep(1)

    new = config if way == "write" else "new.json"
    save_config(new, ["pay", "search"], ["https://pay.example/pay-post"])
    if way == "link":
        os.symlink(new, "new-link")
        new = "new-link"
    os.rename(new, config)

    os.close(turn)
    feed = waiting.communicate(timeout=60)[0]
    assert waiting.returncode == 0, way
    assert b"search-post" in feed and b"pay-post" not in feed, way
