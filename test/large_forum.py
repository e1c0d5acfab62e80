#!/usr/bin/env python3
"""--skip and --unlinked on a site that's nearly all forum and news."""
import os

from harness import (asked, capture, capture_news, check_links, check_picture_label, manifest,
                     mirror, page, rescue)

TOPICS = int(os.environ.get("TOPICS", 10000))

capture("/", "20030419", page(
    "<h1>Moth</h1><a href='news.php?id=0&amp;all=1'>News</a>"
    "<a href=http://scene.example/dl.php?file=dust.zip>Dust</a>"
))
capture_news()
for number in range(TOPICS):
    capture(f"/forum/t.php?id={number}", "20030419", page("Cheap pills"))
capture("/board.html", "20030419", page("<img src='forum/a&b.gif'>" + "".join(
    f"<p><a href='forum/t.php?id={number}'></a>" for number in range(TOPICS // 10)
)))
mirror("", {})

rescue("--unlinked --skip /Forum/ --skip /news.php?")
assert not any("/forum/" in path or "/news.php" in path for path in asked)
assert sum(gap["reason"] == "skipped" for gap in manifest()["gaps"]) == TOPICS // 10 + 2
check_picture_label()
check_links()
