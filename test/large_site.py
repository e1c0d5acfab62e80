#!/usr/bin/env python3
"""A site far larger than most groups had, with a compressed capture and a connection that really
breaks."""
import gzip
import hashlib

from harness import (OUT, PAGES, RELEASE_MB, capture, capture_news, check_links,
                     check_picture_label, manifest, mirror, page, release, rescue)

dust, ash = release(RELEASE_MB), release(1)
capture("/", "20030401", page(
    "<h1>Moth</h1><link rel=stylesheet href=moth.css><img src='lost&found.gif'>"
    "<a href=files/dust.zip>Dust</a><br>"
    f"<a href=files/ash.zip>Ash</a> {hashlib.md5(ash).hexdigest()}<br>"
    "<a href='päivä kirja.html#top'>Diary</a><a href='news.php?id=0&amp;all=1'>News</a>"
))
capture("/", "20060101", page("This domain is for sale"))
capture("/p%E4iv%E4%20kirja.html", "20030420", page("Hyvää"),
        {"Content-Type": "text/html; charset=ISO-8859-1"})
capture("/moth.css", "20030401", gzip.compress(b"p { color: red }"), {"Content-Encoding": "gzip"})

# The archive promises the whole release, and hangs up after the half that it has.
capture("/files/dust.zip", "20030420", dust[: len(dust) // 2], {"Content-Length": len(dust)})
mirror("2003/", {"dust.zip": dust, "ash.zip": ash})
capture_news()

printed = rescue()
assert printed.endswith(" files saved, and 1 gap.\n"), printed

site = OUT / "site/moth.example"
assert (site / "files/dust.zip").read_bytes() == dust
assert (site / "files/ash.zip").read_bytes() == ash
assert (site / "moth.css").read_bytes() == b"p { color: red }"
assert (site / "p_iv__kirja.html").read_bytes() == b'<meta charset="iso-8859-1">' + page("Hyvää")
assert all("News of 2002" in file.read_text() for file in site.glob("news_*"))

recorded = [OUT / file["path"] for file in manifest()["files"]]
assert len(recorded) == PAGES + 5
assert set(recorded) == {file for file in site.rglob("*") if file.is_file()}
check_picture_label()
check_links()
