#!/usr/bin/env python3
"""Runs the built program against a local archive and mirror, for what the fakes can't show:
connections that really break, compressed captures, and a site far larger than most groups had."""
import base64
import gzip
import hashlib
import html.parser
import http.server
import io
import json
import os
import pathlib
import random
import subprocess
import threading
import urllib.parse
import xml.dom.minidom
import zipfile

PAGES = int(os.environ.get("PAGES", 2000))
RELEASE_MB = int(os.environ.get("RELEASE_MB", 20))
SITE = "http://www.moth.example:80"

rows = []  # the capture list
replies = {}  # headers and a body, by path


def capture(path, day, body, headers=None):
    digest = base64.b32encode(hashlib.sha1(body).digest()).decode()
    rows.append([SITE + path, day + "120000", "200", digest])
    usual = {"Content-Type": "text/html", "Content-Length": len(body)}
    replies[f"/web/{day}120000id_/{SITE}{path}"] = (usual | (headers or {}), body)


def mirror(path, body):
    replies["/pub/" + path] = ({"Content-Length": len(body)}, body)


def page(markup):
    return f"<html><body>{markup}</body></html>".encode("latin-1")


def release(megabytes):
    file = io.BytesIO()
    with zipfile.ZipFile(file, "w") as packed:
        packed.writestr("demo.exe", random.Random(1).randbytes(1 << 20) * megabytes)
    return file.getvalue()


class Handler(http.server.BaseHTTPRequestHandler):
    def do_GET(self):
        if self.path.startswith("/cdx/search/cdx?"):
            start = int(urllib.parse.parse_qs(self.path).get("resumeKey", [0])[0])
            end = start + 10000
            more = [[], [str(end)]] if end < len(rows) else []
            headers, body = {}, json.dumps(rows[start:end] + more).encode()
        elif self.path in replies:
            headers, body = replies[self.path]
        else:
            return self.send_error(404)

        self.send_response(200)
        for name, value in headers.items():
            self.send_header(name, value)
        self.end_headers()
        self.wfile.write(body)

    def log_message(self, *_):
        pass


class LinkChecker(html.parser.HTMLParser):
    def __init__(self, file):
        super().__init__()
        self.file = file

    def handle_starttag(self, tag, attributes):
        for name, value in attributes:
            if name in ("href", "src"):
                assert (self.file.parent / value.split("#")[0]).is_file(), (self.file, value)


dust, ash = release(RELEASE_MB), release(1)
capture("/", "20030401", page(
    "<h1>Moth</h1><link rel=stylesheet href=moth.css><img src='lost&found.gif'>"
    "<a href=files/dust.zip>Dust</a><br>"
    f"<a href=files/ash.zip>Ash</a> {hashlib.md5(ash).hexdigest()}<br>"
    "<a href='päivä kirja.html#top'>Diary</a><a href='news.php?id=0&amp;all=1'>News</a>"
))
capture("/", "20060101", page("This domain is for sale"))
capture("/p%E4iv%E4%20kirja.html", "20030420", page("Hyvää"),
        {"Content-Type": "text/html; charset=ISO-8859-1"})
capture("/moth.css", "20030401", gzip.compress(b"p { color: red }"), {"Content-Encoding": "gzip"})

# The archive promises the whole release, and hangs up after the half that it has.
capture("/files/dust.zip", "20030420", dust[: len(dust) // 2], {"Content-Length": len(dust)})
mirror("", b"<a href=../>up</a> <a href=2003/>2003</a>")
mirror("2003/", b"<a href=dust.zip>dust</a> <a href=ash.zip>ash</a>")
mirror("2003/dust.zip", dust)
mirror("2003/ash.zip", ash)

for number in range(PAGES):
    links = "".join(f"<p><a href='?id={(number + n) % PAGES}&all=1'>More</a>" for n in range(40))
    for year in range(1998, 2018):
        markup = "<h1>Not Found</h1>" if year == 2003 else f"News of {year} {links}"
        capture(f"/news.php?id={number}&all=1", f"{year}0419", page(markup))

server = http.server.ThreadingHTTPServer(("127.0.0.1", 0), Handler)
threading.Thread(target=server.serve_forever, daemon=True).start()
url = f"http://127.0.0.1:{server.server_port}"
options = f"--group Moth --date 2003-04-19 --out out --archive {url} --mirror {url}/pub/ --pause 0s"
run = subprocess.run([os.environ["PROGRAM"], "moth.example", *options.split()],
                     capture_output=True, text=True, timeout=600)
assert run.returncode == 0, run.stderr
assert run.stdout.endswith(" files saved, and 1 gap.\n"), run.stdout[-200:]

out = pathlib.Path("out")
site = out / "site/moth.example"
assert (site / "files/dust.zip").read_bytes() == dust
assert (site / "files/ash.zip").read_bytes() == ash
assert (site / "moth.css").read_bytes() == b"p { color: red }"
assert (site / "p_iv__kirja.html").read_bytes() == b'<meta charset="iso-8859-1">' + page("Hyvää")
assert all("News of 2002" in file.read_text() for file in site.glob("news_*"))
[label] = out.glob("gaps/*.svg")
xml.dom.minidom.parse(str(label))

recorded = [out / file["path"] for file in json.loads((out / "manifest.json").read_bytes())["files"]]
assert len(recorded) == PAGES + 5
assert set(recorded) == {file for file in site.rglob("*") if file.is_file()}
for file in site.rglob("*.html"):
    LinkChecker(file).feed(file.read_text("latin-1"))
