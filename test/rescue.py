#!/usr/bin/env python3
"""Runs the built program against a local archive and mirror, for what the fakes can't show:
connections that really break, compressed captures, a site far larger than most groups had, and
ZIPs that are built to be slow."""
import base64
import gzip
import hashlib
import html.parser
import http.server
import io
import json
import os
import pathlib
import random
import struct
import subprocess
import threading
import urllib.parse
import xml.dom.minidom
import zipfile
import zlib

PAGES = int(os.environ.get("PAGES", 2000))
RELEASE_MB = int(os.environ.get("RELEASE_MB", 20))
SCRIPTS = int(os.environ.get("SCRIPTS", 500))
DESCRIPTIONS = int(os.environ.get("DESCRIPTIONS", 1000))
TOPICS = int(os.environ.get("TOPICS", 10000))
CELLS = int(os.environ.get("CELLS", 2000))
SITE = "http://www.moth.example:80"

rows = []  # the capture list
replies = {}  # headers and a body, by path
asked = []  # the paths that were asked for


def capture(path, day, body, headers=None):
    digest = base64.b32encode(hashlib.sha1(body).digest()).decode()
    rows.append([SITE + path, day + "120000", "200", digest])
    usual = {"Content-Type": "text/html", "Content-Length": len(body)}
    replies[f"/web/{day}120000id_/{SITE}{path}"] = (usual | (headers or {}), body)


def mirror(path, body):
    replies["/pub/" + path] = ({"Content-Length": len(body)}, body)


def page(markup):
    return f"<html><body>{markup}</body></html>".encode("latin-1")


def release(megabytes):
    file = io.BytesIO()
    with zipfile.ZipFile(file, "w") as packed:
        packed.writestr("demo.exe", random.Random(1).randbytes(1 << 20) * megabytes)
    return file.getvalue()


class Handler(http.server.BaseHTTPRequestHandler):
    def do_GET(self):
        asked.append(self.path)
        if self.path.startswith("/cdx/search/cdx?"):
            query = urllib.parse.parse_qs(self.path)
            start = len(rows) if query["matchType"] == ["exact"] else int(query.get("resumeKey", [0])[0])
            end = start + 10000
            more = [[], [str(end)]] if end < len(rows) else []
            headers, body = {}, json.dumps(rows[start:end] + more).encode()
        elif self.path in replies:
            headers, body = replies[self.path]
        else:
            return self.send_error(404)

        self.send_response(200)
        for name, value in headers.items():
            self.send_header(name, value)
        self.end_headers()
        self.wfile.write(body)

    def log_message(self, *_):
        pass


class LinkChecker(html.parser.HTMLParser):
    def __init__(self, file):
        super().__init__()
        self.file = file

    def handle_starttag(self, tag, attributes):
        for name, value in attributes:
            if name in ("href", "src"):
                assert (self.file.parent / value.split("#")[0]).is_file(), (self.file, value)


dust, ash = release(RELEASE_MB), release(1)
capture("/", "20030401", page(
    "<h1>Moth</h1><link rel=stylesheet href=moth.css><img src='lost&found.gif'>"
    "<a href=files/dust.zip>Dust</a><br>"
    f"<a href=files/ash.zip>Ash</a> {hashlib.md5(ash).hexdigest()}<br>"
    "<a href='päivä kirja.html#top'>Diary</a><a href='news.php?id=0&amp;all=1'>News</a>"
))
capture("/", "20060101", page("This domain is for sale"))
capture("/p%E4iv%E4%20kirja.html", "20030420", page("Hyvää"),
        {"Content-Type": "text/html; charset=ISO-8859-1"})
capture("/moth.css", "20030401", gzip.compress(b"p { color: red }"), {"Content-Encoding": "gzip"})

# The archive promises the whole release, and hangs up after the half that it has.
capture("/files/dust.zip", "20030420", dust[: len(dust) // 2], {"Content-Length": len(dust)})
mirror("", b"<a href=../>up</a> <a href=2003/>2003</a>")
mirror("2003/", b"<a href=dust.zip>dust</a> <a href=ash.zip>ash</a>")
mirror("2003/dust.zip", dust)
mirror("2003/ash.zip", ash)

for number in range(PAGES):
    links = "".join(f"<p><a href='?id={(number + n) % PAGES}&all=1'>More</a>" for n in range(40))
    for year in range(1998, 2018):
        markup = "<h1>Not Found</h1>" if year == 2003 else f"News of {year} {links}"
        capture(f"/news.php?id={number}&all=1", f"{year}0419", page(markup))

server = http.server.ThreadingHTTPServer(("127.0.0.1", 0), Handler)
threading.Thread(target=server.serve_forever, daemon=True).start()
url = f"http://127.0.0.1:{server.server_port}"
options = f"--group Moth --date 2003-04-19 --out out --archive {url} --mirror {url}/pub/ --pause 0s"
run = subprocess.run([os.environ["PROGRAM"], "moth.example", *options.split()],
                     capture_output=True, text=True, timeout=600)
assert run.returncode == 0, run.stderr
assert run.stdout.endswith(" files saved, and 1 gap.\n"), run.stdout[-200:]

out = pathlib.Path("out")
site = out / "site/moth.example"
assert (site / "files/dust.zip").read_bytes() == dust
assert (site / "files/ash.zip").read_bytes() == ash
assert (site / "moth.css").read_bytes() == b"p { color: red }"
assert (site / "p_iv__kirja.html").read_bytes() == b'<meta charset="iso-8859-1">' + page("Hyvää")
assert all("News of 2002" in file.read_text() for file in site.glob("news_*"))
[label] = out.glob("gaps/*.svg")
xml.dom.minidom.parse(str(label))

recorded = [out / file["path"] for file in json.loads((out / "manifest.json").read_bytes())["files"]]
assert len(recorded) == PAGES + 5
assert set(recorded) == {file for file in site.rglob("*") if file.is_file()}
for file in site.rglob("*.html"):
    LinkChecker(file).feed(file.read_text("latin-1"))


def described(*texts):
    file = io.BytesIO()
    with zipfile.ZipFile(file, "w", zipfile.ZIP_DEFLATED) as packed:
        for number, text in enumerate(texts):
            packed.writestr(f"{number}/file_id.diz", text)
    return file.getvalue()


def forged(deflated, crc, size, copies=1):
    """A ZIP whose directory lists one file_id.diz this many times."""
    header = struct.pack("<3H4x3I2H", 20, 0, 8, crc, len(deflated), size, 11, 0)
    body = b"PK\3\4" + header + b"file_id.diz" + deflated
    directory = (b"PK\1\2\24\0" + header + bytes(14) + b"file_id.diz") * copies
    return body + directory + struct.pack("<4s4x2H2I2x", b"PK\5\6", copies, copies, len(directory), len(body))


megabyte, crc = b"Moth ".ljust(1 << 20), 0
for _ in range(1024):
    crc = zlib.crc32(megabyte, crc)
packer = zlib.compressobj(wbits=-15)
gigabyte = (packer.compress(megabyte) + packer.flush(zlib.Z_FULL_FLUSH)) * 1024 + packer.flush()

refused = {
    "bomb.zip": forged(gigabyte, crc, 1 << 30),
    "liar.zip": forged(gigabyte, zlib.crc32(b"Moth "), 5),
    "echo.zip": forged(b"\0\0\0\xff\xff" * 2_000_000 + b"\3\0", 0, 0, copies=65535),
}
identified = {
    "sized.zip": dust + b"!" * (len(dust) % 256 == 0),
    "forged.zip": forged(zlib.compress(b"Moth")[2:-4], zlib.crc32(b"Moth"), 4),
    "many.zip": described(*[b"\xdb\x94 " * 21845] * DESCRIPTIONS, "Moth"),
} | {f"demo{number}.zip": described(f"Demo {number} by Moth") for number in range(SCRIPTS)}

for name, body in (refused | identified).items():
    mirror("2004/" + name, body)
mirror("", b"<a href=2003/>2003</a> <a href=2004/>2004</a>")
mirror("2004/", "".join(f"<a href={name}></a>" for name in refused | identified).encode())
capture("/", "20030419", page("<h1>Moth</h1><a href='news.php?id=0&amp;all=1'>News</a>" + "".join(
    f"<p><a href=http://scene.example/dl.php?file={name}></a> {len(identified['sized.zip']):,} bytes"
    for name in refused | identified
)))

options = options.replace("--out out", "--out signs --identify")
run = subprocess.run([os.environ["PROGRAM"], "moth.example", *options.split()],
                     capture_output=True, text=True, timeout=600)
assert run.returncode == 0, run.stderr
assert run.stdout.endswith(f" 3 gaps.\nIdentified without a checksum: {len(identified)}\n"), run.stdout[-200:]
found = pathlib.Path("signs/site/scene.example/dl.php").iterdir()
assert {file.name: file.read_bytes() for file in found} == identified

for number in range(TOPICS):
    capture(f"/forum/t.php?id={number}", "20030419", page("Cheap pills"))
capture("/board.html", "20030419", page("<img src='forum/a&b.gif'>" + "".join(
    f"<p><a href='forum/t.php?id={number}'></a>" for number in range(TOPICS // 10)
)))

asked.clear()
options = options.replace("--out signs --identify", "--out skips --unlinked --skip /Forum/ --skip /news.php?")
run = subprocess.run([os.environ["PROGRAM"], "moth.example", *options.split()],
                     capture_output=True, text=True, timeout=600)
assert run.returncode == 0, run.stderr
assert not any("/forum/" in path or "/news.php" in path for path in asked)

out = pathlib.Path("skips")
gaps = json.loads((out / "manifest.json").read_bytes())["gaps"]
assert sum(gap["reason"] == "skipped" for gap in gaps) == TOPICS // 10 + 2
[label] = out.glob("gaps/*.svg")
xml.dom.minidom.parse(str(label))
for file in (out / "site").rglob("*.html"):
    LinkChecker(file).feed(file.read_text("latin-1"))


def rar_header(*numbers):
    fields = b"".join(bytes(number >> shift & 127 | 128 for shift in range(0, 35, 7)) + b"\0" for number in numbers)
    sized = bytes([len(fields)]) + fields
    return struct.pack("<I", zlib.crc32(sized)) + sized


# One very long row and a deep nest of tables, behind a front page that refreshes to https.
versions = [described(f"Version {number}") for number in range(CELLS)]
cells = [f"<td><a href=v{number}.zip>Get it</a><br>{hashlib.md5(body).hexdigest()}"
         for number, body in enumerate(versions)]
capture("/", "20030502", page("<meta http-equiv=refresh content='0;url=https://www.moth.example/'>"))
capture("/", "20030501", page("<h1>Moth</h1><a href=big.rar></a><table>" + "".join(cells[::2])
                              + "".join(f"<table>{cell}<td>" for cell in cells[1::2])))
mirror("", "".join(f"<a href=v{number}.zip></a>" for number in range(CELLS)).encode())
for number, body in enumerate(versions):
    mirror(f"v{number}.zip", body)

rar = b"Rar!\x1a\7\1\0" + (rar_header(2, 2, 1000) + bytes(1000)) * (RELEASE_MB << 10) + rar_header(5, 0, 0)
capture("/big.rar", "20030502", rar[:-1])
capture("/big.rar", "20030501", rar)

options = f"--group Moth --date 2003-05-02 --out tables --archive {url} --mirror {url}/pub/ --pause 0s"
run = subprocess.run([os.environ["PROGRAM"], "moth.example", *options.split()],
                     capture_output=True, text=True, timeout=600)
assert run.returncode == 0, run.stderr
assert run.stdout.endswith(" files saved, and 0 gaps.\n"), run.stdout[-200:]
site = pathlib.Path("tables/site/moth.example")
assert (site / "big.rar").read_bytes() == rar
assert [(site / f"v{number}.zip").read_bytes() for number in range(CELLS)] == versions
