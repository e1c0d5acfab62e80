"""A local archive and mirror, and what the scripts beside this file share. They run the built
program, for what the fakes can't show. Each is a process of its own, and starts with nothing."""
import base64
import hashlib
import html.parser
import http.server
import io
import json
import os
import pathlib
import random
import subprocess
import threading
import urllib.parse
import xml.dom.minidom
import zipfile

PAGES = int(os.environ.get("PAGES", 2000))
RELEASE_MB = int(os.environ.get("RELEASE_MB", 20))
SITE = "http://www.moth.example:80"
OUT = pathlib.Path("out")

rows = []  # the capture list
replies = {}  # headers and a body, by path
asked = []  # the paths that were asked for


def capture(path, day, body, headers=None):
    digest = base64.b32encode(hashlib.sha1(body).digest()).decode()
    rows.append([SITE + path, day + "120000", "200", digest])
    usual = {"Content-Type": "text/html", "Content-Length": len(body)}
    replies[f"/web/{day}120000id_/{SITE}{path}"] = (usual | (headers or {}), body)


def mirror(folder, files):
    """Makes a mirror with these files, by name, in one folder, such as "2003/" or "" for its top."""
    listing = "<a href=../>up</a>" + "".join(f"<a href={name}></a>" for name in files)
    for name, body in (files | {"": listing.encode()}).items():
        replies[f"/pub/{folder}{name}"] = ({"Content-Length": len(body)}, body)
    if folder:
        replies["/pub/"] = ({}, f"<a href=../>up</a><a href={folder}></a>".encode())


def page(markup):
    return f"<html><body>{markup}</body></html>".encode("latin-1")


def release(megabytes):
    file = io.BytesIO()
    with zipfile.ZipFile(file, "w") as packed:
        packed.writestr("demo.exe", random.Random(1).randbytes(1 << 20) * megabytes)
    return file.getvalue()


def described(*texts):
    file = io.BytesIO()
    with zipfile.ZipFile(file, "w", zipfile.ZIP_DEFLATED) as packed:
        for number, text in enumerate(texts):
            packed.writestr(f"{number}/file_id.diz", text)
    return file.getvalue()


def capture_news():
    """Adds far more pages than most groups had, each with twenty years of captures."""
    for number in range(PAGES):
        links = "".join(f"<p><a href='?id={(number + n) % PAGES}&all=1'>More</a>" for n in range(40))
        for year in range(1998, 2018):
            markup = "<h1>Not Found</h1>" if year == 2003 else f"News of {year} {links}"
            capture(f"/news.php?id={number}&all=1", f"{year}0419", page(markup))


class Handler(http.server.BaseHTTPRequestHandler):
    def do_GET(self):
        asked.append(self.path)
        if self.path.startswith("/cdx/search/cdx?"):
            query = urllib.parse.parse_qs(self.path)
            start = len(rows) if query["matchType"] == ["exact"] else int(query.get("resumeKey", [0])[0])
            end = start + 10000
            more = [[], [str(end)]] if end < len(rows) else []
            headers, body = {}, json.dumps(rows[start:end] + more).encode()
        elif self.path in replies:
            headers, body = replies[self.path]
        else:
            return self.send_error(404)

        self.send_response(200)
        for name, value in headers.items():
            self.send_header(name, value)
        self.end_headers()
        self.wfile.write(body)

    def log_message(self, *_):
        pass


def serve(port=0):
    """Serves the archive and the mirror until this process ends, and returns their address."""
    server = http.server.ThreadingHTTPServer(("127.0.0.1", port), Handler)
    threading.Thread(target=server.serve_forever, daemon=True).start()
    return f"http://127.0.0.1:{server.server_port}"


def rescue(options="", date="2003-04-19"):
    """Rescues the site into OUT, expects that to succeed, and returns the end of what's printed."""
    url = serve()
    usual = f"--group Moth --date {date} --out {OUT} --archive {url} --mirror {url}/pub/ --pause 0s"
    run = subprocess.run([os.environ["PROGRAM"], "moth.example", *usual.split(), *options.split()],
                         capture_output=True, text=True, timeout=600)
    assert run.returncode == 0, run.stderr
    return run.stdout[-200:]


def manifest():
    return json.loads((OUT / "manifest.json").read_bytes())


class LinkChecker(html.parser.HTMLParser):
    def __init__(self, file):
        super().__init__()
        self.file = file

    def handle_starttag(self, tag, attributes):
        for name, value in attributes:
            if name in ("href", "src"):
                assert (self.file.parent / value.split("#")[0]).is_file(), (self.file, value)


def check_links():
    for file in (OUT / "site").rglob("*.html"):
        LinkChecker(file).feed(file.read_text("latin-1"))


def check_picture_label():
    """Expects just one label in a picture's place, and that it's well formed."""
    [label] = OUT.glob("gaps/*.svg")
    xml.dom.minidom.parse(str(label))
