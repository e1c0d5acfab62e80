"""Serves the small archive and mirror that README.md's example rescues, for one minute."""
import hashlib
import time

from harness import capture, described, mirror, page, serve

dust = described("Dust by Moth")
capture("/", "20030410", page(
    "<h1>Moth</h1><a href=news.html>News</a> <a href=crew.html>Crew</a>"
    f"<p><a href=dust.zip>Dust</a> MD5: {hashlib.md5(dust).hexdigest()}"
))
capture("/", "20060101", page("This domain is for sale."))
capture("/news.html", "20030419", page("<h1>Not Found</h1>"))
capture("/news.html", "20030422", page("Dust won the demo competition."))
mirror("2003/", {"dust.zip": dust})

if __name__ == "__main__":
    serve(8003)
    time.sleep(60)
