fn written_in(page: Str) -> Text {
  in_page(page).links.map(link => page.bytes[link.start..link.end].utf8_lossy()).join(" ")
}

test written_in {
  `<A HREF=news.html><IMG SRC='a.gif' alt="b.gif"></A>`                   => "news.html a.gif"
  `<body background="bg.jpg"><frame src="menu.htm"><bgsound src=a.mid>`   => "bg.jpg menu.htm a.mid"
  `<param value="a.swf" name="Movie"><param name="quality" value="high">` => "a.swf"
  `<meta http-equiv=Refresh content="5; URL = 'main.html'">`              => "main.html"
  `<meta http-equiv=refresh content="0;urls.html"><meta content="a;b">`   => "urls.html"
  `<meta http-equiv=refresh content=" 0 url=main.html">`                  => "main.html"
  `<meta http-equiv=refresh content="0 ; url=main.html">`                 => "main.html"
  `<form action=a.php><video poster=b.jpg><object data=c.swf>`            => "a.php b.jpg c.swf"
  `<meta http-equiv=refresh content="60">`                                => ""
  `<img srcset="a.png, b,c.png 2x, d.png 3x">`                            => "a.png b,c.png d.png"
  `<td style="background: URL( 'a).gif' )">`                              => "a).gif"
  `<style>@import "a.css"; /* url(no) */ p { content: "\" url(no)"; x: url(b.gif) }</style>` => "a.css b.gif"
  `<!-- <a href=no> --><script src=a.js>write("<a href=no>")</script>`    => "a.js"
  `1 < 2 <a href=yes> <a href="cut`                                       => "yes"
}

test "references are in order and never overlap" (pieces: List<u8>) {
  parts = [
    "<a ", "href=", "style=", "srcset=", "url(", ")", "\"", "'", ">", "<style>", "/*", ",", "\\",
    "x", "<!--", "</",
  ]
  page = pieces.map(piece => parts[Int(piece) % parts.size]).join("")

  var done = 0
  for link in in_page("<img src=a>{page}").links {
    expect done <= link.start <= link.end
    done = link.end
  }
}
