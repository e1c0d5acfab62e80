// A page with this markup, and then enough news that it isn't brief.
fn long_page(markup: Str) -> Prose { of_page(markup + "<p>We made a demo about it. ".repeat(20)) }

test "a page is read as lines, without its scripts" {
  prose = of_page(
    "<title>MOTH</title><script>no()</script><tr><td><a href=a.zip>D<b>ust</b></a><td>1&nbsp;\nMB<pre>a\nb</pre><img alt=Logo>"
  )
  expect prose.lines == [
    Line { text: "moth", is_heading: true },
    Line { text: "dust 1 mb", hrefs: ["a.zip"] },
    Line { text: "a" },
    Line { text: "b" },
  ]
  expect prose.captions == ["logo"]
}

test "parked pages are recognized" {
  expect of_page("<b>This   domain</b> may be\nfor sale!").is_parked()
  expect long_page("<title>moth.example - Buy this domain</title>").is_parked()
  expect long_page("<p>Related Searches<p>Sponsored listings").is_parked()
}

test "error pages are recognized, even inside the site's own template" {
  expect of_page("<p>The requested URL /a was not found on this server.").is_error()
  expect of_page("<b>Warning</b>: mysql_connect(): Too many connections").is_error()
  expect of_plain_text("File not found.\n").is_error()
  expect long_page("<title>Moth :: Error 404 - Page not found</title>").is_error()
  expect long_page("<h1>500 Internal Server Error</h1>").is_error()
}

test "the group's own pages may talk about errors and domains" {
  prose = long_page(
    each(
      "<p>Sorry for the 404 not found errors last week.",
      "<p>Someone asked to buy this domain. No.",
      "<title>Love Not Found - a 64k intro</title>",
      "<h1>404</h1>",
    )
  )
  expect not prose.is_error() and not prose.is_parked()
}
