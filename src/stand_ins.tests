import ./prose { of_page, of_plain_text }

// A page with this markup, and then enough news that it isn't brief.
fn long_page(markup: Str) -> Prose { of_page(markup + "<p>We made a demo about it. ".repeat(20)) }

test "parked pages are recognized" {
  expect is_parked(of_page("<b>This   domain</b> may be\nfor sale!"))
  expect is_parked(long_page("<title>moth.example - Buy this domain</title>"))
  expect is_parked(long_page("<p>Related Searches<p>Sponsored listings"))
}

test "error pages are recognized, even inside the site's own template" {
  expect is_error(of_page("<p>The requested URL /a was not found on this server."))
  expect is_error(of_page("<b>Warning</b>: mysql_connect(): Too many connections"))
  expect is_error(of_plain_text("File not found.\n"))
  expect is_error(long_page("<title>Moth :: Error 404 - Page not found</title>"))
  expect is_error(long_page("<h1>500 Internal Server Error</h1>"))
}

test "the group's own pages may talk about errors and domains" {
  page = long_page(
    each(
      "<p>Sorry for the 404 not found errors last week.",
      "<p>Someone asked to buy this domain. No.",
      "<title>Love Not Found - a 64k intro</title>",
      "<h1>404</h1>",
    )
  )
  expect not is_error(page) and not is_parked(page)
}

// A page with this markup, and enough other words to have `word_count` in all.
fn padded(markup: Str, word_count: Int) -> Prose {
  of_page("{markup}<p>{"word ".repeat(word_count - of_page(markup).word_count())}")
}

// In the first three places, # is a whole part of a title or a main heading.
const places: List<Text> = [
  "<title>#</title>",
  "<h1><center><b>#</b></center></h1>",
  "<h2>Moth :: # (sorry)</h2>",
  "<h3>#</h3>",
  "<h1>Moth</h1><center>#</center>",
  "<h1>Making of #</h1>",
  "<title># remixed</title>",
]

test "a status in a heading marks an error page, and a bare 404 only a brief one" {
  place = each(0..places.size)
  code = each(200, 403, 404, 500, 502, 503, 509, 4040)
  label = each("", "Error", "HTTP", "http ERROR", "Error HTTP")
  part = each("{label} {code}", "{code} {label}")
  word_count = each(60, 61)

  is_brief = word_count == 60
  is_status = if label.is_empty() {
    code == 404 and is_brief
  } else {
    code is 403 | 404 | 500 | 502 | 503
  }

  // That phrase counts anywhere on a brief page.
  has_phrase = is_brief and part.lower_ascii().contains("error 404")
  expect is_error(padded(places[place].replace("#", part), word_count))
    == (place < 3 and is_status or has_phrase)
}

expect is_error(long_page("<h1>HTTP 404 Error</h1>"))
expect not is_error(long_page("<h1>Error</h1><h2>HTTP Error</h2>"))

test "a line that's a warning marks a brief page, whatever it warns of" (message: List<u8>) {
  about = message.percent_encode().first_bytes(40)
  (line, is_warning) = each(
    ("Warning: {about} on line 3", true),
    ("<br />\n<b>WARNING</b>:  {about} in <b>db.php</b> ON\nLINE <b>1024</b><br />", true),
    ("Warning: strobes on line three", false),
    ("Warning: strobes on line 3 of the scroller", false),
    ("Warning: strobes neon line 3", false),
    ("Warning: strobes<br>on line 3", false),
    ("A warning: strobes on line 3", false),
  )

  expect is_error(padded("<h1>Moth</h1>{line}", 60)) == is_warning
  expect not is_error(padded("<h1>Moth</h1>{line}", 61))
}

// This one isn't a warning, but a part of it is one of the usual messages.
expect is_error(of_page("Warning: forbidden<br>on line 3"))
