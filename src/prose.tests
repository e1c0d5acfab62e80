test "a page is read as lines, without its scripts" {
  prose = of_page(
    "<title>MOTH</title><script>no()</script><tr><td><a href=a.zip>D<b>ust</b></a><td>1&nbsp;\nMB<pre>a\nb</pre><img alt=Logo>"
  )
  expect prose.lines == [
    Line { text: "moth", cased: "MOTH", is_heading: true },
    Line { text: "dust 1 mb", cased: "Dust 1 MB", hrefs: ["a.zip"] },
    Line { text: "a", cased: "a" },
    Line { text: "b", cased: "b" },
  ]
  expect prose.captions == ["logo"]
}
