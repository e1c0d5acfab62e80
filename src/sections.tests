// Markup that one of the two counts of a Place could take differently from the other.
table Bit      | markup: Str {
  word         | "Hyvää"
  spaces       | " \t\r\n "
  hard_space   | "a&nbsp;b\u{a0}"
  entity       | "&amp;&#x263a;"
  split_word   | "D<b>us</b>t"
  line_break   | "<br>"
  preformatted | "<pre>a\n\nb</pre>"
  hidden       | "<script>a b</script><!-- c --><img alt=d>"
  link         | "<a href=a.zip></a>"
  anchor       | "<a name=top>top</a>"
}

fn words_and_links(page: Prose) -> (List<Text>, List<Text>) {
  words = page.lines.flat_map(line => line.cased.words().map(word => Text(word)))
  (words, page.lines.flat_map(line => line.hrefs))
}

test "a cell's section has just its own words and links, whatever comes before it" (
  drawn: [[Bit; 3]; 4],
) {
  [above, left, right, below] =
    drawn.map(bits => bits.map(bit => bit.markup).join("")) else panic("four were drawn")
  page = prose.of_page("{above}<table><tr><td>{left}<td>{right}</table>{below}")
  expect cut(page, page.rows).map(words_and_links)
    == [above, left, "", right, below].map(markup => words_and_links(prose.of_page(markup)))
}
