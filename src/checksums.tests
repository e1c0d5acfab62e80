import ./samples { at }

fn passage(take said: prose.Prose) -> Passage {
  Passage { said, base: "http://moth.example/", url: "a page" }
}

// How many checksums a page gives for /files/Dust.zip. Each # stands for an MD5.
fn count_for_dust(markup: Str, has_namesake: Bool) -> Int {
  var found = Checksums()
  found.collect(passage(prose.of_page(markup.replace("#", "0A".repeat(16)))))
  found.clues_for(at("/files/Dust.zip"), has_namesake).size
}

test count_for_dust {
  "<tr><td><a href=files/Dust.zip>Get it</a><td>MD5:#", true => 1
  "<a href=files/Dust.zip>Get it</a><br>md5 #<br>sha256 ##", true => 2
  "<pre># *dust.zip\n# *ash.zip", false                      => 1
  "<pre>MD5 (dust.zip) = #", false                           => 1
  "<pre># dust.zip", true                                    => 0
  "<pre># files/dust.zip\n# party/dust.zip", true            => 1
  "dust.zip and ash.zip: #", false                           => 0
  "dust.zip<p>Our key<p>#", false                            => 0
  "dust.zip #00", false                                      => 0
  "<td><a href=files/Dust.zip></a><br>#<td><a href=a.zip>", true => 1
}

// A part of a page, and the releases that it links to. Each # stands for an MD5 of its own.
table Bit    | markup: Str                                | linked: Str {
  dust       | "<a href=dust.zip>Dust</a>"                | "dust"
  dust_again | "<a href=//www.moth.example/dust.zip></a>" | "dust"
  upper_dust | "<a href=DUST.ZIP></a>"                    | "DUST"
  lamp       | "<a href=lamp.zip><img src=lamp.gif></a>"  | "lamp"
  bare_name  | " ash.zip "                                | ""
  news       | "<a href=news.html>Hyvää&nbsp;\n <b>yö</b>tä</a><script>a b</script>" | ""
  checksum   | " # "                                      | ""
  next_line  | "<br>MD5: # "                              | ""
  line_break | "<br>"                                     | ""
  inner_row  | "<table><tr><td><a href=ash.zip></a><td>#</table>" | "ash"
  inner_pair | "<table><td><a href=ash.zip></a><br>#<td><a href=lamp.zip></a></table>" | "ash lamp"
}

fn markup_of(bits: [Bit?], edit count: Int) -> Text {
  var markup = ""
  for bit in bits {
    count += 1
    markup.add((bit else continue).markup.replace("#", count.zero_pad(32)))
  }

  markup
}

fn clues_in(pages: [Text]) -> Map<Subject, List<Clue>> {
  var found = Checksums()
  for page in pages { found.collect(passage(prose.of_page(page))) }
  found.clues
}

test "a row reads as a page for each cell if two link to different releases, and else as one line" (
  around: [[Bit?; 2]; 2],
  row: [[Bit?; 3]; 3],
) {
  var count = 0
  (above, below) = (markup_of(around[0], edit count), markup_of(around[1], edit count))
  cells = row.map(bits => markup_of(bits, edit count))
  linked = row.map(bits => bits.flat_map(bit => (bit?.linked else "").words().list()))
  is_side_by_side = [(0, 1), (0, 2), (1, 2)].any(((left, right)) => {
    linked[left].any(release => linked[right].any(other => other != release))
  })

  expected = if is_side_by_side {
    clues_in([above] + cells + [below])
  } else {
    clues_in(["{above}<br>{cells.join(" ")}<br>{below}"])
  }

  // Old pages left out many of these tags.
  page = each(
    "{above}<table><tr><td>{cells.join("</td>\n<td>")}</td></tr></table>{below}",
    "{above}<TABLE><TH>{cells.join("<TH>")}</TABLE>{below}",
    "<table><tr><td>{above}<tr><td>{cells.join("<td>")}<tr><td>{below}",
    "<table><td>{above}<table><tbody><td>{cells.join("<td>")}</tbody></table>{below}",
  )
  expect clues_in([page]) == expected
}

// Which checksums a member's list gives for /files/Dust.zip. A digit in <> stands for an MD5.
fn vouched_for_dust(list: Str, has_namesake: Bool) -> Text {
  var file: Text = list
  for digit in 1..=2 { file = file.replace("<{digit}>", "A{digit}".repeat(16)) }
  Checksums.vouched(SumsFile.parse(file, "http://moth.example/"), reached: [])
    .clues_for(at("/files/Dust.zip"), has_namesake)
    .filter_map(clue => if clue is :published(sum, _) { "{sum.digest[0] % 16}" } else { none })
    .join("")
}

test vouched_for_dust {
  "<1>  files/dust.zip\n<2>  party/dust.zip", false        => "1"
  "<1>  files/dust.zip\n<2>  party/dust.zip", true         => "1"
  "<1>  final/dust.zip\n<2>  party/dust.zip", false        => "12"
  "<1>  final/dust.zip\n<2>  party/dust.zip", true         => ""
  "<1>  files/dust.zip\n<2>  dust.zip", false              => "12"
  "<1>  star dust.zip", false                              => ""
  "<1>  dust.zip notes.txt", false                         => ""
  "<1>  dust.zip\n<2>  -", false                           => "1"
  "\u{feff}<1> *old/dust.zip \r\n", false                  => "1"
  `\<1>  files\\dust.zip`, true                            => "1"

  // The forms that sha256sum doesn't print.
  "MD5 (files/dust.zip) = <1>\n<2>  party/dust.zip", false => "1"
  "dust.zip\n\n<1>\n<2>", false                            => "12"
  "<1>  old/dust.zip\nalso <2>", false                     => "12"
  "<1> dust.zip\n<2>    *dust.zip", false                  => "12"
  "<1>  dust.zip (final, v1.2)", false                     => "1"
  "<1>  <2>  dust.zip", false                              => "12"
  "<1>  http://www.moth.example/files/d%75st.zip", true    => "1"
}

test "a path on the site's own pages is an address, and doesn't silence a member's" {
  own_list = SumsFile.parse("{"1".repeat(32)}  old/dust.zip", "http://moth.example/")
  var found = Checksums.vouched(own_list, reached: [])
  published = "{"2".repeat(32)}  files/dust.zip\n{"3".repeat(32)}  party/dust.zip"
  found.collect(passage(prose.of_plain_text(published)))
  expect found.clues_for(at("/files/dust.zip"), has_namesake: false).map(clue => clue.description())
    == [
      "It has the MD5 that's given in a page.",
      "It has the MD5 that's given in the --checksums file.",
    ]
}
