import ./samples { at }

// How many checksums a page gives for /files/Dust.zip. Each # stands for an MD5.
fn count_for_dust(markup: Str, has_namesake: Bool) -> Int {
  var found = Checksums()
  found.collect(
    prose.of_page(markup.replace("#", "0A".repeat(16))),
    "http://moth.example/",
    "a page",
  )
  found.clues_for(at("/files/Dust.zip"), has_namesake).size
}

test count_for_dust {
  "<tr><td><a href=files/Dust.zip>Get it</a><td>MD5:#", true => 1
  "<a href=files/Dust.zip>Get it</a><br>md5 #<br>sha256 ##", true => 2
  "<pre># *dust.zip\n# *ash.zip", false                      => 1
  "<pre>MD5 (dust.zip) = #", false                           => 1
  "<pre># dust.zip", true                                    => 0
  "<pre># files/dust.zip\n# party/dust.zip", true            => 1
  "dust.zip and ash.zip: #", false                           => 0
  "dust.zip<p>Our key<p>#", false                            => 0
  "dust.zip #00", false                                      => 0
}
