import ./samples { at }

// The sizes that a page gives for /tune.xm. Each @ stands for a link to it.
fn for_tune(markup: Str) -> List<Int> {
  said = prose.of_page(markup.replace("@", "<a href=tune.xm>Tune</a>"))
  found = collect([Passage { said, base: "http://moth.example/", url: "a page" }], Releases {})
  (found.get(at("/tune.xm")) else []).map(size => size.bytes)
}

test for_tune {
  "@ 41203 bytes"                                        => [41_203]
  "@ (41.203 Bytes)"                                     => [41_203]
  "1,041,203BYTES: @"                                    => [1_041_203]
  "@41,203&nbsp;bytes"                                   => [41_203]
  "@...41,203 bytes"                                     => [41_203]
  "@ ä41203\n  bytes"                                    => [41_203]
  "@ 4,093 bytes, or 4300 bytes zipped"                  => [4093, 4300]
  "<tr><td>@<td>2003<td>41203<td>bytes"                  => [41_203]

  // These aren't exact sizes.
  "@ 40 kB, 41203 kbytes, 41203 b, bytes"                => []
  "@ 41,20 bytes, 4120,300 bytes, 1,04,1203 bytes, 1.41203 bytes" => []
  "@ 41 203 bytes, 41203. bytes, 99999999999999999999 bytes" => []

  // Nor do these tell one file from another.
  "@ 1023 bytes, 1024 bytes, 1025 bytes, 1280 bytes, 65,536 bytes" => [1025]

  // Which release is it for?
  "@ <a href=ftp://scene.example/TUNE.XM></a> <a href=tune.txt></a> 41203 bytes" => [41_203]
  "@ <a href=other.xm></a> 41203 bytes"                  => []
  "<tr><td>@ 41203 bytes<td><a href=other.xm></a>"       => []
  "@<br>41203 bytes"                                     => []
  "<pre>@ 41203 bytes\n<a href=other.xm></a> 4300 bytes" => [41_203]
  "tune.xm 41203 bytes"                                  => []
}

test "any size is read back, however it's written" (size: u32) {
  written = each("{size}", Int(size).with_commas(), Int(size).with_commas().replace(",", "."))
  expected: List<Int> = if size > 1024 and size % 256 != 0 { [Int(size)] } else { [] }
  expect for_tune("@ v1.2, {written} bytes") == expected
}
