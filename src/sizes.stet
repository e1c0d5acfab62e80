// Collects the exact sizes that the saved pages give, and works out which releases each is for.
import ./address { Address }
import ./prose { Passage }
import ./releases { Releases }

// Competition limits and disk images have round sizes, which many files share.
pub type TellingSize = Int where it > 1024 and it % 256 != 0

// `page` is the URL of the page that states it.
pub data StatedSize { bytes: TellingSize, page: Text }

// A size is for the releases that are linked on its line, if they all have one file name.
pub fn collect(passages: [Passage], releases: Releases) -> Map<Address, List<StatedSize>> {
  var found = Map<Address, List<StatedSize>>()
  for passage in passages {
    for line in passage.said.lines {
      stated = sizes_in(line.text).map(bytes => StatedSize { bytes, page: passage.url })
      if stated.is_empty() { continue }

      linked = line.hrefs.filter_map(href => releases.linked(passage.base, href))
      if Set.of(linked.map(at => at.release_name())).size > 1 { continue }
      for release in Set.of(linked) { found.get_or_insert(release, []).extend(stated) }
    }
  }

  found
}

// A line's text is in lower case, with single spaces.
fn sizes_in(text: Str) -> List<TellingSize> {
  parts = text.split_text("bytes")
  parts[..parts.size - 1].filter_map(before => {
    TellingSize.of(try number_ending(before.trim_suffix(" ")))
  })
}

const separators = ascii_set(",.")

// The whole number has to be well formed, so that no part of "12,34,567" is taken for one.
fn number_ending(text: Str) -> Int? {
  var start = text.size
  while is_in_number(text, start - 1) { start -= 1 }

  groups = text[start..].split_in(separators)
  is_in_threes = groups[0].size <= 3 and groups[1..].all(group => group.size == 3)
  if groups.size == 1 or is_in_threes { groups.join("").parse_digits(10) } else { none }
}

// A comma or a dot is only part of a number if it follows a digit, as those of "Dust...4300" don't.
fn is_in_number(text: Str, at: Int) -> Bool {
  c = text.get(at) else return false
  c.is_digit() or (separators.has(c) and text.get(at - 1) is some('0'..='9'))
}
