// Collects the checksums that the group published, and works out which release each is for.
import codec
import ./address { Address }
import ./digests { Algorithm }
import ./document
import ./evidence { Checksum, Clue }
import ./prose { Line, Prose }

// How a line refers to a release. Both are in lower case.
type Subject = address(Text) | file_name(Text)

pub type Checksums { clues: Map<Subject, List<Clue>> }

pub fn Checksums.new() -> Checksums { Checksums { clues: Map() } }

// A checksum is for the one release that's named on its line, or else on the line just above.
// `base` is the URL that links are relative to, and `place` says where the text was found.
pub fn Checksums.collect(edit self, text: Prose, base: Str, place: Str) {
  var subjects = List<Subject>()
  for line in text.lines {
    named = subjects_on(line, base)
    found = line.text.split_in(between_checksums).filter_map(parse_checksum)
    if not named.is_empty() or found.is_empty() { subjects = named }

    [subject] = subjects else continue
    for checksum in found {
      @clues.get_or_insert(subject, []).push(:published(checksum, place))
    }
  }
}

const between_checksums = ascii_set(" ()[]<>,;:=.\"'|")
const between_names = ascii_set(" ()[]<>,;*\"'|")

fn parse_checksum(word: Str) -> Checksum? {
  algorithm = try Algorithm.all.first_where(each => each.size * 2 == word.size)
  Checksum { algorithm, digest: try codec.from_hex(word) }
}

fn subjects_on(line: Line, base: Str) -> List<Subject> {
  var subjects = List<Subject>()
  for href in line.hrefs {
    release = release_at(base, href) else continue
    subjects.push_unique(:address(release.text().lower_ascii()))
  }

  if not subjects.is_empty() { return subjects }
  for word in line.text.split_in(between_names).filter(each => each.has('.')) {
    release = release_at(base, word.trim_end_chars(ascii_set(".:"))) else continue
    subjects.push_unique(
      if word.has('/') {
        :address(release.text().lower_ascii())
      } else {
        :file_name(release.file_name().lower_ascii())
      }
    )
  }

  subjects
}

fn release_at(base: Str, reference: Str) -> Address? {
  :address(at) = (try document.resolve(base, reference)).target else return none
  if at.is_release() { at } else { none }
}

// A checksum that's given for a bare file name only counts if no other release has that name.
pub fn Checksums.clues_for(self, release: Address, has_namesake: Bool) -> List<Clue> {
  by_address = @clues.get(:address(release.text().lower_ascii())) else []
  if has_namesake { return by_address }
  by_address + (@clues.get(:file_name(release.file_name().lower_ascii())) else [])
}
