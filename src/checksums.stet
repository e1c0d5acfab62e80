// Collects the checksums that the group published, and works out which release each is for.
import ./address { Address }
import ./evidence { Checksum, Clue, Notice, Publication }
import ./prose { Line, Passage }
import ./releases { Releases }
import ./sections
import ./sums_file { SumsFile }
import ./tables { Row }

// How a line refers to a release, in lower case. `in_folder` is the file name at the end of a path
// that may be on a member's own disk.
type Subject = address(Text) | file_name(Text) | in_folder(Text)

// What a line refers to, each with the exact address, if the line gives just one spelling of it.
type Subjects = Map<Subject, Address?>

fn add_address(edit subjects: Subjects, release: Address) {
  edit spelling = subjects.get_or_insert(:address(release.text().lower_ascii()), release)
  if spelling != release { spelling = none }
}

pub type Checksums { releases: Releases, clues: Map<Subject, List<Clue>> }

pub fn Checksums.new(releases: Releases = Releases {}) -> Checksums {
  Checksums { releases, clues: Map() }
}

pub fn Checksums.is_empty(self) -> Bool { @clues.is_empty() }

pub fn Checksums.collect(edit self, passage: Passage) {
  Passage { said: text, base, url } = passage

  // Resolving links is slow, and most pages have no checksum.
  if text.lines.all(line => checksums_on(line).is_empty()) { return }

  linked = text.lines.flat_map(line => line.hrefs.map(href => @releases.linked(base, href)))
  place = Publication.page(url)
  for section in sections.cut(text, text.rows.filter(row => is_side_by_side(row, linked))) {
    var subjects = Subjects()
    for line in section.lines { subjects = @collect_line(line, subjects, base, place) }
  }
}

// Whether two of the row's cells link to different releases. `linked` has the release, if any, for
// each of the page's links.
fn is_side_by_side(row: Row, linked: [Address?]) -> Bool {
  by_cell = row.cells.map(cell => linked[cell.start.links..cell.end.links])
  firsts = by_cell.filter_map(links => try links.first_where(release => release is not none))
  firsts.size > 1
    and by_cell.any(links => links.any(release => release is some(other) and other != firsts[0]))
}

// A checksum is for the one release that's named on its line, or else on the line just above.
// Returns what's `above` the next line.
fn Checksums.collect_line(
  edit self,
  line: Line,
  take above: Subjects,
  base: Str,
  place: Publication,
) -> Subjects {
  named = subjects_on(line, base, @releases)
  found = checksums_on(line)
  if named.size > 1 { return Subjects() }

  subjects: Subjects = if named.is_empty() and not found.is_empty() { above } else { named }
  for checksum in found { @add(subjects, checksum, place) }
  subjects
}

fn Checksums.add(edit self, subjects: Subjects, checksum: Checksum, place: Publication) {
  for subject, address in subjects {
    @clues.get_or_insert(subject, []).push(:published(checksum, Notice { place, address }))
  }
}

pub fn Checksums.followed_by(take self, more: Checksums) -> Checksums {
  for subject, clues in more.clues { @clues.get_or_insert(subject, []).extend(clues) }
  self
}

// The checksums in a member's own list. The releases that were `reached` tell a size from a name
// that begins with a number.
pub fn Checksums.vouched(
  file: SumsFile,
  reached: [Address],
  releases: Releases = Releases {},
) -> Checksums {
  var on_record = Set<Subject>()
  for release in reached {
    on_record.add(:address(release.text().lower_ascii()))
    on_record.add(:file_name(release.release_name()))
  }

  var sums = Checksums(releases), subjects = Subjects()
  for line in file.lines {
    if line.printed is some(sum) {
      subjects = subjects_of_path(sum.name, file.base, releases)
      if sum.name_after_size() is some(rest)
          and not subjects.any((each, _) => on_record.has(each)) {
        subjects = subjects_of_path(rest, file.base, releases)
      }

      sums.add(subjects, sum.checksum, :checksums_file)
      if not subjects.is_empty() { continue }
    }

    for words in line.as_prose {
      subjects = sums.collect_line(words, subjects, file.base, :checksums_file)
    }
  }

  sums
}

// In a file's name, % and # are ordinary letters. But a member may also have typed a link.
fn subjects_of_path(path: Str, base: Str, releases: Releases) -> Subjects {
  var subjects = Subjects()
  for reference in [path.percent_encode(keep: "/"), copy path] {
    release = releases.linked(base, reference) else continue
    name = release.release_name()
    if path.has('/') or release.is_script() {
      add_address(edit subjects, release)
      subjects[:in_folder(name)] = none
    } else {
      subjects[:file_name(name)] = none
    }
  }

  subjects
}

const between_checksums = ascii_set(" ()[]<>,;:=.\"'|")
const between_names = ascii_set(" ()[]<>,;*\"'|")

fn checksums_on(line: Line) -> List<Checksum> {
  line.text.split_in(between_checksums).filter_map(Checksum.parse)
}

fn subjects_on(line: Line, base: Str, releases: Releases) -> Subjects {
  var subjects = Subjects()
  for href in line.hrefs {
    release = releases.linked(base, href) else continue
    add_address(edit subjects, release)
  }

  if not subjects.is_empty() { return subjects }
  for word in line.cased.split_in(between_names).filter(each => each.has('.')) {
    release = releases.linked(base, word.trim_end_chars(ascii_set(".:"))) else continue
    if word.has('/') or release.is_script() {
      add_address(edit subjects, release)
    } else {
      subjects[:file_name(release.release_name())] = none
    }
  }

  subjects
}

spec fn Checksums.given_for(self, subject: Subject) -> [Clue] { @clues.get(subject) else [] }

// A checksum that's given for a bare file name only counts if no other release has that name. A
// path's folders are ignored, unless the member's list also has the release's own path.
pub fn Checksums.clues_for(self, release: Address, has_namesake: Bool) -> List<Clue> {
  spec own = @given_for(:address(release.text().lower_ascii()))
  claim if has_namesake { result == own }
  claim if not has_namesake {
    file_name = release.release_name()
    named = own + @given_for(:file_name(file_name))
    result == named or result == named + @given_for(:in_folder(file_name))
  }

  by_address = @clues.get(:address(release.text().lower_ascii())) else []
  if has_namesake { return by_address }

  name = release.release_name()
  found = by_address + (@clues.get(:file_name(name)) else [])
  if by_address.any(clue => clue is :published(_, notice) and notice.place == :checksums_file) {
    return found
  }

  found + (@clues.get(:in_folder(name)) else [])
}
