// Parses the --checksums file, which may have lines as sha256sum prints them and any that a page
// may. Which release a line is for depends on what the crawl reaches, so that's left to
// `Checksums.vouched`.
import ./address { legacy_text }
import ./evidence { Checksum }
import ./prose { Line }

// Its paths are relative to the URL `base`.
pub data SumsFile { base: Text, lines: List<SumsLine> }

// A line is read `as_prose` if it isn't `printed` in sha256sum's way, or that names no release.
pub data SumsLine { printed: PrintedSum?, as_prose: List<Line> }

pub data PrintedSum { checksum: Checksum, name: Text }

pub fn SumsFile.parse(file: [u8], base: Str) -> SumsFile {
  SumsFile { base, lines: (file.strip_prefix("\u{feff}") else file).lines().map(parse_line) }
}

fn parse_line(written: [u8]) -> SumsLine {
  printed = parse_printed(legacy_text(written))

  // A name with no extension may be a release's and then a remark, as in "dust.zip (final)".
  is_plain = printed is some(sum) and has_extension(sum.name)
  SumsLine { printed, as_prose: if is_plain { [] } else { prose.of_plain_text(written).lines } }
}

// sha256sum begins a line with a backslash if it doubled one in the name.
fn parse_printed(line: Str) -> PrintedSum? {
  (first, rest) = line.trim().trim_prefix("\\").cut(' ')
  marked = try rest
  name =
    (try (marked.strip_prefix(" ") else marked.strip_prefix("*"))).trim_start_chars(ascii_set(" *"))

  // A table may have a column for each algorithm.
  if Checksum.parse(name.cut(' ').0) is not none { return none }
  PrintedSum {
    checksum: try Checksum.parse(first),
    name: name.replace(`\\`, "/").replace(`\`, "/"),
  }
}

fn has_extension(name: Str) -> Bool {
  name.cut_last('.').1 is some(end) and not end.is_empty() and end.bytes.all(c => c.is_letter())
}

// The rest of the name, if it begins with what may be a size.
pub fn PrintedSum.name_after_size(self) -> Str? {
  (first, rest) = @name.cut(' ')
  if first.bytes.all(c => c.is_digit()) { (try rest).trim_start() } else { none }
}
