// The record that closes a ZIP, and says where its directory is. A file may have several, since a
// ZIP may be stored inside another, or be in the junk after it. The two searches here differ on
// that:
// - `own_end` decides whether a file is whole, so it mustn't be fooled. It goes back until a record
//   fits the file's own directory, and allows for the marker PK00.
// - `last_directory_start` is for looking inside a file. It trusts the last record, and doesn't
//   allow for the marker. So a ZIP can be whole and still show no members.

const signature = "PK\u{5}\u{6}"
const record_size = 22  // without the comment that follows

// Where the record's fields are, from its start.
const directory_size_at = 12
const directory_start_at = 16
const comment_size_at = 20

// In a ZIP64, a locator comes just before the closing record, and points to a wider record.
const locator_signature = "PK\u{6}\u{7}"
const locator_size = 20
const wide_record_at = 8  // in the locator

// In the wider record, whose size counts only what follows its heading.
const wide_size_at = 4
const wide_heading_size = 12
const wide_directory_start_at = 48

// PKZIP left this before the first member of some files.
const marker = "PK00"

// Where the file should end, or none if it stops before that shows.
pub fn own_end(file: [u8]) -> Int? {
  var record = file.size
  loop {
    record = try file[..record].find_last_bytes(signature)

    // The offsets may or may not count the marker.
    if closes(file, record)
        or (file.starts_with(marker) and closes(file[marker.size..], record - marker.size)) {
      return record + record_size + Int(try file.le16(record + comment_size_at))
    }
  }
}

// Whether this record is the file's own, because what it points to ends just before it.
fn closes(file: [u8], record: Int) -> Bool {
  if locator_before(file, record) is some(locator)
      and wide_size(file, locator + wide_record_at) is some(wide_record)
      and wide_record < record
      and file.le64(wide_record + wide_size_at)
        == u64.of(locator - wide_record - wide_heading_size) {
    return true
  }

  file.le32(record + directory_size_at) is some(directory_size)
    and file.le32(record + directory_start_at) is some(directory_start)
    and Int(directory_start) + Int(directory_size) == record
}

pub fn last_directory_start(file: [u8]) -> Int? {
  record = try file.find_last_bytes(signature)
  locator = locator_before(file, record) else return Int(try file.le32(record + directory_start_at))
  wide_record = try wide_size(file, locator + wide_record_at)
  wide_size(file, wide_record + wide_directory_start_at)
}

fn locator_before(file: [u8], record: Int) -> Int? {
  start = record - locator_size
  is_there = file.slice(start, start + locator_signature.size) == locator_signature.bytes
  if is_there { start } else { none }
}

// Reads one of ZIP64's sizes or positions.
pub fn wide_size(bytes: [u8], at: Int) -> Size? { Size.of(try Int.of(try bytes.le64(at))) }
