// Lists the files in a ZIP, and unpacks small ones. A ZIP may hold anything, so whatever can't be
// read is just left out.
import crc
import gzip
import ./zip_closing

// One file, as the ZIP's directory describes it. `start` is where its own header is.
pub data Member {
  path: Text,
  is_encrypted: Bool,
  method: u16,
  crc: u32,
  size: Int,
  packed_size: Int,
  start: Int,
}

pub fn Member.file_name(self) -> Str {
  @path[@path.bytes.find_last_where(c => c is '/' | '\\').map(slash => slash + 1) else 0..]
}

// The bytes from 0x80 up, in code page 437.
const dos_characters: List<Char> = [
  "ÇüéâäàåçêëèïîìÄÅÉæÆôöòûùÿÖÜ¢£¥₧ƒ",
  "áíóúñÑªº¿⌐¬½¼¡«»░▒▓│┤╡╢╖╕╣║╗╝╜╛┐",
  "└┴┬├─┼╞╟╚╔╩╦╠═╬╧╨╤╥╙╘╒╓╫╪┘┌█▄▌▐▀",
  "αßΓπΣσµτΦΘΩδ∞φε∩≡±≥≤⌠⌡÷≈°∙·√ⁿ²■\u{a0}",
].join("").char_list()

// Reads bytes as UTF-8 if they're valid, and otherwise as DOS did.
pub fn dos_text(bytes: [u8]) -> Text {
  if bytes.utf8() is some(valid) { return valid }

  var text = ""
  for byte in bytes {
    text.push_char(if byte < 0x80 { Char(byte) } else { dos_characters[byte - 0x80] })
  }

  text
}

// A file that doesn't begin with a ZIP's member has none.
pub fn members(file: [u8]) -> List<Member> {
  if not has_at(file, 0, "PK\u{3}\u{4}") { return [] }

  var found = List<Member>(), at = zip_closing.last_directory_start(file) else return []
  while member_at(file, at) is some((member, next)) {
    found.push(member)
    at = next
  }

  found
}

fn has_at(file: [u8], at: Int, signature: [u8]) -> Bool {
  file.slice(at, at + signature.size) == signature
}

// Returns the directory's entry at this position, and where the next begins.
fn member_at(file: [u8], at: Int) -> (Member, Int)? {
  if not has_at(file, at, "PK\u{1}\u{2}") { return none }

  name_end = at + 46 + Int(try file.le16(at + 28))
  extra_end = name_end + Int(try file.le16(at + 30))
  [size, packed_size, start] = widened(
    [try file.le32(at + 24), try file.le32(at + 20), try file.le32(at + 42)],
    extra: try file.slice(name_end, extra_end),
  )

  member = Member {
    path: dos_text(file[at + 46..name_end]),
    is_encrypted: ((try file.le16(at + 8)) & 1) != 0,
    method: try file.le16(at + 10),
    crc: try file.le32(at + 16),
    size,
    packed_size,
    start,
  }

  (member, extra_end + Int(try file.le16(at + 32)))
}

// In ZIP64, a number that's all ones stands for the next one in the extra field of kind 1.
fn widened(numbers: [u32; 3], extra: [u8]) -> [Int; 3] {
  var wide = [Int(numbers[0]), Int(numbers[1]), Int(numbers[2])], at = 0
  while extra.le16(at) != 1 { at += 4 + Int(extra.le16(at + 2) else return wide) }

  at += 4
  for edit number in wide {
    if number != 0xffff_ffff { continue }
    number = zip_closing.wide_size(extra, at) else break
    at += 8
  }

  wide
}

const stored = 0
const deflated = 8

// Returns none if it's encrypted, damaged, too large, or neither stored nor deflated.
pub fn Member.unpack(self, file: [u8], max_size: Size) -> List<u8>? {
  // The limit holds whatever size the ZIP states.
  claim if result is some(contents) {
    contents.size <= max_size and crc.crc32(0, contents) == @crc and not @is_encrypted
  }

  if @is_encrypted or @size > max_size or not has_at(file, @start, "PK\u{3}\u{4}") { return none }

  first = @start + 30 + Int(try file.le16(@start + 26)) + Int(try file.le16(@start + 28))
  packed = try file.slice(first, first + @packed_size)
  contents: List<u8> = match @method {
    unzip.stored => copy packed
    unzip.deflated => gzip.decompress(packed, max_size, :raw, allow_trailing_data: true) catch _ {
      return none
    }
    else => return none
  }

  if contents.size == @size and crc.crc32(0, contents) == @crc { contents } else { none }
}
