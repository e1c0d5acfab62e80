// Sample values that the tests of several modules share.
import codec
import crc
import gzip
import sha256
import ./address { Address }
import ./digests { Algorithm }

pub fn at(url: Str) -> Address {
  Address.parse(if url.starts_with("/") { "http://moth.example{url}" } else { url })
    else panic("a sample address is valid")
}

// The festival is on day 0, which is noon on 2003-04-19.
pub fn day(offset: Int) -> Moment { Moment.from_seconds(1_050_753_600) + 24h * offset }

// The outline of a zip, of about 4 KB. Two with different endings have the same first half.
pub fn zip(ending: Str = "final") -> List<u8> {
  var file = concat(["PK\u{3}\u{4}", "demo".repeat(1000), ending])
  directory_at = u32(file.size)
  file.extend("PK\u{5}\u{6}")
  file.grow_by(12, 0)
  file.put_le32(directory_at)
  file.put_le16(0)
  file
}

// A file to put in a ZIP. It's deflated if its `method` is 8.
pub data Packed {
  name: List<u8>,
  contents: List<u8>,
  method: u16 = 8,
  flags: u16 = 0,
  stated_size: u32? = none,
  stated_crc: u32? = none,
}

pub fn packed(name: [u8], contents: [u8] = "") -> Packed { Packed { name, contents } }

// A real ZIP. If it's given a `size`, its comment brings it up to that.
pub fn zip_of(files: [Packed], size: Int? = none, marker: Str = "") -> List<u8> {
  var zipped = concat([marker]), directory = List<u8>()
  for file in files {
    body = if file.method == 8 { gzip.compress(file.contents, :raw) } else { copy file.contents }
    header = concat([
      u16(20).le_bytes(),
      file.flags.le_bytes(),
      file.method.le_bytes(),
      [0; 4],
      (file.stated_crc else crc.crc32(0, file.contents)).le_bytes(),
      u32(body.size).le_bytes(),
      (file.stated_size else u32(file.contents.size)).le_bytes(),
      u32(file.name.size).le_bytes(),
    ])

    start = u32(zipped.size).le_bytes()
    directory.extend(concat(["PK\u{1}\u{2}", [20, 0], header, [0; 10], start, file.name]))
    zipped.extend(concat(["PK\u{3}\u{4}", header, file.name, body]))
  }

  count = u16(files.size).le_bytes()
  place = concat([u32(directory.size).le_bytes(), u32(zipped.size).le_bytes()])
  zipped.extend(concat([directory, "PK\u{5}\u{6}", [0; 4], count, count, place]))

  padding = size.map(total => total - zipped.size - 2) else 0
  zipped.put_le16(u16(padding))
  zipped.grow_by(padding, ' ')
  zipped
}

// Seven bits to a byte, the lowest first.
fn rar_number(number: Size) -> List<u8> {
  if number < 128 { [u8(number)] } else { [u8(128 + number % 128)] + rar_number(number / 128) }
}

fn rar_header(fields: [u8]) -> List<u8> {
  sized = concat([rar_number(fields.size), fields])
  concat([crc.crc32(0, sized).le_bytes(), sized])
}

// A RAR 5 that stores these files. Each has a time in its header's extra area.
pub fn rar_of(files: [List<u8>]) -> List<u8> {
  var rar = concat(["Rar!", [0x1a, 7, 1, 0], rar_header([1, 0, 0])])
  for index, file in files {
    (size, name) = (rar_number(file.size), "{index}.exe")
    about = concat([[0], size, [0, 0, 0], rar_number(name.size), name, [6, 3, 3, 0, 0, 0, 0]])
    rar.extend(concat([rar_header(concat([[2, 3, 7], size, about])), file]))
  }

  rar + rar_header([5, 4, 0])
}

pub const dot_gif: [u8] = embed "golden/dot.gif"

// A ZIP with a file_id.diz.
pub fn described(text: [u8] = "Dust by Moth", size: Int? = none) -> List<u8> {
  zip_of([packed("file_id.diz", text)], size)
}

// A disk that's blank, apart from the title in its directory.
pub fn disk_image(size: Size, directory_at: Size, title: Str) -> List<u8> {
  var image = concat([List.filled(directory_at, u8(0)), title])
  image.grow_to(size, 0)
  image
}

pub fn hex_md5(body: [u8]) -> Text { codec.hex(Algorithm.md5.digest(body)) }

pub fn hex_sha256(body: [u8]) -> Text { codec.hex(sha256.sha256(body)) }
