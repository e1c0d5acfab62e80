// The binary formats whose own structure shows whether a file was cut off.
import ./zip_closing

// `rar4` is RAR 4 and those before it, with which RAR 5 shares only the start of its signature.
pub table Format | extension: Str {
  zip            | "zip"
  lha            | "lha"
  rar4           | "rar"
  rar5           | "rar"
  png            | "png"
  gif            | "gif"
  jpg            | "jpg"
  avi            | "avi"
}

pub fn Format.is_picture(self) -> Bool { self is :png | :gif | :jpg }

// The shortest patterns are for a file that was cut inside its signature.
pub fn sniff(file: [u8]) -> Format? {
  match file {
    ['P', 'K', 3] | ['P', 'K', 3, 4, ..] | ['P', 'K', '0', '0', 'P', 'K', ..] => :zip
    [_, _, '-', 'l', 'h', _, '-', ..] => :lha
    ['R', 'a', 'r', '!', 0x1a, 7] | ['R', 'a', 'r', '!', 0x1a, 7, 0, ..] => :rar4
    ['R', 'a', 'r', '!', 0x1a, 7, 1, ..] => :rar5
    [0x89, 'P', 'N', 'G', ..] => :png
    ['G', 'I', 'F', '8', ..] => :gif
    [0xff, 0xd8, 0xff, ..] => :jpg
    ['R', 'I', 'F', 'F', _, _, _, _, 'A', 'V', 'I', ..] => :avi
    else => none
  }
}

// Junk after the end is allowed, since many old tools added some.
pub fn Format.is_whole(self, file: [u8]) -> Bool {
  end = match self {
    :zip => zip_closing.own_end(file)
    :lha => lha_end(file)
    :rar4 => rar4_end(file)
    :rar5 => rar5_end(file)
    :png => png_end(file)
    :gif => gif_end(file)
    :jpg => jpeg_end(file)
    :avi => file.le32(4).map(size => Int(size) + 8)
  }

  end is some(size) and size <= file.size
}

// Each of these returns where the file should end, or none if it stops before that shows.

fn lha_end(file: [u8]) -> Int? {
  var at = 0
  while at < file.size and file[at] != 0 {
    level = try file.get(at + 20)
    header_size = if level == 2 { Int(try file.le16(at)) } else { Int(file[at]) + 2 }
    at += header_size + Int(try file.le32(at + 7))
  }

  at
}

fn rar4_end(file: [u8]) -> Int? {
  var at = 0
  while at < file.size {
    kind = try file.get(at + 2)
    header_size = Int(try file.le16(at + 5))
    if header_size < 7 { return none }
    has_data = ((try file.le16(at + 3)) & 0x8000) != 0
    at += header_size + if has_data { Int(try file.le32(at + 7)) } else { 0 }
    if kind == 0x7b { break }  // This closing block is optional.
  }

  at
}

fn rar5_end(file: [u8]) -> Int? {
  var at = 8
  loop {
    at += 4  // Each header begins with its checksum.
    header_size = try rar5_number(file, edit at)
    header_end = at + header_size
    kind = try rar5_number(file, edit at)
    flags = try rar5_number(file, edit at)
    _extra_area_size = if (flags & 1) != 0 { try rar5_number(file, edit at) } else { 0 }
    data_size = if (flags & 2) != 0 { try rar5_number(file, edit at) } else { 0 }
    at = header_end + data_size

    if kind == rar5_closing { return at }

    // All that follows is encrypted, so a cut only shows if it's inside one of the cipher's blocks,
    // or leaves no room for a header.
    if kind == rar5_encryption { return at + max(file.size - at, 32).round_up(16) }
  }
}

const rar5_encryption = 4
const rar5_closing = 5

// Reads up to ten bytes of seven bits each, the lowest first.
fn rar5_number(file: [u8], edit at: Int) -> Size? {
  var number = i128(0)
  for index in 0..10 {
    byte = try file.get(at)
    at += 1
    number += i128(byte & 0x7f) << (7 * index)
    if byte < 0x80 { return Size.of(try Int.of(number)) }
  }

  none
}

fn png_end(file: [u8]) -> Int? {
  var at = 8
  loop {
    is_last = (try file.slice(at + 4, at + 8)) == "IEND".bytes
    at += 12 + Int(try file.be32(at))
    if is_last { return at }
  }
}

fn gif_end(file: [u8]) -> Int? {
  var at = 13 + palette_size(try file.get(10))
  loop {
    match try file.get(at) {
      ';' => return at + 1
      '!' => at = try gif_data_end(file, at + 2)
      ',' => at = try gif_data_end(file, at + 11 + palette_size(try file.get(at + 9)))
      else => at += 1  // Browsers skip stray bytes between blocks too.
    }
  }
}

fn palette_size(flags: u8) -> Int {
  if flags < 0x80 { 0 } else { 6 << Int(flags & 7) }
}

fn gif_data_end(file: [u8], start: Int) -> Int? {
  var at = start
  loop {
    size = Int(try file.get(at))
    at += size + 1
    if size == 0 { return at }
  }
}

// The segments before the picture are skipped, because a thumbnail there has an end marker too.
fn jpeg_end(file: [u8]) -> Int? {
  var at = 2
  loop {
    match try file.be16(at) {
      0xffda => return at + 2 + (try file[at..].find_bytes([0xff, 0xd9]))
      0xffc0..=0xfffe => at += 2 + Int(try file.be16(at + 2))
      else => at += 1
    }
  }
}
