// The binary formats whose own structure shows whether a file was cut off.

// A case's name is the format's usual extension.
pub type Format = zip | lha | rar | png | gif | jpg | avi

pub fn Format.is_picture(self) -> Bool { self is :png | :gif | :jpg }

pub fn sniff(file: [u8]) -> Format? {
  match file {
    ['P', 'K', 3, 4, ..] => :zip
    [_, _, '-', 'l', 'h', _, '-', ..] => :lha
    ['R', 'a', 'r', '!', 0x1a, 7, 0, ..] => :rar
    [0x89, 'P', 'N', 'G', ..] => :png
    ['G', 'I', 'F', '8', ..] => :gif
    [0xff, 0xd8, 0xff, ..] => :jpg
    ['R', 'I', 'F', 'F', _, _, _, _, 'A', 'V', 'I', ..] => :avi
    else => none
  }
}

// Junk after the end is allowed, since many old tools added some.
pub fn Format.is_whole(self, file: [u8]) -> Bool {
  end = match self {
    :zip => zip_end(file)
    :lha => lha_end(file)
    :rar => rar_end(file)
    :png => png_end(file)
    :gif => gif_end(file)
    :jpg => jpeg_end(file)
    :avi => file.le32(4).map(size => Int(size) + 8)
  }

  end is some(size) and size <= file.size
}

// Each of these returns where the file should end, or none if it stops before that shows.

fn zip_end(file: [u8]) -> Int? {
  record = try file.find_last_bytes("PK\u{5}\u{6}")
  directory_end = Int(try file.le32(record + 12)) + Int(try file.le32(record + 16))

  // Otherwise the record belongs to another zip that's stored inside this one.
  is_zip64 = file.slice(record - 20, record - 16) == "PK\u{6}\u{7}".bytes
  if directory_end == record or is_zip64 { record + 22 } else { none }
}

fn lha_end(file: [u8]) -> Int? {
  var at = 0
  while at < file.size and file[at] != 0 {
    level = try file.get(at + 20)
    header_size = if level == 2 { Int(try file.le16(at)) } else { Int(file[at]) + 2 }
    at += header_size + Int(try file.le32(at + 7))
  }

  at
}

fn rar_end(file: [u8]) -> Int? {
  var at = 0
  while at < file.size {
    kind = try file.get(at + 2)
    header_size = Int(try file.le16(at + 5))
    if header_size < 7 { return none }
    has_data = ((try file.le16(at + 3)) & 0x8000) != 0
    at += header_size + if has_data { Int(try file.le32(at + 7)) } else { 0 }
    if kind == 0x7b { break }  // This closing block is optional.
  }

  at
}

fn png_end(file: [u8]) -> Int? {
  var at = 8
  loop {
    is_last = (try file.slice(at + 4, at + 8)) == "IEND".bytes
    at += 12 + Int(try file.be32(at))
    if is_last { return at }
  }
}

fn gif_end(file: [u8]) -> Int? {
  var at = 13 + palette_size(try file.get(10))
  loop {
    match try file.get(at) {
      ';' => return at + 1
      '!' => at = try gif_data_end(file, at + 2)
      ',' => at = try gif_data_end(file, at + 11 + palette_size(try file.get(at + 9)))
      else => at += 1  // Browsers skip stray bytes between blocks too.
    }
  }
}

fn palette_size(flags: u8) -> Int {
  if flags < 0x80 { 0 } else { 6 << Int(flags & 7) }
}

fn gif_data_end(file: [u8], start: Int) -> Int? {
  var at = start
  loop {
    size = Int(try file.get(at))
    at += size + 1
    if size == 0 { return at }
  }
}

// The segments before the picture are skipped, because a thumbnail there has an end marker too.
fn jpeg_end(file: [u8]) -> Int? {
  var at = 2
  loop {
    match try file.be16(at) {
      0xffda => return at + 2 + (try file[at..].find_bytes([0xff, 0xd9]))
      0xffc0..=0xfffe => at += 2 + Int(try file.be16(at + 2))
      else => at += 1
    }
  }
}
