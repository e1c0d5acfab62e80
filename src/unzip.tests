import ./samples { Packed, packed, zip_of }

// Python's zipfile wrote these. One gives each file's sizes after its bytes, and one is a ZIP64.
const streamed: [u8] = embed "golden/streamed.zip"
const wide: [u8] = embed "golden/wide.zip"

fn unpacked(file: [u8], max_size: Size = 100) -> List<Text?> {
  members(file).map(member => member.unpack(file, max_size).map(bytes => dos_text(bytes)))
}

test "another tool's ZIPs are read" {
  file = each(streamed, wide)
  expect members(file).map(member => member.path) == ["dust.exe", "Dust/FILE_ID.DIZ"]
  expect unpacked(file) == ["MZ", "Dust by Moth"]
}

expect dos_text([0x7e, 0x80, 0x9f, 0xa0, 0xdb, 0xe1, 0xff]) == "~Çƒá█ß\u{a0}"

test "names are UTF-8 or else code page 437, with either slash" {
  file = zip_of([packed("a/Mölkky"), packed(concat([`a\M`, [0x94], "lkky"])), packed("Mölkky")])
  expect members(file).map(member => Text(member.file_name())) == ["Mölkky", "Mölkky", "Mölkky"]
}

test "a file that's encrypted, damaged or packed another way is listed, and isn't unpacked" {
  sound = Packed { ..packed("a", "Moth"), method: each(0, 8) }
  spoiled = each(
    Packed { ..sound, flags: 1 },
    Packed { ..sound, method: 6 },
    Packed { ..sound, stated_crc: 0 },
    Packed { ..sound, stated_size: 3 },
  )
  expect unpacked(zip_of([spoiled, sound])) == [none, "Moth"]
}

test "the limit is exact, whatever size the ZIP states" {
  (size, method) = (each(100, 101), each(u16(0), 8))
  file = Packed { ..packed("a", "a".repeat(size)), method, stated_size: each(u32(size), 100) }
  expect (unpacked(zip_of([file]))[0] is none) == (size > 100)
}

test "only a ZIP has members, and not a file that holds one" {
  expect members(concat(["MZ", streamed])).is_empty() and members("PK").is_empty()
}

test "no changed byte or cut stops the reader, or changes what's unpacked" {
  whole = each(streamed, wide)
  for at in 0..whole.size {
    expect unpacked(whole[..at]).all(text => text is none | some("MZ" | "Dust by Moth"))
    for byte in [u8(0), 1, 0x7f, 0xff] {
      var file = copy whole
      file[at] = byte
      expect unpacked(file).all(text => text is none | some("MZ" | "Dust by Moth"))
    }
  }
}
