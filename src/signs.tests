import ./samples { Packed, packed, zip_of }

fn is_named(path: Str, text: Str, group: Str) -> Bool {
  sign = sign_of(zip_of([packed("dust.exe", "Moth"), packed(path, text)]), [], group)
  expect sign is none or sign == :name_in(path)
  sign is not none
}

test is_named {
  "file_id.diz", "Dust by MOTH!", "Moth"          => true
  `Dust\File_Id.Diz`, "Dust/moth", "Moth"         => true
  "file_id.diz", "Dust by Mothership", "Moth"     => false
  "file_id.diz", "MÖLKKY", "Mölkky"               => true
  "file_id.diz", "by Night\r\nMoth", "Night Moth" => true
  "file_id.diz", "see www.moth.example", "Moth"   => true
  "old_file_id.diz", "Moth", "Moth"               => false
  "file_id.diz/moth.txt", "Moth", "Moth"          => false
  "readme.nfo", "greets to Moth", "Moth"          => false
  "docs/moth-dust.NFO", "", "Moth"                => true
  "night_moth.nfo", "", "Night Moth"              => true
  "mammoth.nfo", "", "Moth"                       => false
  "moth/readme.nfo", "", "Moth"                   => false
  `moth\readme.nfo`, "", "Moth"                   => false
  "moth.nfo/", "", "Moth"                         => false
  "readme.nfo", "", "NFO"                         => false
}

test "text and names that aren't UTF-8 are code page 437" {
  name: List<u8> = [0x4d, 0x94, 0x6c, 0x6b, 0x6b, 0x79]
  file = each(packed("file_id.diz", concat([[0xdb], name, [0xdb]])), packed(concat([name, ".nfo"])))
  expect sign_of(zip_of([file]), [], "Mölkky") is not none
}

test "a file_id.diz may have 65,536 bytes, and no more" {
  size = each(65_536, 65_537)
  file = Packed { ..packed("file_id.diz", "Moth".pad_end(size)), method: each(0, 8) }
  expect (sign_of(zip_of([file]), [], "Moth") is not none) == (size == 65_536)
}

test "a file_id.diz that shows nothing doesn't hide another sign" {
  locked = Packed { ..packed("file_id.diz", "Moth"), flags: 1 }
  (other, path) = each(
    (packed("a/file_id.diz", "Moth"), "a/file_id.diz"),
    (Packed { ..packed("moth.nfo"), flags: 1 }, "moth.nfo"),
  )
  expect sign_of(zip_of(each([locked, other], [other, locked])), [], "Moth") == :name_in(path)
}
