// The smallest file of each format that has its structure.
const golden = embed "golden/"

test "a whole file passes, even with junk after it, and a cut anywhere is noticed" {
  (name, file) = golden[each(0..golden.size)]
  format = sniff(file) else panic("each sample has a known format")
  expect name.ends_with(".{format.extension}")
  expect format.is_whole(file)
  expect format == :rar4 or format.is_whole(concat([file, "\u{0}junk"]))

  // An old RAR has no closing block, so it can't show a cut that's exactly between two blocks.
  unnoticed: List<Int> = if format == :rar4 { [7, 20] } else { [] }
  for size in 1..file.size { expect format.is_whole(file[..size]) == unnoticed.has(size) }
}

test "any bytes get an answer" (format: Format, file: List<u8>) { _ = format.is_whole(file) }

const rar5_signature: [u8] = "Rar!\u{1a}\u{7}\u{1}\u{0}".bytes

expect sniff(rar5_signature) == :rar5 and Format.rar5.extension == "rar"

test "so do any after the start of a RAR 5 or a marked ZIP" (rest: List<u8>) {
  _ = Format.rar5.is_whole(concat([rar5_signature, rest]))
  _ = Format.zip.is_whole(concat(["PK00PK\u{6}\u{7}", rest, "PK\u{5}\u{6}", rest]))
}

test "a RAR 5 that states an impossible size isn't whole" {
  size = concat([List.filled(each(7..12), u8(0xff)), [0x7f]])
  closing: [u8] = [0, 0, 0, 0, 3, 5, 4, 0]
  expect not Format.rar5.is_whole(concat([rar5_signature, [0, 0, 0, 0, 14, 2, 2], size, closing]))
}

test "a RAR 5 whose headers are encrypted is taken for whole if its cipher's blocks are" {
  start = concat([rar5_signature, [0, 0, 0, 0, 21, 4, 0, 0, 0, 15], [0x5a; 16]])
  passing = List
    .filled_by(70, size => size)
    .filter(size => { Format.rar5.is_whole(start + List.filled(size, u8(0xa5))) })

  expect passing == [32, 48, 64]
}
