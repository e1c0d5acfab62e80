// The smallest file of each format that has its structure.
const golden = embed "golden/"

test "a whole file passes, even with junk after it, and a cut anywhere is noticed" {
  (name, file) = golden[each(0..golden.size)]
  format = sniff(file) else panic("each sample has a known format")
  expect name.ends_with(".{format.name}")
  expect format.is_whole(file)
  expect format == :rar or format.is_whole(concat([file, "\u{0}junk"]))

  // An old RAR has no closing block, so it can't show a cut that's exactly between two blocks.
  unnoticed: List<Int> = if format == :rar { [7, 20] } else { [] }
  for size in 1..file.size { expect format.is_whole(file[..size]) == unnoticed.has(size) }
}

test "any bytes get an answer" (format: Format, file: List<u8>) { _ = format.is_whole(file) }
