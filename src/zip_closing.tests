import ./samples { packed, zip_of }

test "another record after a ZIP doesn't move its end, though it hides its directory" {
  own = zip_of([packed("dust.exe", "demo")])
  other = zip_of([packed("a")])
  expect own_end(own + other) == own.size
  expect last_directory_start(own) == own.find_bytes("PK\u{1}\u{2}")
  expect last_directory_start(own + other) == last_directory_start(other)
}
