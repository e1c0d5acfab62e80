const demos = "https://mirror.example/demos/"

fn index_of(url: Url, listings: [(Str, Str)]) -> Index {
  by_url = Map.of(listings, ((folder, markup)) => ("{demos}{folder}", web.reply(200, markup)))
  with Http = web.FakeHttp { by_url } { Mirror { server: remote.client(url, 0s) }.index() }
}

test "the listings are read downward, and nowhere else" {
  url: Url = each("https://mirror.example/demos", "https://mirror.example/demos/")
  found = index_of(url, [
    (
      "",
      "<a href=../><a href=?C=M><a href=/x.zip><a href=//other.example/y.zip><a href=2003/><a href=private/><a href=DUST.ZIP>",
    ),
    ("2003/", "<a href=/demos/><a href=./><a href=dust.zip><a href=dust.zip><a href='ash v2.lha'>"),
  ])
  expect found.keys() == ["dust.zip", "ash v2.lha"]
  expect found["dust.zip"] == ["{demos}DUST.ZIP", "{demos}2003/dust.zip"]
  expect found["ash v2.lha"] == ["{demos}2003/ash%20v2.lha"]
}

test "a folder that holds itself isn't followed for ever" {
  again = "<a href=a/><a href=dust.zip>"
  found = index_of("https://mirror.example/demos/", [
    ("", again),
    ("a/", again),
    ("a/a/", again),
    ("a/a/a/", again),
  ])
  expect found["dust.zip"].size == 3
}

test "a wrong address isn't taken for an empty mirror" {
  expect index_of("https://mirror.example/demos/", []) fails remote.Outage { .. }
}
