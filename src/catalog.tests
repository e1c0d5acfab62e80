import ./samples { at, day }

test "another case is used only if the exact address has no capture" {
  urls = ["http://www.moth.example:80/Logo.gif", "https://moth.example/logo.gif", "not a url"]
  catalog = Catalog(urls.map(url => Capture { url, taken: day(0) }))
  expect catalog.captures_of(at("/Logo.gif"), Tenure {}).map(listed => listed.url) == [urls[0]]
  expect catalog.captures_of(at("/LOGO.GIF"), Tenure {}).size == 2
  expect catalog.captures_of(at("/"), Tenure {}).is_empty()
}
