import ./samples { at }

fn spelled(url: Str) -> Text? { Address.parse(url).map(address => address.text()) }

test spelled {
  "http://moth.example"                       => "moth.example/"
  "HTTPS://WWW.Moth.Example:443/index.html#a" => "moth.example/"
  "http://moth.example:80/a/../%7Eann/"       => "moth.example/~ann/"
  "http://moth.example:8080/Myindex.html"     => "moth.example:8080/Myindex.html"
  "http://moth.example/my demo.zip"           => "moth.example/my%20demo.zip"
  "http://moth.example/p%E4iv%e4"             => "moth.example/p%C3%A4iv%C3%A4"
  "http://moth.example/päivä"                 => "moth.example/p%C3%A4iv%C3%A4"
  "http://moth.example/?q=a+b&r=%26"          => "moth.example/?q=a%20b&r=%26"
  "ftp://ftp.moth.example/100%.zip"           => "ftp.moth.example/100%25.zip"
  "mailto:ann@moth.example"                   => none
  "news.html"                                 => none
}

fn is_on(url: Str, front_page: Str) -> Bool {
  at(url).is_on_site(parse_front_page(front_page) else panic("the front page is valid"))
}

test is_on {
  "/a/b.html", "www.moth.example"                        => true
  "http://files.moth.example/a", "moth.example"          => true
  "http://mammoth.example/", "moth.example"              => false
  "/~ann", "moth.example/~ann"                           => true
  "/~ann/a.html", "moth.example/~ann/main.html"          => true
  "/~anna/a.html", "moth.example/~ann"                   => false
  "http://files.moth.example/~ann/", "moth.example/~ann" => false
}

test "a release is known by its extension" {
  expect at("/files/DUST.ZIP").is_release() and at("/dust.lha?mirror=2").is_release()
  expect not at("/zip").is_release() and not at("http://example.com").is_release()
}
