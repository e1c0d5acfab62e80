import ./samples { at }

fn spelled(url: Str) -> Text? { Address.parse(url).map(address => address.text()) }

test spelled {
  "http://moth.example"                       => "moth.example/"
  "HTTPS://WWW.Moth.Example:443/index.html#a" => "moth.example/"
  "http://moth.example:80/a/../%7Eann/"       => "moth.example/~ann/"
  "http://moth.example:8080/Myindex.html"     => "moth.example:8080/Myindex.html"
  "http://moth.example/my demo.zip"           => "moth.example/my%20demo.zip"
  "http://moth.example/p%E4iv%e4"             => "moth.example/p%C3%A4iv%C3%A4"
  "http://moth.example/päivä"                 => "moth.example/p%C3%A4iv%C3%A4"
  "http://moth.example/?q=a+b&r=%26"          => "moth.example/?q=a%20b&r=%26"
  "ftp://ftp.moth.example/100%.zip"           => "ftp.moth.example/100%25.zip"
  "mailto:ann@moth.example"                   => none
  "news.html"                                 => none
}

fn is_on(url: Str, front_page: Str) -> Bool {
  at(url).is_on_site(parse_front_page(front_page) else panic("the front page is valid"))
}

test is_on {
  "/a/b.html", "www.moth.example"                        => true
  "http://files.moth.example/a", "moth.example"          => true
  "http://mammoth.example/", "moth.example"              => false
  "/~ann", "moth.example/~ann"                           => true
  "/~ann/a.html", "moth.example/~ann/main.html"          => true
  "/~anna/a.html", "moth.example/~ann"                   => false
  "http://files.moth.example/~ann/", "moth.example/~ann" => false
}

test "a release is known by its extension" {
  expect at("/files/DUST.ZIP").is_release() and at("/dust.lha?mirror=2").is_release()
  expect not at("/zip").is_release() and not at("http://example.com").is_release()
}

fn script_file(url: Str) -> Text? {
  if at(url).is_script() { at(url).as_file().path } else { none }
}

test script_file {
  "/dl.php?file=demos/lamp.zip"                       => "/dl.php/lamp.zip"
  "/file.php?file=/parties/2003/LAMP.ZIP&fileinfo"    => "/file.php/LAMP.ZIP"
  "/?id=3&url=ftp%3A%2F%2Fscene.example%2Fmy+lamp.xm" => "/my%20lamp.xm"
  "/get/?f=demos%5Clamp.zip&from=http://scene.com"    => "/get/lamp.zip"
  "/dl.php?id=3"                                      => none
  "/dl.php?a=lamp.zip&b=ash.zip"                      => none
  "/dl.php?a=lamp.zip&b=lamp.zip"                     => none
  "/dl.php?file=lamp.zip.txt&in=lamp.zip/"            => none
  "/dl.php?lamp.zip&ash.zip=1"                        => none
  "/dl.exe?file=lamp.zip"                             => none
}
