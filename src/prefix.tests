import ./samples { at }

fn begins(typed: Str, url: Str) -> Bool? { Prefix.parse(typed)?.begins(at(url)) }

test begins {
  "/forum/", "/forum/"                     => true
  "/forum/", "/Forum/t.php?id=1"           => true
  "/forum/", "/forum"                      => false
  "/forum/", "/old/forum/"                 => false
  "/FORUM", "/forums.html"                 => true
  "/PÄIVÄ", "/p%E4iv%E4kirja"              => true
  "/%7Emoth/", "/~moth/a"                  => true
  "/old board/", "/old%20board/a.html"     => true
  "/old ", "/old%20board/"                 => true
  "/old ", "/older.html"                   => false
  "/old+board/", "/old%20board/"           => false
  "/100%", "/100%25.zip"                   => true
  "/a%", "/a%20b"                          => false
  "/a/", "/a%2Fb"                          => false
  "/a/../forum/#top", "/forum/t.php"       => true
  `/forum\old`, "/forum/old.html"          => true
  "/index.php?page=guestbook", "/index.php?page=Guestbook&start=20" => true
  "/index.php?page=guestbook", "/index.php?start=20&page=guestbook" => false
  "/?q=old board", "/?q=old+board"         => true
  "/?to=/forum/", "/?to=%2Fforum%2F1"      => true
  "/?q=a&", "/?q=a%26b"                    => false
  "/index.php?", "/index.php?page=news"    => true
  "/index.php?", "/index.php"              => false
  "/index.html?page=g", "/?page=guestbook" => true
  "/INDEX.HTML?page=g", "/index.html?page=guestbook" => true
  "/index.html?page=g", "/INDEX.HTML?page=guestbook" => true
  "/forum/index.html", "/forum/t.php"      => true
  "/forum/index", "/forum/index.html"      => false
  "/\t[", "/"                              => false
  "forum/", "/forum/"                      => none
  "", "/"                                  => none
  "http://moth.example/forum/", "/forum/"  => none
}

test "a name begins with each of its starts, however it's escaped" (start: Text, rest: Text) {
  before = each("/a", "/a?b=")
  escaped = "{start}{rest}".bytes.map(byte => "%{Int(byte).hex(2)}").join("")
  expect begins("{before}{start.upper_ascii().percent_encode()}", "{before}{escaped}") == true
  expect begins("{before}{escaped}x", "{before}{start.percent_encode()}") == false
}
