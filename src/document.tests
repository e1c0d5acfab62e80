fn marked(link: Link) -> Text {
  match link.target {
    :address(found) => "[{found}]"
    :broken(text) => "[broken {text}]"
  }
}

fn rewrite(source: Str) -> Text {
  page(copy source.bytes, "http://www.moth.example:80/news/a.html").rewritten(marked).utf8_lossy()
}

test rewrite {
  `<a href=../index.html#top>`                 => `<a href=[moth.example/]#top>`
  `<a href="b.html#it's (new)">`               => `<a href="[moth.example/news/b.html]#it%27s%20%28new%29">`
  `<a href=" ?a=1&amp;b=2 ">`                  => `<a href="[moth.example/news/a.html?a=1&b=2]">`
  `<img src="gfx\my logo.gif">`                => `<img src="[moth.example/news/gfx/my%20logo.gif]">`
  `<img src="C:\www\a.gif"><a href="http://">` => `<img src="[broken C:/www/a.gif]"><a href="[broken http://]">`
  `<a href="//other.example">`                 => `<a href="[other.example/]">`
  `<base href="/v2/" target=main><a href=b>`   => `<base href="" target=main><a href=[moth.example/v2/b]>`
  `<base href=/v2/ target=main>`               => `<base href="" target=main>`
  `<p style="x: url(&quot;/a.gif&quot;)">`     => `<p style="x: url([moth.example/a.gif])">`
}

test "what doesn't name a file is left alone" {
  source =
    `<a href="#top"><a href=""><a href="MAILTO:a@b"><a href="javascript:go('a')"><img src="data:,">`
  expect rewrite(source) == source
}

test "a Latin-1 page keeps its bytes, and gets its header's charset after its doctype" {
  a_umlaut: [u8] = [0xe4]
  source = concat(["<!-- > --> <!DOCTYPE html>", a_umlaut, "<a href=", a_umlaut, ">"])
  expect page(source, "http://moth.example/", "iso-8859-1").rewritten(marked) == concat([
    `<!-- > --> <!DOCTYPE html><meta charset="iso-8859-1">`,
    a_umlaut,
    "<a href=[moth.example/%C3%A4]>",
  ])
}

test "a style sheet's links are relative to the sheet" {
  sheet = style_sheet(copy "@import 'b.css'; url(../a.gif)".bytes, "http://moth.example/css/a.css")
  expect sheet.rewritten(marked)
    == "@import '[moth.example/css/b.css]'; url([moth.example/a.gif])".bytes
}

test "rewriting any tangle of markup leaves only the new links" (pieces: List<u8>) {
  parts = [
    "<a ", "<base ", "href=", "style=", "url(", ")", "\"", "'", ">", "<style>", "x", " ", "#",
    "<!--", "-->", "<!",
  ]
  source = pieces.map(piece => parts[Int(piece) % parts.size]).join("") + "<a href=a>"
  saved = page(source.into_bytes(), "http://moth.example/", "utf-8").rewritten(_ => "new")
  expect page(saved, "http://moth.example/")
    .links()
    .all(link => link.url == "http://moth.example/new")
}
