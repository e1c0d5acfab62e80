import url
import ./samples { at }

fn placed(path: Str, kind: Kind) -> Text {
  var layout = Layout()
  whole = layout.place(at(path), kind)
  whole.trim_prefix("site/moth.example/")
}

test placed {
  "/", :page                    => "index.html"
  "/~ann/News.HTM", :page       => "~ann/News.HTM"
  "/news.php?id=3", :page       => "news_id_3.php.html"
  "/style", :style_sheet        => "style.css"
  "/get.php?1", :binary(:zip)   => "get_1.php.zip"
  "/a%2F..%2F..%2Fb/%00", :text => "a_.._.._b/_"
  "/.git//aux.txt", :text       => "_.git/_/_aux.txt"
}

table Name    | text: Str {
  lower       | "a"
  upper       | "A"
  underscored | "a_"
  spaced      | "a%20"
  numbered    | "a~2"
  empty       | ""
}

test "no two files clash, and each can link to every other" (addresses: List<List<Name>>) {
  var layout = Layout(), paths = List<Text>()
  for names in addresses {
    path = layout.place(at("/" + names.map(name => name.text).join("/")), :text)
    for other in paths {
      (a, b) = ("{path}/".lower_ascii(), "{other}/".lower_ascii())
      expect not a.starts_with(b) and not b.starts_with(a)
      expect url.resolve("file:///out/{path}", href(path, other)) == "file:///out/{other}"
    }

    paths.push(path)
  }
}

test href {
  "site/a/b.html", "site/a/b.html" => "b.html"
  "site/a/b.html", "gaps/1.html"   => "../../gaps/1.html"
  "index.html", "site/a/b.html"    => "site/a/b.html"
}
