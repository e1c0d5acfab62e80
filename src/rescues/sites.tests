// The captures and the mirrors that many of the rescues are made from.
import gzip
import ../fakes { Record, page }
import ../samples { described, zip }
import ./command { Mirrored }

pub const for_sale = "This domain is for sale."

pub fn filler(word_count: Int) -> Text { "<p>{"word ".repeat(word_count)}" }

pub fn front(links: Str) -> Record { page("/", -9, "<h1>Moth</h1>{links}") }

pub fn dust_page(after_link: Str = "") -> Record {
  page("/", 0, "Moth <a href=dust.zip>Dust</a> {after_link}")
}

pub fn moved(url: Str, offset: Int, location: Str) -> Record {
  Record { url, day: offset, status: 302, location }
}

pub fn refresh(url: Str, offset: Int, location: Str, words: Str = "") -> Record {
  page(url, offset, "<meta http-equiv=refresh content='0; url={location}'>{words}")
}

// Captures of one day, in which `start` leads by `steps` redirects to a page with this markup.
pub fn entrance(start: Str, offset: Int, steps: Int, markup: Str) -> List<Record> {
  var records = List<Record>(), url: Text = start
  for step in 0..steps {
    next = "/{offset}/step{step}.php"
    records.push(moved(url, offset, next))
    url = next
  }

  records + [page(url, offset, markup)]
}

pub fn withheld_zip(url: Str, offset: Int, ending: Str = "final") -> Record {
  Record { url, day: offset, body: zip(ending), archive_status: 404 }
}

pub fn compressed(record: Record, encoding: Str = "gzip", format: gzip.Format = :gzip) -> Record {
  Record { ..record, body: gzip.compress(record.body, format), encoding }
}

pub const own_script = "/dl.php?file=lamp.zip"

pub const scene_download = "http://scene.example/get.php?file=lamp.zip"

// Two files called dust.zip, of which `zip()` is the lost one.
pub fn two_dusts() -> Mirrored {
  [("dust.zip", zip("someone else's")), ("2003/DUST.ZIP", zip())]
}

pub fn lamp() -> Mirrored { [("lamp.zip", described())] }

// A day in the week around the festival.
pub type Offset = Int where -3 <= it <= 3
