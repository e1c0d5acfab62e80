// Decides whether what was downloaded for an address is the real thing.
import ./address { Address }
import ./capture { Flaw }
import ./document
import ./formats { Format }
import ./prose { Prose }
import ./stand_ins

pub data Download {
  body: List<u8>,
  content_type: Text = "",     // in lower case
  full_size: Int? = none,      // the size that the site itself gave
  is_truncated: Bool = false,  // the transfer broke off, or the archive says that its crawler's did
}

pub fn Download.is_short(self) -> Bool {
  @is_truncated or (@full_size is some(size) and @body.size < size)
}

pub fn Download.charset(self) -> Str? {
  (try @content_type.cut_text("charset=").1).cut(';').0.trim_chars(ascii_set("\"' "))
}

pub type Kind = page | style_sheet | text | binary(Format?)

// Servers often gave the wrong content type, so the bytes count for more.
pub fn kind_of(at: Address, download: Download) -> Kind {
  if formats.sniff(download.body) is some(format) { return :binary(format) }

  start = (download.body.strip_prefix("\u{feff}") else download.body).trim_start()
  if opens_page(start) or opens_page(start[document.after_doctype(start)..].trim_start()) {
    return :page
  }

  if start.first_items(1024).any(byte => byte < '\t') { return :binary(none) }
  if at.extension() == "css" or download.content_type.starts_with("text/css") {
    return :style_sheet
  }

  if download.content_type.contains("html") and expected(at) != :text { :page } else { :text }
}

const page_openings: List<Text> = [
  "<!doctype html", "<html", "<head", "<body", "<title", "<h1", "<frameset",
]

fn opens_page(start: [u8]) -> Bool {
  page_openings.any(opening => {
    start.starts_with_no_case_ascii(opening)
      and not (start.get(opening.size) is some(next) and next.is_letter())
  })
}

// Whether it could be a stand-in's markup, whatever its kind. A feed's titles aren't headings.
fn Download.may_be_markup(self) -> Bool {
  start = prose.decoded(@body.first_items(1024)).replace("\u{feff}", "")
  start.trim_start().starts_with("<") and not @content_type.contains("xml")
}

// What an address's extension promises.
type Expected = binary | text | anything

fn expected(at: Address) -> Expected {
  if at.is_release() { return :binary }
  match at.extension() {
    "gif" | "jpg" | "jpeg" | "png" | "bmp" | "ico" | "swf" | "wav" | "mid" | "class" => :binary
    "css" | "js" | "txt" | "nfo" | "diz" | "md5" => :text
    else => :anything
  }
}

fn may_be_page(at: Address) -> Bool { expected(at) == :anything }

// Whether a file of this kind, found at `landing`, could be what a link to `wanted` was for.
pub fn may_replace(wanted: Address, landing: Address, kind: Kind) -> Bool {
  match kind {
    :page => may_be_page(wanted)
    _ if not wanted.is_release() or landing.is_release() => true
    :binary(some(format)) => not format.is_picture()
    :binary(none) => expected(landing) == :anything
    :style_sheet | :text => false
  }
}

// Judges the bytes alone. That's all there is to a mirror file, and all that the front page's
// history goes by, since a dead refresh that names the group still shows whose the domain was.
pub fn flaw_in(at: Address, download: Download) -> Flaw? {
  // Nothing that's known to be short gets through, whatever it looks like.
  claim if download.is_truncated { result == :cut_off }
  claim if download.full_size is some(size) and download.body.size < size { result == :cut_off }

  // Nor does anything that's recognized as a stand-in or as half a file, whichever check comes
  // first.
  claim if result is none {
    match kind_of(at, download) {
      :page => may_be_page(at)
        and not embeds_parking_service(at, download.body)
        and not is_stand_in(prose.of_page(download.body))
      :style_sheet | :text => download.body.is_empty()
        or at.extension() == "js"
        or not is_stand_in(prose.of_plain_text(download.body))
      :binary(format) => if format is some(known) { known.is_whole(download.body) }
    }
  }

  claim if result is none and not download.body.is_empty() and download.may_be_markup() {
    not embeds_parking_service(at, download.body) and not is_stand_in(prose.of_page(download.body))
  }

  // A release is never a picture.
  claim if result is none and at.is_release() {
    formats.sniff(download.body) is not some(:gif | :png | :jpg)
  }

  if download.is_short() { :cut_off } else { content_flaw(at, download) }
}

// Judges a capture that's to be saved, for which it also matters how its `url` was spelled.
pub fn flaw_in_capture(at: Address, url: Str, download: Download) -> Flaw? {
  claim (result is none)
    == (flaw_in(at, download) is none and not is_dead_refresh(at, url, download))

  if flaw_in(at, download) is some(flaw) { return flaw }
  if is_dead_refresh(at, url, download) { :dead_redirect } else { none }
}

// Whether the capture of `url` is a page that only sends its visitors to another spelling of its
// own address. The two are saved as one file, so it would lead nowhere but to itself.
fn is_dead_refresh(at: Address, url: Str, download: Download) -> Bool {
  if kind_of(at, download) != :page or not prose.of_page(download.body).is_doorway() {
    return false
  }

  // The capture may be in another letter case than the address that it stands in for.
  document.page(download.body, url).refresh() is some(onward)
    and onward.target is :address(to)
    and (to == at or to == Address.parse(url))
    and address.spelling_of(onward.url) != address.spelling_of(url)
}

spec fn is_stand_in(said: Prose) -> Bool { stand_ins.is_parked(said) or stand_ins.is_error(said) }

fn content_flaw(at: Address, download: Download) -> Flaw? {
  body = download.body
  promised = expected(at)
  if body.is_empty() {
    return if promised == :text and download.full_size == 0 { none } else { :cut_off }
  }

  kind = kind_of(at, download)
  if kind == :page or download.may_be_markup() {
    if embeds_parking_service(at, body) { return :parked }
    if prose_flaw(prose.of_page(body)) is some(flaw) { return flaw }
  }

  match kind {
    :binary(none) => none
    :binary(some(format)) => {
      if format.is_picture() and at.is_release() { return :error_page }
      if format.is_whole(body) { none } else { :cut_off }
    }
    :page => {
      if promised != :anything { return :error_page }
      if download.full_size is none and stops_abruptly(body) { :cut_off } else { none }
    }
    :style_sheet | :text => {
      if promised == :binary and is_message(at, body) { return :error_page }
      if at.extension() == "js" { none } else { prose_flaw(prose.of_plain_text(body)) }
    }
  }
}

// Whether it's words, in any language. A tiny DOS program can look like those by chance.
fn is_message(at: Address, body: [u8]) -> Bool {
  body.is_ascii()
    or (at.extension() != "com" and body.has(' ') and body.all(c => c >= ' ' or c.is_space()))
}

fn prose_flaw(said: Prose) -> Flaw? {
  if stand_ins.is_parked(said) {
    :parked
  } else if stand_ins.is_error(said) {
    :error_page
  } else {
    none
  }
}

const parking_services: List<Text> = [
  "sedoparking.com", "sedo.com", "parkingcrew.net", "bodis.com", "above.com", "dan.com",
  "hugedomains.com", "domainsponsor.com", "afternic.com", "parked.com",
  "searchportal.information.com",
]

pub fn is_parking_service(at: Address) -> Bool {
  parking_services.any(service => ".{at.host}".ends_with(".{service}"))
}

// Many parked pages have no words of their own, just a frame or a script from the parking service.
fn embeds_parking_service(at: Address, page: [u8]) -> Bool {
  document.page(copy page, "http://{at}").links().any(link => {
    link.target is :address(target)
      and is_parking_service(target)
      and (link.role == :resource or prose.of_page(page).is_brief())
  })
}

// Hand-written pages often lack their closing tags, so that alone isn't enough. The page also has
// to stop inside a tag, or in the middle of a line of text.
fn stops_abruptly(page: [u8]) -> Bool {
  lower = page.lower_ascii()
  if lower.contains("</html") or lower.contains("</body") { return false }

  tail = lower.cut_last('>').1 else lower
  is_document = lower.contains("<html") or lower.contains("<body")
  tail.has('<') or (is_document and not tail.trim().is_empty() and not tail.ends_with("\n"))
}
