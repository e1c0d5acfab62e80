// A page or a style sheet, with its links resolved as a browser would, ready to be rewritten.
import html
import url
import html/scan
import ./address { Address, legacy_text }
import ./references { Reference, References, Role }

// What a link leads to. A broken one, such as C:\site\a.gif, never worked on the web either.
pub type Target = address(Address) | broken(Text)

// `url` is absolute unless the link is broken. `fragment` is empty, or begins with #.
pub data Link { target: Target, url: Text, fragment: Text = "", role: Role = :visit }

pub fn Link.to(at: Address) -> Link { Link { target: :address(at), url: "http://{at}" } }

// A part of the source that's replaced in the saved copy.
data Edit { start: Int, end: Int, change: Change }
type Change = link(Link) | text(Text)

// `edits` are in order, and don't overlap.
pub type Document { pub readonly source: List<u8>, pub readonly base: Text, edits: List<Edit> }

pub fn style_sheet(take source: List<u8>, own_url: Str) -> Document {
  edits = link_edits(source, references.in_css(source), own_url)
  Document { source, base: own_url, edits }
}

// `charset` is the one in the page's HTTP header. A file has no headers, so it's put in the page.
pub fn page(take source: List<u8>, own_url: Str, charset: Str? = none) -> Document {
  References { links, bases } = references.in_page(source)

  var base: Text = own_url
  if bases.first() is some(first)
      and resolve(own_url, written(source, first)) is some(link)
      and link.target is :address(_) {
    base = link.url
  }

  // A base would send the rewritten links back to the lost site.
  var edits = link_edits(source, links, base)
  for tag in bases.filter(each => each.start < each.end) {
    emptied = if source[tag.start - 1] is '"' | '\'' { "" } else { `""` }
    edits.push(Edit { start: tag.start, end: tag.end, change: :text(emptied) })
  }

  if charset is some(name) and not source.starts_with("\u{feff}") {
    // A tag before the doctype would change how the page is laid out.
    start = after_doctype(source)
    edits.push(Edit {
      start,
      end: start,
      change: :text("<meta charset=\"{name.percent_encode()}\">"),
    })
  }

  edits.sort_by(each => each.start)
  Document { source, base, edits }
}

// Where a page's opening comments, XML declaration and doctype end.
pub fn after_doctype(source: [u8]) -> Int {
  var at: Size = 0
  loop {
    next = source.size - source[at..].trim_start().size
    if scan.markup_at(source, next) is not :comment { return at }
    at = scan.comment(source, next).end
  }
}

fn link_edits(source: [u8], found: [Reference], base: Str) -> List<Edit> {
  found.filter_map(reference => {
    link = Link { ..try resolve(base, written(source, reference)), role: reference.role }
    Edit { start: reference.start, end: reference.end, change: :link(link) }
  })
}

fn written(source: [u8], reference: Reference) -> Text {
  text = legacy_text(source[reference.start..reference.end])
  if not reference.has_entities { return text }

  // Quotes are left around the URL by `style="background: url(&quot;a.gif&quot;)"`.
  unescaped = html.unescape_attribute(text)
  if text.starts_with("&") { unescaped.trim_chars(ascii_set("\"'")) } else { unescaped }
}

// Returns none for what doesn't name a file: a place in the same page, or a mailto: and the like.
pub fn resolve(base: Str, reference: Str) -> Link? {
  cleaned = reference.trim().split_in(ascii_set("\t\r\n")).join("").replace("\\", "/")
  (location, place) = cleaned.cut('#')
  if location.is_empty() or has_other_scheme(location) { return none }

  if url.resolve(base, location.trim()) is some(absolute)
      and Address.parse(absolute) is some(found) {
    fragment = place.map(name => "#{name.percent_encode(keep: safe_in_fragment)}") else ""
    return Link { target: :address(found), url: absolute, fragment }
  }

  Link { target: :broken(location), url: location }
}

// These need no escaping in CSS or in an attribute, even one without quotes.
const safe_in_fragment = ascii_set_where(c => {
  c.is_letter() or c.is_digit() or c is '-' | '.' | '_' | '~' | '%' | '/' | ':' | '!'
})

fn has_other_scheme(location: Str) -> Bool {
  (scheme, some(_)) = location.cut(':') else return false
  is_scheme =
    scheme.size > 1 and scheme.bytes.all(c => c.is_letter() or c.is_digit() or c is '+' | '-')
  is_scheme and scheme.lower_ascii() is not "http" | "https" | "ftp" | "file"
}

pub fn Document.links(self) -> List<Link> {
  @edits.filter_map(each => if each.change is :link(link) { link } else { none })
}

// Where the page's `<meta>` refresh sends its visitors.
pub fn Document.refresh(self) -> Link? { @links().first_where(link => link.role == :refresh) }

// Returns the source with each link replaced by what `href_for` gives, which mustn't need escaping.
pub fn Document.rewritten(self, href_for: fn(Link) -> Text) -> List<u8> {
  var out = List<u8>(), done = 0
  for each in @edits {
    out.extend(@source[done..each.start])
    match each.change {
      :link(link) => out.extend(href_for(link) + link.fragment)
      :text(text) => out.extend(text)
    }

    done = each.end
  }

  out.extend(@source[done..])
  out
}
