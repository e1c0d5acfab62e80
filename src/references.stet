// Finds where a page or a style sheet names other files. This works on bytes, so that a page in any
// encoding that extends ASCII can be rewritten with the rest of it left exactly as it was.
import html/scan

// How a reference is used: a visitor goes there or is sent there, or it's loaded as a picture or as
// something else.
pub type Role = visit | refresh | picture | resource

// A URL as it's written at `start..end`.
pub data Reference { start: Int, end: Int, role: Role, has_entities: Bool = false }

// `bases` are the URLs of the page's `<base>` tags.
pub data References { links: List<Reference> = [], bases: List<Reference> = [] }

const blank = ascii_set(" \t\r\n\u{c}")
const quotes = ascii_set("\"'")

// What an attribute's value holds.
type Syntax = url(Role) | base | css | source_set | refresh

// `purpose` is a meta tag's http-equiv, or a param's name.
table syntax_of(tag: Str, attribute: Str, purpose: Str) -> Syntax? {
  "base"                      | "href"                          | _                              => :base
  "a" or "area"               | "href"                          | _                              => :url(:visit)
  "form"                      | "action"                        | _                              => :url(:visit)
  "frame" or "iframe"         | "src"                           | _                              => :url(:visit)
  "img" or "image" or "input" | "src" or "lowsrc"               | _                              => :url(:picture)
  "video"                     | "poster"                        | _                              => :url(:picture)
  "img" or "source"           | "srcset"                        | _                              => :source_set
  "object"                    | "data"                          | _                              => :url(:resource)
  "param"                     | "value"                         | "movie" or "src" or "filename" => :url(:resource)
  "meta"                      | "content"                       | "refresh"                      => :refresh
  _                           | "src" or "href" or "background" | _                              => :url(:resource)
  _                           | "style"                         | _                              => :css
  _                           | _                               | _                              => none
}

pub fn in_page(page: [u8]) -> References {
  var found = References {}, attributes = List<scan.Attribute>(), at: Size = 0
  while at < page.size {
    match scan.markup_at(page, at) {
      :start_tag => {
        tag = scan.tag(page, at + 1, edit attributes) else break
        name = lowered(page[at + 1..tag.name_end])
        found.add_attributes(page, name, attributes)
        at = tag.end

        if name is "script" | "style" | "title" | "textarea" | "xmp" {
          at = scan.raw_text_end(page, tag.end, name)
          if name == "style" { found.links.append(in_css(page[..at], from: tag.end)) }
        }
      }
      :comment => at = scan.comment(page, at).end
      :text => at = scan.text_end(page, at)
      :end_tag | :empty_end_tag => at += 1
    }
  }

  found
}

fn lowered(bytes: [u8]) -> Text { Text.from_latin1(bytes).lower_ascii() }

fn References.add_attributes(edit self, page: [u8], tag: Str, attributes: [scan.Attribute]) {
  var purpose = ""
  for attribute in attributes {
    if lowered(page[attribute.name_start..attribute.name_end]) is "http-equiv" | "name" {
      purpose = lowered(page[attribute.value_start..attribute.value_end])
    }
  }

  for attribute in attributes {
    name = lowered(page[attribute.name_start..attribute.name_end])
    (start, end) = (attribute.value_start, attribute.value_end)
    inside: List<Reference> = match syntax_of(tag, name, purpose) else continue {
      :url(role) => [Reference { start, end, role }]
      :css => in_css(page[..end], from: start)
      :source_set => in_source_set(page[..end], from: start)
      :refresh => [in_refresh(page[..end], from: start) else continue]
      :base => {
        @bases.push(Reference { start, end, role: :visit, has_entities: true })
        continue
      }
    }

    @links.append(inside.map(reference => Reference { ..reference, has_entities: true }))
  }
}

const after_delay = ascii_set(";, \t\r\n")

// Reads a value such as `5; URL='main.html'`.
fn in_refresh(source: [u8], from: Int) -> Reference? {
  delay = source.skip(from, blank)
  delay_size = try source[delay..].find_in(after_delay)
  var at = source.skip(delay + delay_size, after_delay)
  if source[at..].starts_with_no_case_ascii("url") {
    equals = source.skip(at + 3, blank)
    if source.get(equals) == '=' { at = source.skip(equals + 1, blank) }
  }

  quoted(source, at, :refresh) else Reference { start: at, end: source.size, role: :refresh }
}

// Reads a value such as `a.png 1x, b.png 2x`.
fn in_source_set(source: [u8], from: Int) -> List<Reference> {
  var found = List<Reference>(), at = source.skip(from, blank)
  while at < source.size {
    word = source[at..at + source[at..].find_in_or_end(blank)]
    end = at + word.trim_end_chars(",").size
    found.push(Reference { start: at, end, role: :picture })

    comma = source[end..].find(',') else break
    at = source.skip(end + comma + 1, blank)
  }

  found
}

// Finds each `url(…)` and `@import "…"`.
pub fn in_css(source: [u8], from: Int = 0) -> List<Reference> {
  var found = List<Reference>(), at = from
  while at < source.size {
    rest = source[at..]
    if rest.starts_with("/*") {
      at += 4 + (rest[2..].find_bytes("*/") else break)
    } else if rest.starts_with_no_case_ascii("url(") {
      start = source.skip(at + 4, blank)
      reference = quoted(source, start, :resource)
        else Reference { start, end: start + source[start..].find_or_end(')'), role: :resource }
      found.push(reference)
      at = reference.end + 1
    } else if quoted(source, at, :resource) is some(string) {
      if source[..at].trim_end().ends_with_no_case_ascii("@import") { found.push(string) }
      at = string.end + 1
    } else {
      at += 1
    }
  }

  found
}

// Returns what's between the quotes that open at `at`. As in CSS, the end of a line closes them.
fn quoted(source: [u8], at: Int, role: Role) -> Reference? {
  quote = try source.get(at)
  if not quotes.has(quote) { return none }

  var end = at + 1
  while end < source.size and source[end] != quote and source[end] != '\n' {
    end += if source[end] == '\\' and end + 1 < source.size { 2 } else { 1 }
  }

  Reference { start: at + 1, end, role }
}
