// What a page or a text says, as lines of lower-case words.
import html
import ./address { legacy_text }
import ./place { Place }
import ./tables { Row, Tables }

// `cased` is the text in its own letter case. `hrefs` are the links on the line, as they're
// written.
pub data Line {
  text: Text = "",
  cased: Text = "",
  hrefs: List<Text> = [],
  is_heading: Bool = false,
}

// `captions` are the words that a visitor may not see: pictures' labels and meta tags. A line runs
// on from one cell of a table to the next, and `rows` says where those are.
pub data Prose { lines: List<Line> = [], captions: List<Text> = [], rows: List<Row> = [] }

// What a saved page or text says. Its links are relative to `base`, and `url` is its own.
pub data Passage { said: Prose, base: Text, url: Text }

fn starts_a_line(tag: Str) -> Bool {
  tag is "title" | "body" | "p" | "br" | "hr" | "div" | "li" | "dt" | "dd" | "tr" | "pre" | "table"
    | "h1" | "h2" | "h3" | "h4" | "h5" | "h6" | "center" | "address"
}

// A byte-order mark shows whether it's UTF-16, and is left out.
pub fn decoded(source: [u8]) -> Text {
  match source {
    [0xff, 0xfe, ..] => Text.from_utf16(source[2..].chunks(2).filter_map(unit => unit.le16(0)))
    [0xfe, 0xff, ..] => Text.from_utf16(source[2..].chunks(2).filter_map(unit => unit.be16(0)))
    else => legacy_text(source.strip_prefix("\u{feff}") else source)
  }
}

pub fn of_page(source: [u8]) -> Prose {
  markup = decoded(source)
  var prose = Prose {}, line = Line {}, is_code = false, is_preformatted = false
  var grid = Tables(), here = Place()
  for token in html.tokenizer(markup) {
    match token {
      :start(tag) => {
        grid.start_tag(tag.name, here)
        if starts_a_line(tag.name) {
          // A heading's words may be inside another tag, as in <h1><center>.
          is_heading =
            tag.name is "title" | "h1" | "h2" or (line.is_heading and line.text.is_blank())
          prose.add(replace(edit line, Line { is_heading }))
        }

        is_code = tag.name is "script" | "style"
        if tag.name == "pre" { is_preformatted = true }
        if tag.name is "td" | "th" | "a" { line.text.add(" ") }
        if tag.name == "a" and tag.get("href") is some(href) {
          line.hrefs.push(href)
          here.pass_link()
        }

        if (tag.get("alt") else tag.get("content")) is some(caption) {
          prose.captions.push(caption.lower_ascii())
        }
      }
      :end(name) => {
        grid.end_tag(name, here)
        if starts_a_line(name) { prose.add(replace(edit line, Line {})) }
        is_code = false
        if name == "pre" { is_preformatted = false }
      }
      :text(text) if not is_code => for index, part in text.split('\n').list() {
        if index > 0 and is_preformatted { prose.add(replace(edit line, Line {})) }
        line.text.add(if index > 0 { " {part}" } else { part })
        for word in spaced(part).words() { here.pass_word(word) }
      }
      :text(_) | :comment(_) => {}
    }
  }

  prose.add(line)
  prose.rows = grid.finish(here)
  prose
}

pub fn of_plain_text(source: [u8]) -> Prose {
  var prose = Prose {}
  for line in source.lines() { prose.add(Line { text: legacy_text(line) }) }
  prose
}

// Parts its words by single spaces, and leaves out a line that has no words or links.
pub fn Prose.add(edit self, take line: Line) {
  cased = spaced(line.text).words().list().join(" ")
  text = cased.lower_ascii()
  if not text.is_empty() or not line.hrefs.is_empty() { @lines.push(Line { ..line, text, cased }) }
}

fn spaced(text: Str) -> Text { text.replace("\u{a0}", " ") }

pub fn Prose.word_count(self) -> Int { @lines.sum(line => line.text.words().count()) }

// A splash screen, a frameset or a page that only sends its visitors on has few words of its own.
pub fn Prose.is_doorway(self) -> Bool { @word_count() < 20 }

// A group's own news may well mention an error or an expired domain. So one phrase in the body only
// counts against a page that says little else.
pub fn Prose.is_brief(self) -> Bool { @word_count() <= 60 }
