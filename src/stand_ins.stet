// Knows parked pages and error pages by their words.
import ./prose { Prose }

fn says(page: Prose, phrase: Str) -> Bool { page.lines.any(line => line.text.contains(phrase)) }

const parking_phrases: List<Text> = [
  "domain is for sale",
  "domain name is for sale",
  "domain may be for sale",
  "buy this domain",
  "this domain has expired",
  "this domain name has expired",
  "this domain name expired",
  "this domain is parked",
  "page is parked",
  "parked free",
  "inquire about this domain",
  "pending renewal or deletion",
  "domain steht zum verkauf",
  "diese domain kaufen",
]

const advert_phrases: List<Text> = ["related searches", "sponsored listings", "popular searches"]

pub fn is_parked(page: Prose) -> Bool {
  said = parking_phrases.filter(phrase => says(page, phrase))
  if said.size + advert_phrases.count(phrase => says(page, phrase)) >= 2 { return true }
  said.any(
    phrase => page.is_brief()
      or page.lines.any(line => line.is_heading and line.text.contains(phrase))
  )
}

const error_headings: List<Text> = [
  "not found",
  "page not found",
  "file not found",
  "object not found",
  "document not found",
  "the page cannot be found",
  "the page cannot be displayed",
  "forbidden",
  "access forbidden",
  "internal server",
  "service unavailable",
  "service temporarily unavailable",
  "bad gateway",
  "bandwidth limit exceeded",
  "account suspended",
  "seite nicht gefunden",
]

const error_phrases: List<Text> = [
  "was not found on this server",
  "you don't have permission to access",
  "404 not found",
  "error 404",
  "page cannot be found",
  "page could not be found",
  "page does not exist",
  "no input file specified",
  "account has been suspended",
  "bandwidth limit exceeded",
  "too many connections",
  "can't connect to local mysql server",
  "fatal error:",
  "parse error:",
  "error establishing a database connection",
  "could not connect to the database",
]

pub fn is_error(page: Prose) -> Bool {
  is_brief = page.is_brief()
  if is_brief and error_phrases.any(phrase => says(page, phrase)) { return true }
  if is_brief and page.lines.any(line => is_script_warning(line.text)) { return true }

  // A whole part of the line has to be the message, as in "Moth - 404 Not Found", so that a demo
  // called "Love Not Found" keeps its page.
  page.lines.any(line => {
    (line.is_heading or is_brief) and line.text.split_in(ascii_set("-|:!.,()[]")).any(part => {
      is_error_message(part) or (line.is_heading and is_status(part, is_brief))
    })
  })
}

fn is_error_message(part: Str) -> Bool {
  words = part.words().filter(word => {
    word is not "error" | "http" | "403" | "404" | "500" | "502" | "503" | "509"
  })

  error_headings.has(words.join(" "))
}

// The words may come in any order. A bare "404" over a longer page may be the name of a demo.
fn is_status(part: Str, is_brief: Bool) -> Bool {
  match part.words().list().sorted() {
    ["404"] => is_brief
    [code, "error" | "http"] | [code, "error", "http"] =>
      code is "403" | "404" | "500" | "502" | "503"
    else => false
  }
}

// As PHP prints one.
fn is_script_warning(line: Str) -> Bool {
  message = line.strip_prefix("warning:") else return false
  message.words().list() is [.., "on", "line", number] and number.bytes.all(c => c.is_digit())
}
