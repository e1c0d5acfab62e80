// How an address's path and query may begin, whatever their spelling and letter case.
import unicode
import ./address { Address, legacy_text }

pub type Prefix { folded: Text }

// Returns none unless it begins with a slash. A backslash and a # mean what they do in a link.
pub fn Prefix.parse(typed: Str) -> Prefix? {
  if not typed.starts_with("/") { return none }

  (path, query) = typed.replace(`\`, "/").cut('#').0.cut('?')
  var folded = without_index(fold(Address.from_parts("", path, query else "")))

  // An address loses a final ?, but here it says that a query follows.
  if query == "" { folded.add("?") }
  Prefix { folded }
}

pub fn Prefix.begins(self, at: Address) -> Bool {
  folded = fold(at)
  folded.starts_with(@folded) or without_index(folded).starts_with(@folded)
}

// The path and the query in one letter case. Letters have to be decoded for that, but %20 to %3F
// stay as they are, so that an escaped / ? & or = isn't taken for a real one.
fn fold(at: Address) -> Text {
  escaped = Address { ..at, host: "" }.text().replace("%2", "%252").replace("%3", "%253")
  unicode.fold_simple(legacy_text(escaped.percent_decode_lenient()))
}

// An address only loses a final index.html that's in lower case.
fn without_index(folded: Str) -> Text {
  path = folded.cut('?').0
  folder = path.strip_suffix("/index.html") else return folded
  "{folder}/{folded.trim_prefix(path)}"
}
