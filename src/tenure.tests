import unicode
import ./model { walked_tenure }
import ./samples { day }

// A history has a letter for each day: g for the group, s for a stranger, p for parked, and * for
// the festival. The answer has a # for each day of the tenure.
fn owned_days(history: Str) -> Text? {
  var sightings = List<Sighting>()
  for offset, letter in history.bytes {
    if Owner.all.first_where(owner => owner.name[0] == letter) is some(seen) {
      sightings.insert(0, Sighting { taken: day(offset), owner: seen })
    }
  }

  owned = try infer(sightings, day(history.find_or_end('*')))
  List
    .filled_by(history.size, offset => {
      if (owned.gained else day(-1)) <= day(offset) < (owned.lost else day(99)) { "#" } else { "." }
    })
    .join("")
}

test owned_days {
  "g*g"    => "###"
  "g*gpsg" => "###..."  // A later owner uses the group's name.
  "g*gss"  => "###.."   // It's sold without being parked.
  "g*sgs"  => "####."   // For a while, the group's own page lacks its name.
  "sgp*g"  => "...##"   // It was parked before the group came.
  "gp*pg"  => "#...."   // It was lost before the festival.
  "g.*.g"  => "#####"
  "gp*.g"  => "#...."  // The earlier sighting wins a tie.
  "s*pg"   => none
  "*"      => none
}

fn judged(markup: Str, is_long: Bool) -> Owner? {
  page = markup + if is_long { "<p>word".repeat(20) } else { "" }
  owner_of(prose.of_page(page), "Moth", "moth.example")
}

test judged {
  "<title>.:MOTH:.</title>", false           => :group
  "<img alt='The Moth logo'>", true          => :group
  "<a href=main.html>Enter</a>", false       => none
  "Mammoth casino at www.moth.example", true => :stranger
}

test "any mark parts the name from what's beside it, and no letter does" (drawn: u16) {
  c = each(Char.of(drawn) else ' ', '’', '«', '©', '·', '\u{92}', '\u{3000}', 'ä')
  verdict = judged(each("Moth{c} demos", "the {c}Moth"), is_long: true)
  if unicode.is_letter(c) { expect verdict == :stranger }

  is_mark = unicode.is_punctuation_or_symbol(c) or c is '\u{92}' | '\u{3000}'
  if is_mark and c != '<' { expect verdict == :group }  // That would open a tag.
}

test "a name that's all marks is matched as it's written" {
  (markup, verdict): (Str, Owner?) = each(("We are +++", :group), ("<img alt=''>", none))
  expect owner_of(prose.of_page(markup), "+++", "moth.example") == verdict
}

// There are few days, so that ties are common.
type Offset = Int where -4 <= it <= 4

test "matches a walk through the days, with ties and in any order" (drawn: List<(Offset, Owner)>) {
  seen = drawn.map(((offset, owner)) => (Int(offset), owner))
  sightings = seen.map(((offset, owner)) => Sighting { taken: day(offset), owner })
  expect infer(sightings, day(0)) == walked_tenure(seen)
}
