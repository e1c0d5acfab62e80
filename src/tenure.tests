import ./samples { day }

// A history has a letter for each day: g for the group, s for a stranger, p for parked, and * for
// the festival. The answer has a # for each day of the tenure.
fn owned_days(history: Str) -> Text? {
  var sightings = List<Sighting>()
  for offset, letter in history.bytes {
    if Owner.all.first_where(owner => owner.name[0] == letter) is some(seen) {
      sightings.insert(0, Sighting { taken: day(offset), owner: seen })
    }
  }

  owned = try infer(sightings, day(history.find_or_end('*')))
  List
    .filled_by(history.size, offset => {
      if (owned.gained else day(-1)) < day(offset) < (owned.lost else day(99)) { "#" } else { "." }
    })
    .join("")
}

test owned_days {
  "g*g"    => "###"
  "g*gpsg" => "###..."  // A later owner uses the group's name.
  "g*gss"  => "###.."   // It's sold without being parked.
  "g*sgs"  => "####."   // For a while, the group's own page lacks its name.
  "sgp*g"  => "...##"   // It was parked before the group came.
  "gp*pg"  => "#...."   // It was lost before the festival.
  "g.*.g"  => "#####"
  "gp*.g"  => "#...."  // The earlier sighting wins a tie.
  "s*pg"   => none
  "*"      => none
}

fn judged(markup: Str, is_long: Bool) -> Owner? {
  page = markup + if is_long { "<p>word".repeat(20) } else { "" }
  owner_of(prose.of_page(page), "Moth", "moth.example")
}

test judged {
  "<title>.:MOTH:.</title>", false           => :group
  "<img alt='The Moth logo'>", true          => :group
  "<a href=main.html>Enter</a>", false       => none
  "Mammoth casino at www.moth.example", true => :stranger
}

// There are few days, so that ties are common.
type Offset = Int where -4 <= it <= 4

// Walks a day at a time, out from the festival and then each way from the group's nearest day.
fn walked_tenure(seen: [(Int, Owner)]) -> Tenure? {
  days = List.filled_by(9, index => index - 4)
  parked = days.filter(offset => seen.has((offset, :parked)))
  theirs = days.filter(offset => parked.has(offset) or seen.has((offset, :stranger)))
  gone_for_good = parked.first_where(offset => offset > 0) else 5
  start = try [0, -1, 1, -2, 2, -3, 3, -4, 4].first_where(offset => {
    offset < gone_for_good and seen.has((offset, :group))
  })

  var first = start, last = start
  for offset in start..5 {
    if seen.has((offset, :group)) { last = offset }
    if parked.has(offset) { break }
  }

  for offset in reverse -4..start {
    if parked.has(offset) { break }
    if seen.has((offset, :group)) { first = offset }
  }

  Tenure {
    gained: theirs.last_where(offset => offset < first).map(offset => day(offset)),
    lost: theirs.first_where(offset => offset >= last).map(offset => day(offset)),
    last_seen: day(last),
  }
}

test "matches a walk through the days, with ties and in any order" (drawn: List<(Offset, Owner)>) {
  seen = drawn.map(((offset, owner)) => (Int(offset), owner))
  sightings = seen.map(((offset, owner)) => Sighting { taken: day(offset), owner })
  expect infer(sightings, day(0)) == walked_tenure(seen)
}
