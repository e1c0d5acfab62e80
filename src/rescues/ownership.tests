// Whose domain it was, and what that keeps out.
import server/scenarios { Peers, checkpoint }
import ../fakes { Internet, Record, page }
import ../samples { day, zip }
import ../tenure
import ./command { manifest_of, rescue, with_archive }
import ./folder { reasons, saved, written_file, written_gaps, written_manifest }
import ./sites {
  Offset, dust_page, entrance, filler, for_sale, front, moved, refresh, withheld_zip,
}

with scenarios
with Peers = Internet {}

test "the front page's history shows when the domain was lost, and isn't read past that" {
  history = [
    page("/", -9, "Moth"),
    page("/", 2, "Moth"),
    page("/", 10, for_sale),
    page("/", 20, "Moth casino"),
  ]
  with_archive(history, () => {
    since = checkpoint()
    expect rescue().stdout.starts_with("Captures from 2003-04-29 on are a later owner's.\n")
    expect since.outgoing_calls("GET /web/20030509120000id_").is_empty()
  })
}

test "a front page that comes to redirect elsewhere has changed hands" {
  sold = Record { url: "/", day: 10, status: 301, location: "http://casino.example/" }
  with_archive([page("/", 0, "Moth"), sold], () => {
    expect rescue().stdout.starts_with("Captures from 2003-04-29 on are a later owner's.\n")
  })
}

test "a loss is noticed at the top of the site, when the front page is elsewhere" {
  with_archive([page("/main.php", 0, "Moth"), page("/", 10, for_sale)], () => {
    expect rescue(site: "moth.example/main.php").stdout.starts_with("Captures from 2003-04-29 on")
  })
}

test "if the front page never names the group, the user has to give the dates" {
  with_archive([page("/", 0, "Enter")], () => {
    refused = rescue()
    expect refused.exit_code == 1 and refused.stderr.contains("give --owned-until")
    expect rescue("--owned-from 2001-01-01 --owned-until 2004-12-31").stdout.starts_with(
      "Captures from 2005-01-01 on are a later owner's. Captures up to 2000-12-31 are an earlier owner's.\n"
    )
  })
}

fn dentist_then_group() -> List<Record> {
  [
    page("/about.html", -869, "Our surgery"),
    page("/", -838, "teeth ".repeat(90)),
    page("/", -9, "Moth <a href=about.html>"),
  ]
}

test "with --owned-until alone, an earlier owner is still kept out" {
  with_archive(dentist_then_group(), () => {
    expect rescue("--owned-until 2005-01-01").stdout.starts_with(
      "Captures from 2005-01-02 on are a later owner's. Captures up to 2001-01-01 are an earlier owner's.\n"
    )
    [about] = written_manifest().gaps else panic("there should be one gap")
    expect reasons(about.passed_over) == [:earlier_owner]
  })
}

test "there's no earlier owner if --owned-from says so, or if nothing names the group" {
  (group, options) = each(("Moth", "--owned-from 2000-01-01"), ("Lamp", ""))
  with_archive(dentist_then_group(), () => {
    expect rescue("--owned-until 2005-01-01 {options}", group: group).exit_code == 0
    expect saved("about.html").contains("Our surgery")
  })
}

test "--owned-from begins at midnight" {
  records = [
    front("<a href=late.html><a href=early.html>"),
    Record { ..page("/late.html", -49, "Theirs"), after_noon: 12h - 1s },
    Record { ..page("/early.html", -48, "Ours"), after_noon: -12h },
  ]
  with_archive(records, () => {
    expect rescue("--owned-from 2003-03-02").exit_code == 0 and saved("early.html").contains("Ours")
    expect written_gaps() == [("/late.html", :nothing_acceptable)]
  })
}

test "the history isn't read past --owned-until, nor at all with --owned-from too" {
  (offset, options) = each((654, ""), (-400, "--owned-from 2000-01-01"))
  failing = Record { ..page("/", offset, "Moth"), archive_status: 503 }
  with_archive(dentist_then_group() + [failing], () => {
    expect rescue("--owned-until 2005-01-01 {options}").exit_code == 0
  })
}

const not_yet_seen = "Taken before the front page was first seen as the group's."

// Day -49 is 2003-03-01.
fn plumber_then_group() -> List<Record> {
  [
    Record { ..page("/", -49, "Acme Plumbing {filler(68)}"), after_noon: -2h },
    Record { ..page("/contact.html", -49, "Call Acme"), after_noon: -2h + 5s },
    Record { ..page("/about.html", -48, "About"), after_noon: -12h },
    front("<a href=contact.html><a href=about.html><a href=news.html>"),
    page("/contact.html", 73, "Write to Moth"),
  ]
}

test "an earlier owner's last day is refused, and what follows has a caution" {
  options = each("", "--owned-until 2005-01-01", "--owned-from 2003-03-02")
  with_archive(plumber_then_group(), () => {
    expect rescue(options).stdout.contains("Captures up to 2003-03-01 are an earlier owner's.\n")
    expect saved("contact.html").contains("Write to Moth")
    expect reasons(written_file("contact.html").passed_over) == [:earlier_owner]

    cautions: List<Text> = if options.contains("--owned-from") { [] } else { [not_yet_seen] }
    expect written_file("about.html").cautions == cautions
  })
}

test "if the group's front page follows on that day, the rest of it is the group's" {
  afternoon = [
    Record { ..page("/", -49, "Moth"), after_noon: 3h },
    Record { ..page("/news.html", -49, "We won"), after_noon: 3h + 5s },
  ]
  with_archive(plumber_then_group() + afternoon, () => {
    expect rescue(each("", "--owned-until 2005-01-01")).exit_code == 0
    expect written_file("news.html").cautions.is_empty()
    expect reasons(written_file("contact.html").passed_over) == [:earlier_owner]
  })
}

test "on that day, a redirect from seconds before the group's front page needs --owned-from" {
  history = [
    Record { ..page("/", -49, "Acme Plumbing {filler(68)}"), after_noon: -2h },
    Record { ..moved("/", -49, "/main.php"), after_noon: 3h },
    Record { ..page("/main.php", -49, "Moth"), after_noon: 3h + 5s },
  ]
  with_archive(history, () => {
    refused = rescue()
    expect refused.exit_code == 1 and refused.stderr.contains("has no acceptable capture")
    expect rescue("--owned-from 2003-03-01").exit_code == 0
    expect saved("main.php.html").contains("Moth")
  })
}

test "a mirror file that only such an early capture vouches for has that caution too" {
  with_archive([page("/", -49, filler(20)), dust_page(), withheld_zip("/dust.zip", -48)], () => {
    expect manifest_of(rescue(mirrored: [("dust.zip", zip())])).files[1].cautions == [not_yet_seen]
  })
}

fn words_of(owner: tenure.Owner) -> Text {
  match owner {
    :group => "Moth"
    :stranger => filler(20)
    :parked => for_sale
  }
}

// Days and times after noon, in order, which crowd around a midnight.
const instants: List<(Int, Duration)> = [
  (-2, -12h),
  (-2, 0s),
  (-2, 1s),
  (-2, 12h - 1s),
  (-1, -12h),
  (-1, -12h + 1s),
  (-1, 0s),
]

// Each instant has a file of its own, and perhaps a front page. The group has one after them all.
test "whenever the domain changed hands, a file is refused, in doubt or ours by when it's from" (
  owners: [tenure.Owner?; 7],
) {
  var records: List<Record> = [page("/", 0, "Moth")]
  for index, (offset, after_noon) in instants {
    records.push(Record { ..page("/{index}.html", offset, "News"), after_noon })
    records.push(Record { ..page("/", offset, words_of(owners[index] else continue)), after_noon })
  }

  unparked = owners.find_last_where(owner => owner == :parked).map(index => index + 1) else 0
  first_ours = owners[unparked..].find(:group).map(index => unparked + index) else owners.size
  last_theirs = owners[..first_ours].find_last_where(owner => owner is not none)
  with_archive(records, () => {
    expect rescue("--unlinked {each("", "--owned-until 2005-01-01")}").exit_code == 0
    files = written_manifest().files
    for index, (offset, _) in instants {
      cautions = files.first_where(file => file.url.ends_with("/{index}.html"))?.cautions.join(" ")
      expected: Text? = match last_theirs {
        some(theirs) if index < first_ours => if offset <= instants[theirs].0 {
          none
        } else {
          not_yet_seen
        }
        else => ""
      }

      expect cautions == expected
    }
  })
}

test "a later owner's file isn't used, however close and sound it is" {
  with_archive(
    [
      page("/", -9, "Moth <a href=news.html></a>"),
      page("/", 1, for_sale),
      page("/news.html", -300, "We won"),
      page("/news.html", 2, "Cheap pills"),
    ],
    () => {
      expect rescue().exit_code == 0
      expect saved("news.html").contains("We won")
    },
  )
}

test "a dash beside the group's name doesn't lose it the domain" {
  with_archive([page("/", -400, "Moth"), page("/", 0, "Moth&mdash;demos {filler(20)}")], () => {
    expect rescue().stdout.starts_with("Nothing shows that the domain had a later owner.")
  })
}

test "a later owner shows on the page that the front page redirects to" {
  with_archive(
    [
      page("/", -9, "Moth <a href=about.html>"),
      moved("/", 654, "/shop.php"),
      Record { ..page("/shop.php", 654, filler(60)), after_noon: 5s },
      page("/about.html", 682, "About our shop"),
    ],
    () => {
      expect rescue().stdout.starts_with("Captures from 2005-02-01 on are a later owner's.\n")
      [about] = written_manifest().gaps else panic("there should be one gap")
      expect about.url.ends_with("/about.html")
      expect reasons(about.passed_over) == [:later_owner]
    },
  )
}

test "a front page that refreshes to another site has changed hands, unless it names the group" {
  words = each("", "Moth has moved")
  with_archive([page("/", -108, "Moth"), refresh("/", 12, "http://casino.example/", words)], () => {
    expect rescue().exit_code == 0
    expect written_manifest().files[0].date == day(if words.is_empty() { -108 } else { 12 })
  })
}

test "the group shows on the page that the front page redirects to" {
  with_archive([moved("/", 0, "/main.php"), page("/main.php", 0, "<h1>Moth</h1>")], () => {
    expect rescue().exit_code == 0
    expect written_manifest().front_page == "site/moth.example/main.php.html"
  })
}

test "a page that the front page redirects to is read once, and not past the loss" {
  history = [
    moved("/", -1, "/main.php"),
    moved("/", 1, "/main.php"),
    moved("/", 40, "/main.php"),
    moved("/main.php", 0, "/home.php"),
    page("/home.php", -9, "Moth"),
    page("/home.php", 10, for_sale),
    page("/home.php", 15, "Moth casino"),
  ]
  with_archive(history, () => {
    since = checkpoint()
    expect rescue().stdout.starts_with("Captures from 2003-04-29 on are a later owner's.\n")
    expect since.outgoing_calls("GET /web/20030419120000id_").size == 2  // The crawl reads it too.
    expect since.outgoing_calls("GET /web/20030504120000id_").is_empty()
    expect since.outgoing_calls("GET /web/20030529120000id_").is_empty()
  })
}

test "halfway between two captures of the front page, the earlier one says where it led" {
  (offset, past_noon, is_lost) =
    each((10, 0s, false), (10, 1s, true), (30, 0s, true), (30, 1s, false))
  shop = Record { ..page("/shop.php", offset, filler(20)), after_noon: past_noon }
  with_archive(
    [page("/", 0, "Moth"), moved("/", 20, "/shop.php"), page("/", 40, "Enter"), shop],
    () => {
      expect rescue().stdout.starts_with(if is_lost { "Captures from" } else { "Nothing shows" })
    },
  )
}

fn address_path(site: Str) -> Text { "/{site.cut('/').1 else ""}" }

test "however either owner's front page is reached, nothing of the later one's is saved" {
  site = each("moth.example", "moth.example/main.php")
  ours = entrance(address_path(site), -9, each(0..3), "Moth <a href=/news.html>")
  theirs = entrance("/", 20, each(0..3), each(filler(20), for_sale))
  news = [page("/news.html", -300, "We won"), page("/news.html", 21, "Cheap pills")]
  with_archive(ours + theirs + news, () => {
    expect rescue("--unlinked", site).exit_code == 0
    expect saved("news.html").contains("We won")
    expect written_manifest().files.all(file => file.date < day(20))
  })
}

table Door | url: Str {
  front    | "/"
  hall     | "/hall.php"
  shop     | "/shop.php"
}

// What a capture of a door shows.
type Face = redirect(Door) | group | stranger | parked | splash | picture | down | elsewhere
data Glimpse { door: Door, offset: Int, face: Face, is_refresh: Bool = false }

fn Glimpse.record(self) -> Record {
  url = @door.url
  match @face {
    :redirect(to) if @is_refresh => refresh(url, @offset, to.url)
    :elsewhere if @is_refresh => refresh(url, @offset, "http://casino.example/")
    :redirect(to) => moved(url, @offset, to.url)
    :group => page(url, @offset, "Moth")
    :stranger => page(url, @offset, filler(20))
    :parked => page(url, @offset, for_sale)
    :splash => page(url, @offset, "Enter")
    :picture => Record { url, day: @offset, body: concat(["\u{1}", filler(20)]) }
    :down => Record { url, day: @offset, status: 503 }
    :elsewhere => moved(url, @offset, "http://casino.example/")
  }
}

// Whether a visitor to the front page would have come to this capture, on the day it was taken.
fn Glimpse.is_in_front(self, history: [Glimpse]) -> Bool {
  var door = Door.front
  for _ in Door.all {
    if door == @door { return true }
    nearest = history
      .filter(other => other.door == door and other.face != :redirect(door))
      .min_by(other => ((other.offset - @offset).abs(), other.offset))
    some(:redirect(next)) = nearest?.face else return false
    door = next
  }

  false
}

fn Glimpse.owner(self) -> tenure.Owner? {
  match @face {
    :group => :group
    :stranger | :elsewhere => :stranger
    :picture if @door == :front => :stranger
    :parked => :parked
    else => none
  }
}

// Each row has a door's captures, in the week around the festival.
test "the group's years match a simple model" (
  week: [[Face?; 7]; 3],
  leads_to: [Door?; 7],
  refreshes: [[Bool; 7]; 3],
) {
  var history = List<Glimpse>()
  for door in Door.all {
    for index, drawn in week[Int(door)] {
      // The front page has to redirect often, for the other doors to matter.
      face: Face? = if door == :front and leads_to[index] is some(to) {
        :redirect(to)
      } else {
        drawn
      }

      history.push(Glimpse {
        door,
        offset: index - 3,
        face: face else continue,
        is_refresh: refreshes[Int(door)][index],
      })
    }
  }

  seen = history.filter(glimpse => glimpse.is_in_front(history)).filter_map(glimpse => {
    tenure.Sighting { taken: day(glimpse.offset), owner: try glimpse.owner() }
  })

  expected = tenure.infer(seen, day(0))?.description() else ""
  with_archive(history.map(glimpse => glimpse.record()), () => {
    expect rescue().stdout.cut('\n').0 == expected
  })
}

// Each day of the week has a file of its own.
test "whatever day is given for the loss, the group's years begin after an earlier owner's" (
  week: [tenure.Owner?; 7],
  last_day: Offset,
) {
  var records = List<Record>(), ours = List<Int>(), theirs = List<Int>()
  for index, drawn in week {
    offset = index - 3
    records.push(page("/{index}.html", offset, "News"))
    owner = drawn else continue
    records.push(page("/", offset, words_of(owner)))

    // A parked page after the festival could only show a loss, and the user has dated that.
    if offset > last_day or (owner == :parked and offset > 0) { continue }
    if owner == :group { ours.push(offset) } else { theirs.push(offset) }
  }

  with_archive([page("/", -9, "Enter")] + records, () => {
    expect rescue("--unlinked --owned-until 2003-04-{19 + last_day}").exit_code == 0
    files = written_manifest().files
    kept = List
      .filled_by(last_day + 4, index => index - 3)
      .filter(offset => files.any(file => file.url.ends_with("/{offset + 3}.html")))

    // Just those between the days that were refused and the group's next front page have a caution.
    for file in files {
      is_seen = kept.any(offset => ours.has(offset) and day(offset) <= file.date)
      expect file.cautions.join(" ") == if is_seen or kept.has(-3) { "" } else { not_yet_seen }
    }

    for offset in -3..=last_day {
      is_saved = kept.has(offset)
      later = theirs.filter(other => other >= offset)
      if later.is_empty() or ours.is_empty() { expect is_saved }
      if ours.first() is some(first) and later.any(other => other < first) { expect not is_saved }
    }
  })
}

test "the same bytes are judged afresh at another address" {
  history = [
    Glimpse { door: :front, offset: 0, face: :picture },
    Glimpse { door: :front, offset: 1, face: :group },
    Glimpse { door: :front, offset: 2, face: :redirect(:shop) },
    Glimpse { door: :shop, offset: 2, face: :picture },
  ]
  with_archive(history.map(glimpse => glimpse.record()), () => {
    expect rescue().stdout.starts_with("Nothing shows that the domain had a later owner.")
  })
}
