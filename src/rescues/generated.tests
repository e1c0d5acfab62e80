// Rescues of generated sites, which are compared with a model or with each other.
import json
import random
import time
import server/scenarios {
  CommandResult, Peers, peer_address, read_file, read_file_bytes, write_file,
}
import ../fakes { Internet, Record, page }
import ../ledger
import ../manifest { Manifest }
import ../model { Copied, Edition, Look, Rescue, Shot, Site, Spot }
import ../samples { Packed, day, hex_md5, hex_sha256, packed, zip_of }
import ./command { mirror_url, rescue, with_archive }
import ./folder {
  expect_no_dead_links, front_links, links_in, saved, unconfirmed, written, written_manifest,
}
import ./sites { Offset, filler, for_sale, front, moved }

with scenarios
with Peers = Internet {}

// ## Pages alone

table Place | url: Str              | path: Str {
  news      | "/news.html"          | "news.html"
  crew      | "/crew/ann/"          | "crew/ann/index.html"
  demo      | "/crew/show.php?id=1" | "crew/show_id_1.php.html"
}

type Quality = sound | parked | error_page | error_status | cut_off | withheld
data Version { place: Place, offset: Offset, quality: Quality, links: List<Place> }

fn Version.record(self) -> Record {
  links = @links.map(to => "<a href='{to.url}'></a><img src='{to.name}.gif'>").join("")
  sound = page(@place.url, @offset, "Day {@offset}. {links}")
  match @quality {
    :sound => sound
    :parked => page(@place.url, @offset, for_sale)
    :error_page => page(@place.url, @offset, "<h1>Not Found</h1>")
    :error_status => Record { ..sound, status: 404 }
    :cut_off => Record { ..sound, full_size: sound.body.size + 1 }
    :withheld => Record { ..sound, archive_status: 403 }
  }
}

test "a generated site matches a simple model" (generated: List<Version>, last_day: Offset) {
  // An archive has one capture of an address at a time.
  versions = Map.of(generated, version => ((version.place, version.offset), version)).values()
  front = page("/", -9, Place.all.map(place => "<a href='{place.url}'>").join(""))
  with_archive([front] + versions.map(version => version.record()), () => {
    expect rescue("--owned-until 2003-04-{19 + last_day}").exit_code == 0
    var visited = Set<Text>()
    expect_no_dead_links("site/moth.example/index.html", edit visited)

    for place in Place.all {
      sound = versions.filter(version => version.place == place and version.quality == :sound)
      best = [0, -1, 1, -2, 2, -3, 3].first_where(offset => {
        offset <= last_day and sound.any(version => version.offset == offset)
      })

      if best is some(offset) {
        expect saved(place.path).contains("Day {offset}.")
      } else {
        expect read_file("out/site/moth.example/{place.path}") is none
      }
    }
  })
}

// ## Whole rescues, beside the model

fn body_of(edition: Edition) -> List<u8> {
  text = "{edition.name} by {if edition == :party { "Wasp" } else { "Moth" }}"
  files = [packed("dust.exe", "demo".repeat(1000)), packed("file_id.diz", text)]
  zip_of(files.map(file => Packed { ..file, method: 0 }))
}

fn marker(spot: Spot, shot: Shot) -> Text { "{spot.name} on day {shot.offset}." }

fn record_of(site: Site, spot: Spot, shot: Shot) -> Record {
  (url, offset) = (spot.url, shot.offset)
  var markup = "{if shot.look == :theirs { filler(20) } else { "Moth" }}<p>{marker(spot, shot)}"
  for to in site.linked {
    markup.add("<p><a href='{to.url}'></a>")
    if site.sized.get(to) is some(edition) { markup.add("{body_of(edition).size} bytes") }
  }

  if shot.other.is_release or shot.other == :download {
    markup.add("<p>Checksum<p>{shot.other.url} {hex_md5(body_of(shot.edition))}")
  }

  sound = if spot.is_release {
    Record { url, day: offset, body: body_of(shot.edition) }
  } else {
    page(url, offset, markup)
  }

  match shot.look {
    :ours | :theirs => sound
    :parked => page(url, offset, for_sale)
    :error_page => page(url, offset, "<h1>Not Found</h1>")
    :error_status => Record { ..sound, status: 404 }
    :cut_off => Record {
      ..sound,
      body: copy sound.body[..sound.body.size / 2],
      full_size: sound.body.size,
    }
    :withheld => Record { ..sound, archive_status: 403 }
    :moved => moved(url, offset, shot.other.url)
    :elsewhere => moved(url, offset, "http://casino.example/")
  }
}

fn archived_at(spot: Spot, shot: Shot) -> Text {
  "{peer_address("archive")}/web/200304{19 + shot.offset}120000id_/http://www.moth.example:80{spot.url}"
}

fn count_cautions(expected: Rescue, shot: Shot) -> Int {
  is_unwatched = day(shot.offset) > (expected.owned.last_seen else day(99))
  is_in_doubt = is_unwatched and (expected.owned.lost is not none or shot.offset > 0)
  is_early = expected.owned.gained is not none
    and day(shot.offset) < (expected.owned.first_seen else day(-99))
  [is_in_doubt, is_early, shot.look == :cut_off].count(has_caution => has_caution)
}

fn expect_from_archive(expected: Rescue, spot: Spot, shot: Shot, file: manifest.FileRecord) {
  body = record_of(expected.site, spot, shot).body
  expect (file.source, file.date) == (archived_at(spot, shot), day(shot.offset))
  expect (file.size, file.sha256) == (body.size, hex_sha256(body)) and file.mirror is none
  if spot.is_release {
    expect read_file_bytes("out/{file.path}") == body
  } else {
    expect written(file.path).contains(marker(spot, shot))
  }

  expect file.cautions.size == count_cautions(expected, shot)
}

fn expect_from_mirror(expected: Rescue, copied: Copied, file: manifest.FileRecord) {
  body = body_of(copied.edition)
  expect file.source == mirror_url(copied.name)
  if copied.shot is some(shot) {
    expect file.cautions.size == count_cautions(expected, shot)
  } else {
    expect file.cautions.size
      == [copied.sign is not none, copied.may_be_namesake].count(has_caution => has_caution)
  }

  expect file.cautions.has(unconfirmed) == (copied.sign is not none)
  expect file.mirror?.evidence.contains("the size of") == (copied.sign == :size)
  expect Clock.now() - 10s <= file.date <= Clock.now()
  expect file.mirror?.modified == day(fakes.mirrored_on)
  expect (file.size, file.sha256) == (body.size, hex_sha256(body))
  expect read_file_bytes("out/{file.path}") == body
}

// Expects the manifest and the folder to tell this fate, and returns where links should lead.
fn expect_fate(expected: Rescue, spot: Spot, rescued: Manifest) -> Text {
  fate = expected.fates[spot]
  passed_over = fate.refused.sorted_by(((shot, _)) => shot.offset).map(((shot, reason)) => {
    manifest.Rejection { source: archived_at(spot, shot), date: day(shot.offset), reason }
  })

  if fate.used is none and fate.copied is none {
    gap = rescued.gaps.first_where(told => samples.at(told.url) == samples.at(spot.url))
      else panic("it should be a gap")
    expect gap.passed_over == passed_over and written(gap.path).contains("Gap")
    usual: ledger.Gap = if passed_over.is_empty() { :never_captured } else { :nothing_acceptable }
    expect gap.reason == if expected.site.skips(spot) { :skipped } else { usual }
    expect gap.refused_files.size
      == if expected.site.is_looked_for(spot) { expected.site.mirrored.size } else { 0 }
    return gap.path
  }

  if fate.used is some(shot) and fate.landing != spot {
    path = expect_fate(expected, fate.landing, rescued)
    expect rescued.redirects.has(manifest.RedirectRecord {
      path,
      url: "http://www.moth.example:80{spot.url}",
      source: archived_at(spot, shot),
      date: day(shot.offset),
      passed_over,
    })

    return path
  }

  path = if spot == :download and fate.used is none { "dl.php/dust.zip" } else { spot.path }
  file = rescued.files.first_where(told => told.path == "site/moth.example/{path}")
    else panic("it should be a file")
  expect file.url == "http://www.moth.example:80{spot.url}" and file.passed_over == passed_over
  expect written("index.html").contains("<a href=\"{file.source}\">{time.date(file.date)}</a>")
  if fate.used is some(shot) { expect_from_archive(expected, spot, shot, file) }
  if fate.copied is some(copied) { expect_from_mirror(expected, copied, file) }
  file.path
}

fn rescue_site(site: Site) -> CommandResult {
  var options = ""
  if site.identifies { options.add(" --identify") }
  for start in site.skipped { options.add(" --skip '{start}'") }
  if site.owned_from is some(first) { options.add(" --owned-from 2003-04-{19 + first}") }
  if site.owned_until is some(last) { options.add(" --owned-until 2003-04-{19 + last}") }
  if site.vouched is some(edition) {
    write_file("sums", "{hex_sha256(body_of(edition))}  dust.zip\n")
    options.add(" --checksums sums")
  }

  rescue(options, mirrored: site.mirrored.map(((name, edition)) => (name, body_of(edition))))
}

fn expect_as_modeled(site: Site) {
  with_archive(site.shots.map((key, shot) => record_of(site, key.0, shot)), () => {
    CommandResult { exit_code, stdout, .. } = rescue_site(site)
    expected = site.rescued() else {
      expect exit_code == 1 and read_file("out/manifest.json") is none
      return
    }

    expect exit_code == 0
    identified = expected.fates.count((_, fate) => fate.copied?.sign is not none)
    expect stdout.ends_with("checksum: {identified}\n") == site.identifies

    rescued = written_manifest()
    expect rescued.ownership == expected.owned.description()
    expect rescued.files.size + rescued.redirects.size + rescued.gaps.size == expected.fates.size

    paths = Map.of(expected.fates.keys(), spot => (spot, expect_fate(expected, spot, rescued)))
    expect rescued.front_page == paths[:front]
    for file in rescued.files.filter(told => told.path.ends_with(".html")) {
      expect links_in(file.path) == site.linked.map(spot => paths[spot])
    }
  })
}

// These are weighted so that most sites have something to rescue, and many a release is lost.
const page_looks: List<Look> = Look.all + [:ours, :ours, :ours, :moved, :moved]
const release_looks: List<Look> = Look.all + [:cut_off, :cut_off, :withheld, :withheld]

// In the order that they're found.
const mirror_names: List<Text> = ["dust.zip", "2003/DUST.ZIP", "2003/demo/dust.zip"]

fn pick<T: Copy>(edit rng: random.Rng, choices: [T]) -> T { choices[rng.below(choices.size)] }

fn draw_site(edit rng: random.Rng) -> Site {
  var shots = Map<(Spot, Int), Shot>()
  if rng.below(4) > 0 { shots[(:front, -4)] = Shot { offset: -4, look: :ours } }
  for spot in Spot.all {
    for _ in 0..rng.below(if spot == :front { 7 } else { 4 }) {
      offset = rng.below(7) - 3
      shots[(spot, offset)] = Shot {
        offset,
        look: pick(edit rng, if spot.is_release { release_looks } else { page_looks }),
        edition: pick(edit rng, Edition.all),
        other: pick(edit rng, Spot.all),
      }
    }
  }

  var linked = Spot.all.filter(_ => rng.below(4) > 0)
  rng.shuffle(edit linked)

  mirrored = mirror_names[rng.below(3)..].map(name => (name, pick(edit rng, Edition.all)))
  first = rng.below(4) - 3
  Site {
    shots,
    linked,
    mirrored,
    vouched: if rng.below(3) == 0 { pick(edit rng, Edition.all) } else { none },
    owned_from: if rng.below(6) == 0 { first } else { none },
    owned_until: if rng.below(4) == 0 { first + rng.below(4) } else { none },
  }
}

test "a site with redirects, releases, a mirror and other owners matches the model" (seed: u64) {
  var rng = random.new(seed)
  expect_as_modeled(draw_site(edit rng))
}

fn draw_sizes(edit rng: random.Rng) -> Map<Spot, Edition> {
  Map.of(Spot.all.filter(_ => rng.below(2) == 0), spot => (spot, pick(edit rng, Edition.all)))
}

test "so does such a site with --identify" (seed: u64) {
  var rng = random.new(seed)
  var site = Site { ..draw_site(edit rng), identifies: true, sized: draw_sizes(edit rng) }

  // Otherwise most releases would have a checksum or a capture.
  if rng.below(3) > 0 {
    site.shots.retain((key, shot) => key.0 == :front or shot.look == :moved or rng.below(3) == 0)
  }

  expect_as_modeled(site)
}

const skippable: List<Text> = [
  "/index.php", "/CREW/", "/get.php?id", "/dl", "/files/", "/Party/dust.zip", "/wiki/",
]

test "so does such a site with --skip" (seed: u64) {
  var rng = random.new(seed)
  expect_as_modeled(Site {
    ..draw_site(edit rng),
    identifies: rng.below(2) == 0,
    sized: draw_sizes(edit rng),
    skipped: skippable.filter(_ => rng.below(3) == 0),
  })
}

fn site_of(shots: [(Spot, Shot)], linked: [Spot]) -> Site {
  Site {
    shots: Map.of(shots, ((spot, shot)) => ((spot, shot.offset), shot)),
    linked,
    mirrored: [],
    vouched: none,
    owned_from: none,
    owned_until: 3,
  }
}

test "whichever versions were captured and mirrored, the one that's saved matches the model" (
  week: [(Edition, Bool)?; 7],
  editions: [Edition; 3],
) {
  var shots: List<(Spot, Shot)> = [(:front, Shot { offset: -1, look: :ours })]
  for index, drawn in week {
    (edition, is_cut) = drawn else continue
    look: Look = if is_cut { :cut_off } else { :withheld }
    shots.push((:dust, Shot { offset: index - 3, look, edition }))
  }

  mirrored = List.filled_by(3, index => (mirror_names[index], editions[index]))
  expect_as_modeled(Site { ..site_of(shots, linked: [:dust]), mirrored, owned_until: none })
}

test "a page that only a refused redirect led to is saved, and its links are settled" {
  shots: List<(Spot, Shot)> = [
    (:front, Shot { offset: 0, look: :moved, other: :dust }),
    (:dust, Shot { offset: -1, look: :moved, other: :crew }),
    (:crew, Shot { offset: 0, look: :ours }),
  ]
  expect_as_modeled(site_of(shots, linked: [:script]))
}

test "of two redirects that lead to each other, the one whose address has no page is used" {
  shots: List<(Spot, Shot)> = [
    (:front, Shot { offset: 0, look: :ours }),
    (:crew, Shot { offset: 0, look: :moved, other: :script }),
    (:crew, Shot { offset: 1, look: :ours }),
    (:script, Shot { offset: 0, look: :moved, other: :crew }),
  ]
  (first, last) = each((Spot.crew, Spot.script), (Spot.script, Spot.crew))
  site = site_of(shots, linked: [first, last])
  expected = site.rescued() else panic("the front page is sound")
  expect expected.fates[:crew].refused.size == 1 and expected.fates[:crew].used?.offset == 1
  expect expected.fates[:script].refused.is_empty() and expected.fates[:script].landing == :crew
  expect_as_modeled(site)
}

// The first loop ends at a file from the mirror, and the second at one from the archive.
test "a download script in a loop leads to its release, whichever is linked first" {
  var shots: List<(Spot, Shot)> = [
    (:front, Shot { offset: 0, look: :ours }),
    (:script, Shot { offset: 0, look: :moved, other: :dust }),
    (:dust, Shot { offset: 1, look: :withheld }),
  ]
  landing = each(Spot.dust, Spot.namesake)
  if landing == :dust {
    shots.push((:dust, Shot { offset: 0, look: :moved, other: :script }))
  } else {
    shots.append([
      (:dust, Shot { offset: 0, look: :moved, other: :namesake }),
      (:namesake, Shot { offset: 0, look: :moved, other: :script }),
      (:namesake, Shot { offset: 1, look: :ours }),
    ])
  }

  linked: List<Spot> = [each(Spot.script, Spot.dust, landing), :script]
  site = Site { ..site_of(shots, linked), mirrored: [("dust.zip", :final)] }
  expected = site.rescued() else panic("the front page is sound")
  expect expected.fates[:script].landing == landing and expected.fates[:dust].landing == landing
  expect_as_modeled(site)
}

test "a site that's mostly redirects matches the model" (seed: u64) {
  var rng = random.new(seed), shots = List<(Spot, Shot)>()
  for spot in Spot.all {
    for offset in 0..rng.below(4) {
      shots.push((spot, Shot { offset, look: :moved, other: pick(edit rng, Spot.all) }))
    }

    if spot == :front or rng.below(3) == 0 { shots.push((spot, Shot { offset: 3, look: :ours })) }
  }

  var linked = copy Spot.all[..]
  rng.shuffle(edit linked)
  expect_as_modeled(site_of(shots, linked))
}

// ## What --identify leaves alone

// The model has no other sites, so these rescues are compared with ones that lack the option.
const lamp_urls: List<Text> = [
  "http://www.moth.example:80/lamp.zip",
  "http://www.moth.example:80/LAMP.zip",
  "http://www.moth.example:80/dl.php?file=lamp.zip",
  "http://scene.example/get.php?file=lamp.zip",
  "http://scene.example/file.php?file=lamp.zip",
  "http://ftp.scene.example/lamp.zip",
]

fn draw_lamp_site(edit rng: random.Rng) -> List<Record> {
  var markup = "", records = List<Record>()
  for url in lamp_urls {
    body = body_of(pick(edit rng, Edition.all))
    beside: List<Text> = ["", "<br>", " {hex_md5(body)}<br>", " {body.size} bytes<br>"]
    if rng.below(3) > 0 { markup.add("<a href='{url}'></a>{pick(edit rng, beside)}") }

    for offset in 0..rng.below(3) {
      captures = [
        Record { url, day: offset, body },
        Record { url, day: offset, body, archive_status: 403 },
        page(url, offset, "lamp.zip {hex_md5(body)}"),
        moved(url, offset, pick(edit rng, lamp_urls)),
        moved(url, offset, pick(edit rng, lamp_urls)),
      ]
      records.push(pick(edit rng, captures))
    }
  }

  records + [front(markup)]
}

test "whatever is saved without --identify is saved with it, in the same way" (seed: u64) {
  var rng = random.new(seed)
  with_archive(draw_lamp_site(edit rng), () => {
    mirrored =
      ["lamp.zip", "b/lamp.zip"].map(name => (Text(name), body_of(pick(edit rng, Edition.all))))
    write_file("sums", "{hex_md5(body_of(:final))}  {pick(edit rng, ["lamp.zip", "ash.zip"])}\n")
    expect rescue("--checksums sums", out: "plain", mirrored: mirrored).exit_code == 0
    expect rescue("--checksums sums --identify", mirrored: mirrored).exit_code == 0

    plain = json.decode<Manifest>(read_file("plain/manifest.json") else panic("it was written"))
    rescued = written_manifest()
    for file in plain.files {
      // The mirror's files were downloaded at another time.
      expect rescued.files.any(other => manifest.FileRecord { ..other, date: file.date } == file)
    }

    for redirect in plain.redirects {
      expect rescued.redirects.any(other => other.source == redirect.source)
    }

    var visited = Set<Text>()
    for path in front_links().filter(each => each.ends_with(".html")) {
      expect_no_dead_links(path, edit visited)
    }

    expect front_links().all(path => read_file_bytes("out/{path}") is not none)
  })
}
