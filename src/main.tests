// Wrong options, outages and failing disks. The other tests of the whole command are in rescues/.
import tasks
import server/scenarios {
  CommandResult, Peers, checkpoint, peer_address, read_file, read_file_bytes, run_command, set_peer,
  write_file,
}
import ./fakes { Internet, Record, page }
import ./rescues/command { Mirrored, mirror_url, rescue, with_archive }
import ./rescues/folder { reasons, saved, saved_dust, written, written_manifest }
import ./rescues/sites { dust_page, for_sale, two_dusts }
import ./samples { hex_sha256, zip }

with scenarios
with Peers = Internet {}

test "a folder that's there is never touched" {
  with_archive([page("/", 0, "Moth")], () => {
    write_file("out/notes.txt", "ours")
    expect rescue() == CommandResult { exit_code: 2, stderr: "site-rescue: out already exists\n" }
    expect written("notes.txt") == "ours"
  })
}

test "with no acceptable front page, there's nothing to rescue" {
  with_archive([page("/", 0, for_sale)], () => {
    expect rescue("--owned-until 2004-01-01").exit_code == 1
    expect read_file("out/gaps/0.html") is none
  })
}

test "a wrong option is refused" {
  with_archive([], () => {
    expect rescue(each("--pause 2h", "--owned-from 2004-01-01 --owned-until 2003-01-01")).exit_code
      == 2
  })
}

test "days that are the wrong way round are refused before a folder that's there" {
  with_archive([], () => {
    write_file("out/keep.txt", "ours\n")
    refused = rescue("--owned-from 2005-01-02 --owned-until 2005-01-01")
    expect refused.exit_code == 2 and refused.stdout == ""
    expect refused.stderr.contains("--owned-from")
  })
}

test "of several things that are wrong, the same one is always reported" {
  usual = "--group Moth --date 2003-04-19"
  with_sums = "moth.example {usual} --mirror https://mirror.example/pub/ --checksums sums"
  (arguments, complaint): (Text, Text) = each(
    ("moth.example --group ' ' --date 2003-04-19", "--group"),
    ("moth.example --group Moth --date 2003-02-30", "--date"),
    ("gopher://moth.example/ {usual} --skip forum/", "SITE"),
    ("moth.example {usual} --skip forum/ --archive ftp://archive.example/", "--skip"),
    ("moth.example {usual} --archive ftp://archive.example/ --checksums lost.md5", "--archive"),
    ("moth.example {usual} --checksums lost.md5", "lost.md5"),
    (with_sums, "checksum"),
    ("{with_sums} --identify", "exists"),
  )
  with_archive([], () => {
    write_file("out/keep.txt", "ours\n")
    write_file("sums", "MD5 (dl.php?file=lamp.zip&id=1) = 63712a25d63eb8793112cc6dc2641526\n")
    refused = run_command("{arguments} --out out")
    expect refused.exit_code == 2 and refused.stdout == "" and refused.stderr.contains(complaint)
  })
}

test "an archive that's down is reported" {
  with_archive([page("/", 0, "Moth")], () => {
    _ = peer_address("archive")
    set_peer("archive", each(:down, :stall, :status(503)))
    expect rescue().exit_code == 3
  })
}

test "a capture that can't be fetched stops the rescue, unless it's told to keep going" {
  failing = Record { ..page("/a.html", 0, "closest"), archive_status: 503 }
  with_archive([page("/", 0, "Moth <a href=a.html>"), failing, page("/a.html", 9, "next")], () => {
    expect rescue().exit_code == 3 and read_file("out/index.html") is none
    expect rescue("--keep-going").exit_code == 0 and saved("a.html").contains("next")
    expect reasons(written_manifest().files[1].passed_over) == [:unreachable]
  })
}

test "a mirror that's down is noticed before the crawl" {
  with_archive([dust_page()], () => {
    _ = peer_address("mirror")
    set_peer("mirror", :down)
    since = checkpoint()
    expect rescue(mirrored: two_dusts()).exit_code == 3
      and since.outgoing_calls("GET /cdx").is_empty()
  })
}

test "an address that can't be asked for, or a locked folder on the mirror, isn't an outage" {
  (url, locked): (Str, Str) = each(("/%C0.html", "open"), ("/a.html", fakes.locked_folder))
  with_archive([dust_page("{hex_sha256(zip())} <a href={url}>"), page(url, 0, "News")], () => {
    mirrored: Mirrored = [("{locked}/ash.zip", zip("ash")), ("dust.zip", zip())]
    expect rescue(mirrored: mirrored).exit_code == 0 and saved_dust() == zip()
  })
}

fn two_versions() -> List<Record> {
  [
    dust_page(),
    Record { url: "/dust.zip", day: -9, body: zip("party") },
    Record { url: "/dust.zip", day: 1, body: zip() },
  ]
}

fn count_written() -> Int {
  paths = [
    "index.html", "manifest.json", "site/moth.example/index.html", "site/moth.example/dust.zip",
  ]
  paths.count(path => read_file_bytes("out/{path}") is not none)
}

test "whatever fails, the folder is whole and right or isn't there, and a second run finishes" {
  with_archive(two_versions(), () => {
    first = simulate(() => rescue())
    if count_written() == 0 { expect first.exit_code != 0 and rescue().exit_code == 0 }
    expect count_written() == 4 and saved_dust() == zip()
  })
}

test "whatever fails, a release that the mirror has isn't left as a gap" {
  with_archive([dust_page("SHA-256: {hex_sha256(zip())}")], () => {
    first = simulate(() => rescue(mirrored: two_dusts()))
    if count_written() == 0 {
      expect first.exit_code != 0 and rescue(mirrored: two_dusts()).exit_code == 0
    }

    expect count_written() == 4 and saved_dust() == zip()
    expect written_manifest().files[1].source == mirror_url("2003/DUST.ZIP")
  })
}

test "whatever fails, the loss of the domain isn't missed" {
  theirs = [page("/", 1, for_sale), Record { url: "/dust.zip", day: 2, body: zip("theirs") }]
  with_archive([dust_page(), Record { url: "/dust.zip", day: -9, body: zip() }] + theirs, () => {
    first = simulate(() => rescue())
    if count_written() == 0 { expect first.exit_code != 0 and rescue().exit_code == 0 }
    expect count_written() == 4 and saved_dust() == zip()
  })
}

test "of two rescues into one folder, just one succeeds" {
  with_archive(two_versions(), () => {
    runs = simulate(only: [], () => tasks.map_index(2, _ => rescue()))
    expect runs.count(finished => finished.exit_code == 0) == 1
    expect count_written() == 4 and saved_dust() == zip()
  })
}

test "a transfer that keeps breaking isn't blamed on the capture" {
  faults =
    "closed_early(archive_reply, 4), closed_early(archive_reply, 5), closed_early(archive_reply, 6)"
  with_archive(two_versions(), () => {
    expect simulate(replay: faults, () => rescue()).exit_code == 3 and count_written() == 0
  })
}
