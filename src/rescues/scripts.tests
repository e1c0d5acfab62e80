// Download scripts, which --identify takes for releases.
import server/scenarios { Peers, checkpoint, read_file_bytes, write_file }
import ../fakes { Internet, Record, page }
import ../samples { day, described, disk_image, hex_md5, hex_sha256, zip }
import ./command { Mirrored, identify_from, manifest_of, mirror_url, rescue, with_archive }
import ./folder {
  front_links, namesake_caution, reasons, saved, saved_dust, unconfirmed, written_file,
  written_gaps,
}
import ./sites { front, lamp, moved, own_script, scene_download }

with scenarios
with Peers = Internet {}

const scene_script = "http://www.scene.example/file.php?file=/parties/2003/lamp.zip&fileinfo"

test "a script's release is identified on request, and its link leads there" {
  (url, path) = each(
    (scene_script, "site/scene.example/file.php/lamp.zip"),
    (own_script, "site/moth.example/dl.php/lamp.zip"),
  )
  with_archive([front("<a href='{url}'>Lamp</a>")], () => {
    if each(false, true) {
      expect manifest_of(rescue(mirrored: lamp())).gaps[0].refused_files.is_empty()
    } else {
      expect identify_from(lamp(), count: 1).files[1].cautions == [unconfirmed]
      expect front_links() == [path] and read_file_bytes("out/{path}") == described()
    }
  })
}

test "a checksum for a script's link, address or file name decides as for any release" {
  (url, is_right) = (each(scene_script, own_script), each(true, false))
  body = if is_right { described() } else { zip() }
  (md5, sha) = (hex_md5(body), hex_sha256(body))
  (on_page, in_text, in_file): (Text, Text, Text) = each(
    (md5, "", ""),
    ("<br>{md5}", "", ""),
    ("", "{md5} *LAMP.ZIP", ""),
    ("", "{md5} {url}", ""),
    ("", "", "{sha}  lamp.zip"),
    ("", "", "{sha}  demos/lamp.zip"),
    ("", "", "{sha}  {url}"),
  )
  records = [
    front("<a href=md5.txt></a><a href='{url}'>Lamp</a> {on_page}"),
    Record { url: "/md5.txt", day: -9, body: concat(["Checksums\n", in_text]) },
  ]
  with_archive(records, () => {
    write_file("sums", in_file)
    options = if in_file.is_empty() { "" } else { "--checksums sums" }
    cautions = identify_from(lamp(), count: 0, options).files[2..].map(file => file.cautions)
    expect cautions == if is_right { [[]] } else { [] }
  })
}

test "a script that names no release, or two, stays a gap" {
  with_archive([front("<a href='dl.php?id=3'><a href='dl.php?a=lamp.zip&b=ash.zip'>")], () => {
    since = checkpoint()
    expect identify_from(lamp(), count: 0).gaps.size == 2
    expect since.outgoing_calls("GET /lamp.zip").is_empty()
  })
}

test "a script has a release for a namesake, and not the other way round" {
  (first, second) = each(("/lamp.zip", own_script), (own_script, "/lamp.zip"))
  has_checksum = each(true, false)
  with_archive([front("<a href='{first}'></a><a href='{second}'></a>")], () => {
    write_file("sums", "{hex_sha256(described())}  lamp.zip\n")
    rescued = if has_checksum {
      identify_from(lamp(), count: 1, "--checksums sums")
    } else {
      identify_from(lamp(), count: 2)
    }

    cautions = Map.of(rescued.files, file => (file.path, file.cautions))
    expect cautions["site/moth.example/lamp.zip"] == if has_checksum { [] } else { [unconfirmed] }
    expect cautions["site/moth.example/dl.php/lamp.zip"]
      == [unconfirmed, namesake_caution("/lamp.zip")]
  })
}

test "a release keeps a checksum that's on a line with a script, or just above one's link" {
  parting = each("", "<br>")
  links = "<a href=lamp.zip></a>{parting}<a href='dl.php?file=ash.zip'></a> {hex_md5(described())}"
  with_archive([front(links)], () => {
    expect identify_from(lamp(), count: 0).files[1].cautions.is_empty()
  })
}

test "a script shares a line's size or checksum, unless it was saved as a page" {
  body = described("Lamp", size: 4300)
  (beside, is_size) = each(("4,300 bytes", true), (hex_md5(body), false))
  info = "/info.php?file=ash.zip"
  (captured, is_page): (List<Record>, Bool) = each(
    ([page(info, 0, "About Ash")], true),
    ([Record { url: info, day: 0, body: zip() }], false),
    ([], false),
  )
  links = "<a href='{own_script}'></a><a href='{info}'></a> {beside}"
  with_archive([front(links)] + captured, () => {
    _ = identify_from([("lamp.zip", body)], count: if is_size and is_page { 1 } else { 0 })
    expect front_links()[0].ends_with("lamp.zip") == is_page
  })
}

test "scripts side by side in a table each get their own checksum" {
  versions = ["party", "final"]
  cells = versions.map(name => "<td><a href=/{name}.php?f=lamp.zip></a><br>{hex_md5(zip(name))}")
  with_archive([front("<table><tr>{cells.join("")}</table>")], () => {
    _ = identify_from(versions.map(name => ("{name}/lamp.zip", zip(name))), 0)
    for name in versions {
      expect written_file("{name}.php/lamp.zip").source == mirror_url("{name}/lamp.zip")
    }
  })
}

test "a release and a script side by side are both saved, the script only on request" {
  mirrored: Mirrored = [("dust.zip", zip("dust")), ("lamp.zip", zip("lamp"))]
  row = """
    <tr><td><a href=dust.zip>Dust</a><br>MD5: {hex_md5(zip("dust"))}
    <td><a href=dl.php?file=lamp.zip>Lamp</a><br>MD5: {hex_md5(zip("lamp"))}
    """
  with_archive([front("<table>{row}</table>")], () => {
    if each(false, true) {
      expect identify_from(mirrored, count: 0).files[1..].map(file => file.cautions) == [[], []]
      expect written_file("dl.php/lamp.zip").source == mirror_url("lamp.zip")
    } else {
      expect manifest_of(rescue(mirrored: mirrored)).files.size == 2
      expect written_gaps() == [(own_script, :never_captured)]
    }

    expect saved_dust() == zip("dust")
  })
}

test "a script's own captures decide, as far as they would for a release" {
  ours = disk_image(174_848, 91_536, "MOTH")
  url = each("/dl.php?file=lamp.d64", "http://scene.example/dl.php?file=lamp.d64")
  (captured, saved_as): (Record, List<Text>) = each(
    (Record { url, day: -9, body: ours, archive_status: 404 }, ["b/lamp.d64"]),
    (Record { url, day: -9, body: copy ours[..99_000], full_size: ours.size }, ["b/lamp.d64"]),
    (Record { url, day: -9, body: copy ours[..65_536], full_size: ours.size }, []),
  )
  with_archive([front("<a href='{url}'>"), captured], () => {
    mirrored: Mirrored = [("lamp.d64", disk_image(174_848, 91_536, "WASP")), ("b/lamp.d64", ours)]
    expect identify_from(mirrored, count: 0).files[1..].map(file => file.source)
      == saved_as.map(name => mirror_url(name))
  })
}

const scene_file = "http://ftp.scene.example/lamp.zip"

test "a script on another site is saved from the archive if it was captured as a release" {
  records = [
    front("<a href='{scene_download}'>"),
    page(scene_download, 0, "About Lamp <a href=/ash.zip>"),
    Record { url: scene_download, day: -20, body: zip() },
  ]
  with_archive(records, () => {
    since = checkpoint()
    if each(false, true) {
      expect manifest_of(rescue(mirrored: lamp())).gaps.map(gap => gap.reason) == [:off_site]
      expect since.outgoing_calls("GET /cdx").size == 1
      return
    }

    rescued = identify_from(lamp(), count: 0)
    expect rescued.gaps.is_empty() and rescued.files[1].date == day(-20)
    expect reasons(rescued.files[1].passed_over) == [:error_page]
    expect front_links() == ["site/scene.example/get.php/lamp.zip"]
    expect read_file_bytes("out/{front_links()[0]}") == zip()
  })
}

test "a script's page, or its redirect to one, leaves its release to the mirror" {
  captured = each(
    page(scene_download, 0, "About Lamp"),
    moved(scene_download, 0, "http://moth.example/a.html"),
  )
  records = [
    front("<a href='{scene_download}'><a href=a.html>"),
    page("/a.html", 0, "News"),
    captured,
  ]
  with_archive(records, () => {
    expect identify_from(lamp(), count: 1).gaps.is_empty()
    expect read_file_bytes("out/{front_links()[0]}") == described()
  })
}

test "what's beside a script's link counts for the lost release that it redirects to" {
  url = each(scene_download, own_script)
  body = described("Lamp", size: 4300)
  (beside, count, cautions): (Text, Int, List<List<Text>>) = each(
    ("4,300 bytes", 1, [[unconfirmed]]),
    (hex_md5(body), 0, [[]]),
    ("4,300 bytes {hex_md5(zip())}", 0, []),
  )
  with_archive([front("<a href='{url}'></a> {beside}"), moved(url, 0, scene_file)], () => {
    rescued = identify_from([("lamp.zip", body)], count)
    expect rescued.files[1..].map(file => file.cautions) == cautions
    expect rescued.redirects.map(redirect => redirect.path) == front_links()
  })
}

test "a release that only a script leads to doesn't change how its namesake is decided" {
  vouched = each(described(), zip("party"))
  records = [
    front("<a href='{scene_download}'><a href=lamp.zip>"),
    moved(scene_download, 0, scene_file),
    Record { url: scene_file, day: 0, body: zip() },
  ]
  with_archive(records, () => {
    write_file("sums", "{hex_sha256(vouched)}  lamp.zip\n")
    _ = identify_from(lamp(), count: 0, "--checksums sums")
    expect read_file_bytes("out/{front_links()[0]}") == zip()
    expect read_file_bytes("out/site/moth.example/lamp.zip")
      == if vouched == described() { vouched } else { none }
  })
}

test "a page that redirects to a script on another site still gives way to the page" {
  records = [
    front("<a href='{scene_download}'><a href=a.html>"),
    Record { url: scene_download, day: 0, body: zip() },
    moved("/a.html", 0, scene_download),
    page("/a.html", -20, "News"),
  ]
  with_archive(records, () => {
    expect identify_from(lamp(), count: 0).redirects.is_empty() and saved("a.html").contains("News")
  })
}
