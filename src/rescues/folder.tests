// Reads back the folder that a rescue wrote.
import html
import json
import url as urls
import server/scenarios { read_file, read_file_bytes }
import ../capture
import ../ledger
import ../manifest { Manifest }
import ../samples

pub fn written(path: Str) -> Text {
  read_file("out/{path}") else panic("the file should have been written")
}

pub fn saved(path: Str) -> Text { written("site/moth.example/{path}") }

pub fn saved_dust() -> List<u8>? { read_file_bytes("out/site/moth.example/dust.zip") }

pub fn written_manifest() -> Manifest { json.decode<Manifest>(written("manifest.json")) }

pub fn written_file(path: Str) -> manifest.FileRecord {
  written_manifest().files.first_where(file => file.path == "site/moth.example/{path}")
    else panic("the file should be on record")
}

// Each gap's path on the site, with its reason.
pub fn written_gaps() -> List<(Text, ledger.Gap)> {
  written_manifest().gaps.map(gap => {
    (Text(samples.at(gap.url).text().trim_prefix("moth.example")), gap.reason)
  })
}

// Why each of the closer captures wasn't used, for a file or a gap.
pub fn reasons(passed_over: [manifest.Rejection]) -> List<capture.Flaw> {
  passed_over.map(other => other.reason)
}

pub const unconfirmed = "No checksum confirms it."

pub fn namesake_caution(url: Str) -> Text {
  "It may be moth.example{url}, which has the same name."
}

// The paths in the folder that a saved page's links lead to.
pub fn links_in(path: Str) -> List<Text> {
  contents = written(path)
  var paths = List<Text>()
  for token in html.tokens(contents) {
    :start(tag) = token else continue
    next = urls.resolve("file:///out/{path}", tag.get("href") else continue)
      else panic("a rewritten link is valid")
    paths.push(next.trim_prefix("file:///out/"))
  }

  paths
}

// Where the front page's links lead.
pub fn front_links() -> List<Text> { links_in("site/moth.example/index.html") }

// Follows links as a visitor would, and expects each to lead to a file.
pub fn expect_no_dead_links(path: Str, edit visited: Set<Text>) {
  if not visited.add(path) { return }
  contents = written(path)
  if path.starts_with("gaps/") {
    expect contents.contains("Gap")
    return
  }

  for token in html.tokens(contents) {
    :start(tag) = token else continue
    reference = tag.get("href") else tag.get("src") else continue
    next = urls.resolve("file:///out/{path}", reference) else panic("a rewritten link is valid")
    expect_no_dead_links(next.trim_prefix("file:///out/"), edit visited)
  }
}
