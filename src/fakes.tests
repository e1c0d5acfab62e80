// A fake web archive and mirror, for the tests that run the whole command.
import codec
import json
import time
import server/scenarios { FakeResponse, PeerRequest, Peers }
import ./capture
import ./digests { Algorithm }
import ./samples

// One capture. `url` may be just a path on moth.example, and `day` counts from the festival.
pub data Record {
  url: Text,
  day: Int,
  after_noon: Duration = 0s,
  body: List<u8> = [],
  status: Int = 200,
  is_repeat: Bool = false,  // if so, its status isn't listed
  location: Text? = none,
  content_type: Text = "text/html",
  full_size: Int? = none,
  encoding: Text? = none,
  archive_status: Int? = none,  // what the archive answers in place of this capture
}

pub fn page(url: Str, day: Int, markup: Str) -> Record {
  Record { url, day, body: concat(["<html><body>", markup, "</body></html>"]) }
}

fn Record.original(self) -> Text {
  if @url.starts_with("/") { "http://www.moth.example:80{@url}" } else { @url }
}

fn Record.taken(self) -> Moment { samples.day(@day) + @after_noon }

fn Record.timestamp(self) -> Text { capture.timestamp(@taken()) }

pub shared data Internet { records: List<Record> = [], mirrored: Map<Text, List<u8>> = Map() }

pub Internet is Peers {
  fn respond(edit self, request: PeerRequest) -> FakeResponse {
    if request.peer == "mirror" { return serve_mirror(@mirrored, request.route[1..].join("/")) }
    match request.route {
      ["GET", "cdx", "search", "cdx"] => list(@records, request)
      ["GET", "web", ..] => replay(@records, request)
      else => FakeResponse { status: 404 }
    }
  }
}

const rows_per_page = 5

fn list(records: [Record], request: PeerRequest) -> FakeResponse {
  pattern = request.query.get("url") else return FakeResponse { status: 400 }
  start = request.query.get("resumeKey")?.to_int() else 0
  matching = records.filter(
    record => record.original().replace(":80", "").lower_ascii().contains(pattern.lower_ascii())
  )

  var rows: List<List<Text>> = [["original", "timestamp", "statuscode", "digest"]]
  for record in matching[start..].first_items(rows_per_page) {
    digest = codec.base32(Algorithm.sha1.digest(record.body))
    status = if record.is_repeat { "-" } else { "{record.status}" }
    rows.push([record.original(), record.timestamp(), status, digest])
  }

  if start + rows_per_page < matching.size { rows.append([[], ["{start + rows_per_page}"]]) }
  FakeResponse { body: json.encode(rows) }
}

fn replay(records: [Record], request: PeerRequest) -> FakeResponse {
  var wanted = request.route[2..].join("")
  for name, value in request.query { wanted.add("?{name}={value}") }
  record = records.first_where(
    each => "{each.timestamp()}id_{each.original().replace("/", "")}" == wanted
  ) else return FakeResponse { status: 404 }
  if record.archive_status is some(status) { return FakeResponse { status } }

  var headers: List<(Text, Text)> = [
    ("content-type", record.content_type),
    ("memento-datetime", time.format_http(record.taken())),
  ]
  if record.location is some(location) { headers.push(("location", location)) }
  if record.full_size is some(size) { headers.push(("x-archive-orig-content-length", "{size}")) }
  if record.encoding is some(name) { headers.push(("content-encoding", name)) }
  FakeResponse { status: record.status, headers, binary_body: record.body }
}

// The day that the mirror gives for each of its files.
pub const mirrored_on = 30

// The mirror asks for a password here.
pub const locked_folder = "incoming"

fn serve_mirror(files: Map<Text, List<u8>>, path: Str) -> FakeResponse {
  if path.starts_with(locked_folder) { return FakeResponse { status: 401 } }
  if files.get(path) is some(file) {
    headers: List<(Text, Text)> = [("last-modified", time.format_http(samples.day(mirrored_on)))]
    return FakeResponse { headers, binary_body: file }
  }

  var listing = ""
  for name, _ in files {
    (first, rest) =
      (name.strip_prefix(if path.is_empty() { "" } else { "{path}/" }) else continue).cut('/')
    listing.add("<a href='{first.percent_encode()}{if rest is none { "" } else { "/" }}'>")
  }

  FakeResponse { body: listing }
}
