// A web archive that speaks the Wayback Machine's protocol.
import codec
import json
import time
import url as urls
import web
import ./address { Address }
import ./capture { Capture, Flaw }
import ./choice
import ./compression
import ./digests { Algorithm }
import ./remote { Outage }
import ./screening { Download }

pub data Archive { server: web.Client }

// Returns the captures of all that's on a site, and perhaps of some neighboring addresses.
pub fn Archive.list_site(self, front_page: Address) -> List<Capture> {
  folder = front_page.folder()
  if folder == "/" and not front_page.host.has(':') { return @list(front_page.host, :domain) }
  @list("{front_page.host}{folder.trim_suffix("/")}", :prefix)
}

pub fn Archive.list_address(self, wanted: Address) -> List<Capture> { @list(wanted.text(), :exact) }

type Scope = domain | prefix | exact

fn Archive.list(self, pattern: Str, scope: Scope) -> List<Capture> {
  first: Url = "/cdx/search/cdx?url={pattern}&matchType={scope.name}&output=json&fl=original,timestamp,statuscode,digest&limit=10000&showResumeKey=true"
  var captures = List<Capture>(), path = first, keys = Set<Text>()
  loop {
    response = remote.get(@server, path, decompress: true)

    // Another site may have had itself excluded, which mustn't stop the rescue of this one.
    if scope == :exact and remote.is_refusal(response.status) and keys.is_empty() { return [] }
    if response.status != 200 {
      fail remote.outage(@server, path, "status {response.status}")
    }

    page =
      parse_list(response.body) else fail remote.outage(@server, path, "this isn't a capture list")
    captures.extend(page.captures)

    key = page.resume_key else return captures
    if not keys.add(key) {
      fail remote.outage(@server, path, "the capture list goes in circles")
    }

    path = first.add_query_param("resumeKey", key)
  }
}

data ListPage { captures: List<Capture> = [], resume_key: Text? = none }

// A row that can't be read spoils the list, since it may be the closest capture.
fn parse_list(body: [u8]) -> ListPage? {
  var page = ListPage {}
  for row in try json.try_decode<List<List<Text>>>(try body.utf8()) {
    match row {
      [] | ["original", "timestamp", "statuscode", "digest"] => {}
      [key] => page.resume_key = try key.percent_decode(plus_is_space: true)
      [url, stamp, status, digest] => page.captures.push(Capture {
        url,
        taken: try capture.parse_timestamp(stamp),
        status: status.to_int(),
        sha1: parse_digest(digest),
      })
      else => return none
    }
  }

  page
}

fn parse_digest(listed: Str) -> List<u8>? {
  digest = try codec.from_base32(listed.trim_prefix("sha1:"))
  if digest.size == Algorithm.sha1.size { digest } else { none }
}

// Where a capture's bytes are, as the site sent them.
pub fn Archive.url_of(self, listed: Capture) -> Text {
  original = without_dot_segments(listed.url).percent_encode(keep: safe_in_url)
  "{remote.top(@server)}web/{capture.timestamp(listed.taken)}id_/{original}"
}

// Old crawlers left those in, but they can't be sent. The archive finds the capture without them.
fn without_dot_segments(original: Str) -> Text {
  (location, _) = original.cut('?')
  (_, some(host_and_path)) = location.cut_text("://") else return original
  path = host_and_path[host_and_path.find_or_end('/')..]
  "{location.trim_suffix(path)}{urls.remove_dot_segments(path)}{original.trim_prefix(location)}"
}

const safe_in_url =
  ascii_set_where(c => c is '!'..='~' and c is not '"' | '#' | '<' | '>' | '\\' | '`')

// What the site answered on the day of a capture. A redirect holds a URL, which may be relative.
pub type Replay = content(Download) | redirect(Text) | flawed(Flaw)

pub fn Archive.replay(self, listed: Capture) -> Replay {
  // The bytes are the archive's answer at the capture's own URL, and it gave them no other date.
  claim if succeeds and result is :content(download) {
    any remote.get(server, asked) returned answer {
      server.site.path_to(@url_of(listed)) == asked
        and answer.status == 200
        and came_from(download, answer)
        and if answer.header("memento-datetime") is some(date) {
          time.parse_http(date, listed.taken) == listed.taken
        }
    }
  }

  // There's just one answer, so the bytes that are checked are the ones that are used.
  claim remote.get.calls.size <= 1
  claim if succeeds and result is :content(download) and not download.is_short() {
    every remote.get returned answer {
      listed.sha1 is none
        or answer.header("x-archive-orig-transfer-encoding") is not none
        or listed.sha1 == Algorithm.sha1.digest(answer.body)
    }
  }

  // No sign of a cut is lost on the way. A compressed capture is judged before it's unpacked.
  claim if succeeds and result is :content(download) and not download.is_short() {
    any remote.get returned answer { looks_whole(answer) and came_from(download, answer) }
  }

  path = @server.site.path_to(@url_of(listed)) else return :flawed(:withheld)
  response = remote.get(@server, path, listed.sha1)
  if is_from_another_date(listed, response) { return :flawed(:withheld) }

  // Only an answer that has this header is the site's own, and not the archive's.
  served = response.header("memento-datetime")
  if served is none and response.status != 200 and listed.status != Int(response.status) {
    if remote.is_refusal(response.status) { return :flawed(:withheld) }
    fail remote.outage(@server, path, "status {response.status}")
  }

  if choice.status_flaw(response.status) is some(flaw) { return :flawed(flaw) }
  if response.status != 200 {
    location = response.header("location") else return :flawed(:dead_redirect)
    return :redirect(original_of(location))
  }

  download = download_of(response)
  if download.is_short() { return :content(download) }
  if is_damaged(listed, response) { return :flawed(:damaged) }

  // The size and the digest were those of the compressed bytes, so it's unpacked only now.
  match compression.undo(response.body, response.header("content-encoding") else "", listed.url) {
    :as_sent => :content(download)
    :unpacked(body) => :content(Download { ..download, full_size: body.size, body })
    :cut_off => :content(Download { ..download, is_truncated: true })
    :unreadable => :flawed(:unreadable)
  }
}

spec fn came_from(download: Download, answer: web.Response) -> Bool {
  answer.body == download.body or any compression.undo(sent, _, _) returned :unpacked(plain) {
    sent == answer.body and plain == download.body
  }
}

spec fn looks_whole(answer: web.Response) -> Bool {
  stated = answer.header("x-archive-orig-x-crawler-content-length")
    else answer.header("x-archive-orig-content-length")

  not answer.truncated
    and not (answer.header("warning") is some(warning) and warning.contains("truncated"))
    and not (stated?.to_int() is some(size) and answer.body.size < size)
}

// An archive may rewrite a redirect to lead to its own copy.
fn original_of(location: Str) -> Str {
  (start, some(rest)) = location.cut_text("id_/") else return location
  if capture.parse_timestamp(start.last_bytes(14)) is none { location } else { rest }
}

// In place of a capture that it can't read, an archive offers one from another date.
fn is_from_another_date(listed: Capture, response: web.Response) -> Bool {
  response.header("memento-datetime") is some(date)
    and time.parse_http(date, listed.taken) != listed.taken
}

fn download_of(response: web.Response) -> Download {
  // Some crawlers put the size that they kept in place of the site's, and move that to this header.
  size = response.header("x-archive-orig-x-crawler-content-length")
    else response.header("x-archive-orig-content-length")

  Download {
    body: response.body,
    content_type: (response.header("content-type") else "").lower_ascii(),
    full_size: size?.to_int()
      else if response.truncated { response.content_length() } else { none },
    is_truncated: response.truncated or (response.header("warning") else "").contains("truncated"),
  }
}

// Some crawlers hashed a chunked body together with its framing, so such a digest proves nothing.
fn is_damaged(listed: Capture, response: web.Response) -> Bool {
  listed.sha1 is some(digest)
    and response.header("x-archive-orig-transfer-encoding") is none
    and Algorithm.sha1.digest(response.body) != digest
}
