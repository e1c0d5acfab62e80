// Addresses on the lost site, in a form in which two spellings of the same one are equal.
import url

// The scheme, a leading "www.", a default port and a final "index.html" are left out, since old
// sites and their captures mix them freely. `path` begins with a slash. It and `query` are
// percent-encoded in one way.
pub data Address { host: Text, path: Text, query: Text = "" }

pub Address is Shown {
  fn text(self) -> Text {
    if @query.is_empty() { "{@host}{@path}" } else { "{@host}{@path}?{@query}" }
  }
}

table default_port(scheme: Str) -> Int? {
  "http"  => 80
  "https" => 443
  "ftp"   => 21
  else    => none
}

// Returns none unless `absolute` is an http, https or ftp URL.
pub fn Address.parse(absolute: Str) -> Address? {
  repaired = try url.repair(absolute)
  parts = try url.parse(repaired)
  usual_port = try default_port(try parts.normalized_scheme())
  domain = try parts.normalized_host()

  var host: Text = domain.trim_prefix("www.")
  if parts.port is some(port) and Int(port) != usual_port { host.add(":{port}") }

  Address.from_parts(host, parts.path, parts.query else "")
}

// What an Address leaves out of a URL, though a server may have answered differently for it.
pub data Spelling { is_https: Bool, has_www: Bool, has_index: Bool }

pub fn spelling_of(absolute: Str) -> Spelling? {
  repaired = try url.repair(absolute)
  parts = try url.parse(repaired)
  Spelling {
    is_https: parts.normalized_scheme() == "https",
    has_www: (try parts.normalized_host()).starts_with("www."),
    has_index: parts.path.percent_decode_lenient().ends_with("/index.html"),
  }
}

// The path and the query may be spelled in any way.
pub fn Address.from_parts(host: Str, written_path: Str, written_query: Str) -> Address {
  whole_path = url.remove_dot_segments(if written_path.is_empty() { "/" } else { written_path })
  var path = whole_path.split('/').map(name => respelled(name, plus_is_space: false)).join("/")
  if path.ends_with("/index.html") { path = path.trim_suffix("index.html") }

  query = written_query.split('&').map(pair => {
    pair.split('=').map(half => respelled(half, plus_is_space: true)).join("=")
  })

  Address { host, path, query: query.join("&") }
}

fn respelled(part: Str, plus_is_space: Bool) -> Text {
  legacy_text(part.percent_decode_lenient(plus_is_space)).percent_encode()
}

// Reads bytes as UTF-8 if they're valid, and otherwise as Latin-1, which most old sites used.
pub fn legacy_text(bytes: [u8]) -> Text {
  if bytes.utf8() is some(text) { text } else { Text.from_latin1(bytes) }
}

// The decoded names in the path. The last is empty if this is a folder.
pub fn Address.names(self) -> List<Text> {
  @path.trim_prefix("/").split('/').map(name => legacy_text(name.percent_decode_lenient()))
}

pub fn Address.file_name(self) -> Text {
  legacy_text((@path.cut_last('/').1 else @path).percent_decode_lenient())
}

// In lower case and without its dot, or empty if there's none.
pub fn Address.extension(self) -> Text {
  name = @file_name()
  (name.cut_last('.').1 else "").lower_ascii()
}

// Archives, programs, disk images, music and video.
const release_extensions: List<Text> = [
  "zip", "rar", "7z", "lha", "lzh", "lzx", "arj", "ace", "gz", "tgz", "bz2", "xz", "tar", "sit",
  "exe", "com", "prg", "jar", "gba", "nds", "xex", "adf", "dms", "d64", "t64", "tap", "dmg", "iso",
  "mod", "xm", "s3m", "it", "sid", "mp3", "ogg", "avi", "mpg", "mpeg", "mov", "mp4", "mkv", "wmv",
]

pub fn Address.is_release(self) -> Bool { release_extensions.has(@extension()) }

// A download script names just one release in its query, as dl.php?file=demos/lamp.zip does.
pub fn Address.is_script(self) -> Bool { @scripted_file() is not none }

// What a script's release is screened and saved as, such as dl.php/lamp.zip. Any other address is
// left as it is.
pub fn Address.as_file(self) -> Address { @scripted_file() else self }

// The name in lower case that a release, or a script's release, is looked for by.
pub fn Address.release_name(self) -> Text { @as_file().file_name().lower_ascii() }

fn Address.scripted_file(self) -> Address? {
  if @is_release() { return none }

  named = @query.split('&').filter_map(pair => {
    name = last_name_in(legacy_text((try pair.cut('=').1).percent_decode_lenient()))
    file = Address { host: @host, path: "{@path.trim_suffix("/")}/{name.percent_encode()}" }
    if file.is_release() { file } else { none }
  })

  if named is [file] { file } else { none }
}

// A URL's host isn't a file's name, though it may end in .com.
fn last_name_in(value: Str) -> Text {
  path = value.cut_text("://").1.map(rest => rest[rest.find_or_end('/')..]) else value
  path.split_in(ascii_set(`/\`)).last() else ""
}

// The path of the folder that this address is in, with its final slash.
pub fn Address.folder(self) -> Text { "{@path.cut_last('/').0}/" }

// Some servers ignored letter case.
pub fn Address.is_spelling_of(self, other: Address) -> Bool {
  @text().equals_no_case_ascii(other.text())
}

// Whether this is a usual way to reach the same folder's main page, as /a and /a/index.php are.
// With a query of its own, as in index.php?page=news, it's another page.
pub fn Address.is_alias_of(self, main_page: Address) -> Bool {
  if @host != main_page.host or not (@query.is_empty() or @query == main_page.query) {
    return false
  }

  name = @file_name()
  folder = main_page.folder()
  "{@path}/".equals_no_case_ascii(folder)
    or (@folder().equals_no_case_ascii(folder) and name.cut('.').0 is "" | "index" | "default")
}

// A site is all that's in its front page's folder. One at the top of a host has its subdomains too.
pub fn Address.is_on_site(self, front_page: Address) -> Bool {
  folder = front_page.folder()
  if @host == front_page.host { return "{@path}/".starts_with_no_case_ascii(folder) }
  folder == "/" and @host.ends_with(".{front_page.host}")
}

// Reads a front page as a person types it, perhaps without its scheme or its final slash.
pub fn parse_front_page(typed: Str) -> Address? {
  address = try Address.parse(if typed.contains("://") { typed } else { "http://{typed}" })
  name = address.file_name()
  if name.is_empty() or name.has('.') {
    address
  } else {
    Address { ..address, path: "{address.path}/" }
  }
}
