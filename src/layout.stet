// Gives each saved file its own path, which any disk can hold and any link can have unescaped.
import ./address { Address }
import ./screening { Kind }

// Both are keyed in lower case, since some disks ignore it. `folders` has each one's spelling.
pub type Layout { files: Set<Text>, folders: Map<Text, Text> }

pub fn Layout.new() -> Layout { Layout { files: Set(), folders: Map() } }

// Disks limit names and paths. A longer one is shortened, and the manifest has the whole address.
const max_name_bytes = 100
const max_folder_depth = 8

// Returns a new path below site/ that's as close to the address as it can be.
pub fn Layout.place(edit self, at: Address, kind: Kind) -> Text {
  names = at.names()
  var folder = @enter("site", at.host)
  for name in names[..names.size - 1].first_items(max_folder_depth) {
    folder = @enter(folder, name)
  }

  (stem, extension) = file_name(at, kind)
  @claim_free_path("{folder}/{stem}", extension)
}

fn Layout.enter(edit self, parent: Str, name: Str) -> Text {
  var path = "{parent}/{portable(name)}"
  while @files.has(path.lower_ascii()) { path.add("_") }
  @folders.get_or_insert(path.lower_ascii(), path)
}

fn Layout.claim_free_path(edit self, stem: Str, extension: Str) -> Text {
  var path = "{stem}{extension}", copies = 1
  while @folders.has(path.lower_ascii()) or not @files.add(path.lower_ascii()) {
    copies += 1
    path = "{stem}~{copies}{extension}"
  }

  path
}

// A browser goes by the extension of a file on disk, so news.php?id=3 becomes news_id_3.php.html.
fn file_name(at: Address, kind: Kind) -> (Text, Text) {
  name = at.file_name()
  (before, after) = name.cut_last('.')

  var stem: Text = if name.is_empty() { "index" } else { before }
  if not at.query.is_empty() { stem.add("_{at.query}") }

  var extension = after.map(letters => ".{portable(letters)}") else ""
  lower = extension.lower_ascii()
  match kind {
    :page => if lower is not ".html" | ".htm" { extension.add(".html") }
    :style_sheet => if lower != ".css" { extension.add(".css") }
    :binary(some(format)) => if lower is "" | ".php" | ".php3" | ".asp" | ".cgi" | ".pl" {
      extension.add(".{format.extension}")
    }
    :binary(none) | :text => {}
  }

  (portable(stem), extension)
}

fn portable(name: Str) -> Text {
  var safe = ""
  for c in name.first_bytes(max_name_bytes).chars {
    safe.push_char(if c is 'a'..='z' | 'A'..='Z' | '0'..='9' | '-' | '.' | '~' { c } else { '_' })
  }

  first_word = safe.cut('.').0.lower_ascii()
  is_hidden_or_device = first_word is "" | "con" | "prn" | "aux" | "nul"
  if is_hidden_or_device { safe.insert(0, "_") }
  if safe.ends_with(".") { safe.add("_") }
  safe
}

// Returns the link that leads from the file at one path to the file at another.
pub fn href(from: Str, to: Str) -> Text {
  shared_size = from.common_prefix(to).find_last('/').map(slash => slash + 1) else 0
  "../".repeat(from[shared_size..].count("/")) + to[shared_size..]
}
