// A community mirror, which is a tree of ordinary folder listings.
import time
import web
import ./address { Address }
import ./document { Link }
import ./remote { Outage }

pub data Mirror { server: web.Client, files: Index? = none }

// The URLs of the mirror's files, by their names in lower case.
pub type Index = Map<Text, List<Text>>

// The listings are read when this is first called.
pub fn Mirror.urls_named(edit self, name: Str) -> List<Text> {
  if @files is none { @files = @index() }
  files = @files else panic("the listings were just read")
  files.get(name) else []
}

// Reads every listing at or below the mirror's own address.
fn Mirror.index(self) -> Index {
  top = remote.top(@server)
  var files = Index(), folders: List<Text> = [top], seen = Set<Address>()
  while folders.pop() is some(folder) {
    for link in @listing(folder) {
      :address(at) = link.target else continue
      is_below = link.url.starts_with(folder) and link.url != folder and not link.url.has('?')
      if not is_below or not seen.add(at) { continue }

      if not link.url.ends_with("/") {
        files.get_or_insert(at.file_name().lower_ascii(), []).push(link.url)
      } else if not is_in_a_loop(link.url.trim_prefix(top)) {
        folders.push(link.url)
      }
    }
  }

  files
}

pub fn Mirror.check_reachable(self) { _ = @listing(remote.top(@server)) }

fn Mirror.listing(self, folder: Str) -> List<Link> {
  found = @fetch(folder) else {
    // Mirrors list some folders that they don't let anyone into.
    if folder != remote.top(@server) { return [] }
    fail Outage { message: "{folder}: there's no folder listing" }
  }

  document.page(found.body, folder).links()
}

// A folder that's a link to its own parent would go on for ever.
fn is_in_a_loop(path: Str) -> Bool {
  names = path.split('/').list()
  names.any(name => names.count(other => other == name) > 2)
}

pub data MirrorFile { body: List<u8>, modified: Moment? }

// Returns none if the mirror says that it has no such file, or wants a password for it.
pub fn Mirror.fetch(self, url: Str) -> MirrorFile? {
  path = try @server.site.path_to(url)
  response = remote.get(@server, path, max_redirects: 5)
  if remote.is_refusal(response.status) or response.status == 401 { return none }
  if response.status != 200 {
    fail remote.outage(@server, path, "status {response.status}")
  }

  modified = time.parse_http(response.header("last-modified") else "", response.received_at)
  MirrorFile { body: response.body, modified }
}
