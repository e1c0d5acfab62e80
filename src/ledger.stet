// The record of a rescue: what became of everything that a saved page links to.
import codec
import sha256
import ./address { Address }
import ./capture { Capture }
import ./choice { Candidate }
import ./document { Document, Link, Target }
import ./evidence { Clue }
import ./references { Role }
import ./screening { Kind }
import ./signs { Sign }

// `url` is the original, as it was first linked to. `passed_over` has the captures that were closer
// than the one that's used, and `links` are those in the saved file.
pub data Entry {
  target: Target,
  url: Text,
  outcome: Outcome,
  passed_over: List<Candidate> = [],
  links: List<Link> = [],
  clues: List<Clue> = [],  // what flawed captures showed of a gap's contents
  refused_files: List<RefusedFile> = [],
  dead_ends: List<DeadEnd> = [],  // a gap's redirects, the closest first
}

// A redirect that was no use when it was tried.
pub data DeadEnd { capture: Capture, to: Address }

// Whether the links on record are the ones that will be rewritten.
pub spec fn Entry.has_its_links(self) -> Bool {
  if @outcome is :saved(file) and file.document is some(kept) {
    @links == kept.links()
  } else {
    true
  }
}

// A mirror file that has the right name, and that a gap shows as refused.
pub data RefusedFile { source: Text, size: Int, sha256: Text, sign: Text? = none }

pub fn RefusedFile.new(source: Str, body: [u8], sign: Sign? = none) -> RefusedFile {
  RefusedFile {
    source,
    size: body.size,
    sha256: codec.hex(sha256.sha256(body)),
    sign: sign?.description(),
  }
}

// An entry is `superseded` if it was a gap until one of its redirects came to work, or until it was
// reopened.
pub type Outcome = saved(SavedFile) | gap(Gap) | superseded

// Whether it's a gap that the group would like to have filled.
pub fn Outcome.is_lost(self) -> Bool { self is :gap(reason) and reason != :skipped }

// `size` and `sha256` describe the file as it was downloaded. A page or a style sheet keeps its
// `document`, which can't be written until all of its links are settled.
pub data SavedFile {
  path: Text,
  source: Source,
  size: Int,
  sha256: Text,
  kind: Kind = :binary(none),
  document: Document? = none,
}

pub fn SavedFile.new(path: Str, take source: Source, body: [u8]) -> SavedFile {
  SavedFile { path, source, size: body.size, sha256: codec.hex(sha256.sha256(body)) }
}

pub spec fn SavedFile.describes(self, body: List<u8>) -> Bool {
  @size == body.size and @sha256 == codec.hex(sha256.sha256(body))
}

pub type Source = archive(Capture) | mirror(MirrorSource)

// `may_be` is another release of the same name, if nothing rules out that this is its file.
pub data MirrorSource {
  url: Text,
  fetched: Moment,
  modified: Moment?,
  grounds: Grounds,
  may_be: Address?,
}

// A mirror file is either verified by a clue, or only identified by a sign.
pub type Grounds = clue(Clue) | sign(Sign)

pub table Gap        | label: Str {
  never_captured     | "The archive lists no capture of it."
  nothing_acceptable | "None of the archive's captures of it is acceptable."
  off_site           | "It's on another site, which isn't part of this rescue."
  broken_link        | "The link was already broken on the original site."
  skipped            | "It was left out with --skip."
}

// An address whose chosen capture sends visitors on to the entry at position `to`.
pub data Redirect { from: Address, capture: Capture, to: Size, passed_over: List<Candidate> }

pub type Ledger {
  pub readonly entries: List<Entry> = [],
  pub readonly redirects: List<Redirect> = [],
  pub readonly positions: Map<Target, Size> = Map(),
  finished: Size = 0,  // how many entries are known to have all of their links settled
}
  // A settled target leads to an entry, which is a saved file or a gap.
  claim every _, position in @positions {
    position < @entries.size and @entries[position].outcome is not :superseded
  }
  // That entry is the target's own, unless a redirect that's on record leads there.
  claim every target, position in @positions {
    @entries[position].target == target or any redirect in @redirects {
      target == :address(redirect.from) and redirect.to == position
    }
  }
  claim every entry in @entries { entry.has_its_links() }
  // Once a file is on record, its source and date stay as they are.
  claim every method {
    every at, was in old @entries {
      at < @entries.size
        and @entries[at].target == was.target
        and if was.outcome is :saved(_) { @entries[at].outcome == was.outcome }
    }
  }
  claim @finished <= @entries.size
  claim every at in 0..@finished {
    every link in @entries[at].links { @positions.has(link.target) }
  }

pub fn Ledger.new() -> Ledger { Ledger {} }

// Returns the new entry's position.
pub fn Ledger.add(edit self, take entry: Entry) -> Size {
  require entry.outcome is not :superseded
  proved require entry.has_its_links()
  claim result < @entries.size
  claim @entries == old @entries + [old entry] and @positions.get((old entry).target) == result

  position = @entries.size
  @positions[entry.target] = position
  @entries.push(entry)
  position
}

pub fn Ledger.add_redirect(edit self, take redirect: Redirect) {
  require redirect.to < @entries.size and @entries[redirect.to].outcome is not :superseded
  claim @redirects == old @redirects + [old redirect]
  claim @positions.get(:address((old redirect).from)) == (old redirect).to

  @positions[:address(redirect.from)] = redirect.to
  @redirects.push(redirect)
}

// Puts a redirect in a gap's place. All that led to the gap now leads on to where the redirect
// does.
pub fn Ledger.redirect_gap(edit self, position: Size, take redirect: Redirect) {
  require position < @entries.size and @entries[position].outcome is :gap(_)
  require @entries[position].target == :address(redirect.from) and redirect.to != position
  require redirect.to < @entries.size and @entries[redirect.to].outcome is not :superseded

  for _, edit at in @positions {
    if at == position { at = redirect.to }
  }

  for edit earlier in @redirects {
    if earlier.to == position { earlier.to = redirect.to }
  }

  @entries[position].outcome = :superseded
  @redirects.push(redirect)
}

// Takes back the gaps of download scripts on other sites, so that their links are settled afresh.
pub fn Ledger.reopen_scripts(edit self) {
  for edit entry in @entries {
    if entry.outcome is :gap(:off_site) and entry.target is :address(at) and at.is_script() {
      entry.outcome = :superseded
    }
  }

  @positions.retain((_, position) => @entries[position].outcome is not :superseded)
  @finished = 0
}

pub fn Ledger.fill_gap(edit self, position: Size, take file: SavedFile) {
  require position < @entries.size and @entries[position].outcome is :gap(_)
  proved require file.document is none
  claim @entries[position].outcome == :saved(old file)
  claim if (old self).is_closed() { @is_closed() }

  @entries[position].outcome = :saved(file)
}

// This takes the place of any earlier note on the same file.
pub fn Ledger.note_refused(edit self, position: Size, take file: RefusedFile) {
  require position < @entries.size
  claim if (old self).is_closed() { @is_closed() }

  @entries[position].refused_files.retain(other => other.source != file.source)
  @entries[position].refused_files.push(file)
}

// Whether every link in every saved file leads to a saved file or a gap.
pub spec fn Ledger.is_closed(self) -> Bool {
  every entry in @entries {
    every link in entry.links {
      @positions.get(link.target) is some(at) and at < @entries.size
    }
  }
}

// Returns the next links that lead nowhere yet.
pub fn Ledger.unsettled_links(edit self) -> List<Link> {
  claim if result.is_empty() { @is_closed() }

  while @finished < @entries.size {
    open = @entries[@finished].links.filter(link => not @positions.has(link.target))
    if not open.is_empty() { return open }
    @finished += 1
  }

  []
}

// The releases that were reached, whether each is a file, a redirect or a gap.
pub fn Ledger.releases(self) -> List<Address> {
  @positions.filter_map((target, _) => if target is :address(at) and at.is_release() {
    at
  } else {
    none
  })
}

pub fn Ledger.summary(self) -> Text {
  files = @entries.count(entry => entry.outcome is :saved(_))
  gaps = @entries.count(entry => entry.outcome is :gap(_))
  "{files.with_noun("file", "files")} saved, and {gaps.with_noun("gap", "gaps")}."
}

pub fn Ledger.count_identified(self) -> Int {
  @entries.count(entry => {
    entry.outcome is :saved(file) and file.source is :mirror(copied) and copied.grounds is :sign(_)
  })
}

// Returns the path of an entry's file, or of the label for its gap.
pub fn Ledger.path_of(self, position: Size, role: Role = :visit) -> Text {
  match @entries[position].outcome {
    :saved(file) => file.path
    :gap(_) if role == :picture => "gaps/{position}.svg"
    :gap(_) => "gaps/{position}.html"
    :superseded => panic("nothing leads to such an entry")
  }
}
