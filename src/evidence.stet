// Decides whether a file from the mirror is the one that was lost. Nothing here sees a file's name.
import codec
import time
import ./address { Address }
import ./capture { Capture }
import ./choice { Candidate }
import ./digests { Algorithm }
import ./screening { Download }

pub data Checksum { algorithm: Algorithm, digest: List<u8> }

// Reads one in hexadecimal, whose length says which kind it is.
pub fn Checksum.parse(word: Str) -> Checksum? {
  algorithm = try Algorithm.all.first_where(each => each.size * 2 == word.size)
  Checksum { algorithm, digest: try codec.from_hex(word) }
}

// Something that's known about the lost file's contents.
pub type Clue =
  | published(Checksum, Notice)  // by the group
  | listed(Checksum, Capture)    // by the archive, for a capture that it couldn't send
  | fragment(Fragment)

// Where the group gave a checksum, and the exact address that it gave it for, if it named one.
pub data Notice { place: Publication, address: Address? }

pub type Publication =
  | page(Text)  // the URL of a saved page or text
  | checksums_file

pub Publication is Shown {
  fn text(self) -> Text {
    match self {
      :page(url) => url
      :checksums_file => "the --checksums file"
    }
  }
}

// The first `size` bytes of a file that had `full_size`, from a capture that was cut off.
pub data Fragment { size: FragmentSize, checksum: Checksum, full_size: Int, capture: Capture }

// A shorter start could be just a header that many files share.
const min_fragment_size = 1024
pub type FragmentSize = Int where it >= min_fragment_size

// Where a disk image's directory begins. Up to there, many disks are blank or alike, and all
// floppies of a kind have the same size.
table common_start(extension: Str) -> Int {
  "adf" => 450_560
  "d64" => 91_392
  "iso" => 32_768
  else  => 0
}

// Returns what a capture that was cut off tells about the whole file. Its start isn't enough
// without its size, since a release's party version and its final one often begin alike.
pub fn from_cut_capture(extension: Str, listed: Capture, download: Download) -> Clue? {
  // A fragment stands for all of the bytes that survive, and for the size that the site gave.
  claim if result is some(clue) {
    clue is :fragment(start)
      and start.size == download.body.size
      and start.size >= common_start(extension) + 1024
      and start.checksum.is_of(download.body)
      and start.full_size == download.full_size
  }

  size = download.body.size
  full_size = try download.full_size
  if not (common_start(extension) + min_fragment_size <= size < full_size) { return none }

  checksum = Checksum { algorithm: :sha256, digest: Algorithm.sha256.digest(download.body) }
  :fragment(Fragment { size, checksum, full_size, capture: listed })
}

pub fn from_listing(listed: Capture) -> Clue? {
  :listed(Checksum { algorithm: :sha1, digest: try listed.sha1 }, listed)
}

pub fn Checksum.is_of(self, bytes: [u8]) -> Bool { @algorithm.digest(bytes) == @digest }

pub fn Clue.fits(self, body: [u8]) -> Bool {
  claim if self is :published(checksum, _) | :listed(checksum, _) { result == checksum.is_of(body) }
  claim if result and self is :fragment(start) {
    1024 <= start.size <= body.size
      and body.size == start.full_size
      and start.checksum.is_of(body[..start.size])
  }

  match self {
    :published(checksum, _) | :listed(checksum, _) => checksum.is_of(body)
    :fragment(start) => body.size == start.full_size
      and start.size <= body.size
      and start.checksum.is_of(body[..start.size])
  }
}

spec fn Clue.capture(self) -> Capture? {
  match self {
    :published(_, _) => none
    :listed(_, listed) => listed
    :fragment(start) => start.capture
  }
}

// The time of the capture that it comes from, if it does.
pub fn Clue.taken(self) -> Moment? {
  match self {
    :published(_, _) => none
    :listed(_, listed) => listed.taken
    :fragment(start) => start.capture.taken
  }
}

// Whether it's about this exact address, letter case included.
pub fn Clue.is_for(self, release: Address) -> Bool {
  claim if result and self is :published(_, notice) { notice.address == release }
  claim if result and @capture() is some(listed) { Address.parse(listed.url) == release }

  match self {
    :published(_, notice) => notice.address == release
    :listed(_, listed) => Address.parse(listed.url) == release
    :fragment(start) => Address.parse(start.capture.url) == release
  }
}

// The SHA-1 that's listed for a redirect or an error is that of the server's message. A repeat of
// an earlier capture has no listed status, so it only shows as an error among those that were
// `refused`.
pub fn Clue.could_verify(self, refused: [Candidate]) -> Bool {
  :listed(_, listed) = self else return true
  status =
    listed.status else return not refused.has(Candidate { capture: listed, flaw: :error_status })
  status == 200
}

// The group's own word comes first, and then the captures, as they do for any address.
pub fn Clue.outranks(self, other: Clue, target: Moment) -> Bool {
  claim if other is :published(_, _) { not result }
  claim if self is :published(_, _) and other is not :published(_, _) { result }
  claim if @capture() is some(own) and other.capture() is some(theirs) {
    result == choice.beats(own.taken, theirs.taken, target)
  }

  theirs = other.taken() else return false
  own = @taken() else return true
  choice.beats(own, theirs, target)
}

// A mirror file that may be saved. Only `verify` makes one.
pub type Verified { pub readonly body: List<u8>, pub readonly clue: Clue }

// If the group published any checksums for the file, only those count.
pub fn verify(take body: List<u8>, clues: [Clue], target: Moment) -> Verified? {
  claim if result is some(file) {
    file.body == old body and clues.has(file.clue) and file.clue.fits(file.body)
  }

  claim if clues.is_empty() { result is none }
  claim if result is some(file) and clues.any(clue => clue is :published(_, _)) {
    file.clue is :published(_, _)
  }

  // It's credited with the best clue that it fits.
  claim if result is some(file) {
    every clue in clues {
      if clue.fits(old body) { not clue.outranks(file.clue, target) }
    }
  }

  // A file that fits is only refused in favor of the group's own word.
  claim if result is none {
    every clue in clues {
      if clue.fits(old body) {
        clue is not :published(_, _) and clues.any(other => other is :published(_, _))
      }
    }
  }

  has_published = clues.any(clue => clue is :published(_, _))
  var best: Clue? = none
  for clue in clues {
    if has_published and clue is not :published(_, _) { continue }
    if best is some(leader) and not clue.outranks(leader, target) { continue }
    if clue.fits(body) { best = clue }
  }

  Verified { body, clue: try best }
}

pub fn Clue.description(self) -> Text {
  match self {
    :published(checksum, notice) =>
      "It has the {checksum.algorithm.title} that's given in {notice.place}."
    :listed(checksum, listed) =>
      "It has the {checksum.algorithm.title} that the archive lists for {time.date(listed.taken)}."
    :fragment(start) => "It has the full size and the first {start.size.with_commas()} bytes of the cut-off capture of {time.date(start.capture.taken)}."
  }
}
