// The steps that the two searches of the mirror share: fetching and screening a file, and recording
// and saving the one that's chosen. The searches themselves only choose.
import file_trees { TreeWriter }
import ./address { Address }
import ./crawl { Crawl }
import ./ledger { Grounds, MirrorSource, SavedFile }
import ./losses { LostRelease }
import ./mirror { Mirror }
import ./output
import ./screening { Download }

// A mirror file that has a lost release's name. It `is_sound` if it passed screening.
pub data Offer { url: Text, modified: Moment?, body: List<u8>, is_sound: Bool }

// Even a file that fits a clue is screened, since what the archive knows may itself be of an error
// page, or of half a file.
pub fn fetch(source: Mirror, url: Str, release: LostRelease) -> Offer? {
  found = try source.fetch(url)
  is_sound = screening.flaw_in(release.address.as_file(), Download { body: found.body }) is none
  Offer { url, modified: found.modified, body: found.body, is_sound }
}

// The best offer so far.
pub data Find { body: List<u8>, origin: MirrorSource }

pub fn Find.new(take offer: Offer, take grounds: Grounds, take may_be: Address?) -> Find {
  Offer { url, modified, body, .. } = take offer
  Find { body, origin: MirrorSource { url, fetched: Clock.now(), modified, grounds, may_be } }
}

pub spec fn Find.was_downloaded(self) -> Bool {
  any Clock.now returned now { now == @origin.fetched }
    and any Mirror.fetch(_, url) returned some(found) {
      url == @origin.url and found.modified == @origin.modified and found.body == @body
    }
}

// Fills the release's gap.
pub fn Find.save(self, edit rescue: Crawl, edit tree: TreeWriter, release: LostRelease) {
  path = rescue.layout.place(release.address.as_file(), :binary(none))
  output.add(edit tree, path, @body)
  rescue.ledger.fill_gap(release.position, SavedFile(path, :mirror(@origin), @body))
}
