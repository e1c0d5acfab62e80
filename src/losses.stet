// Lists the gaps that the mirror may fill, each with what's known of its contents.
//
// --identify mustn't change what's saved without it. So a release is always judged as if there were
// no download scripts, while a script is judged with both kinds in view.
import ./address { Address }
import ./checksums { Checksums }
import ./crawl { Crawl }
import ./evidence { Clue }
import ./ledger { Entry, Ledger }
import ./releases { Releases }

// A release, or a download script, that's a gap at this position in the ledger.
pub data LostRelease { position: Size, address: Address, clues: List<Clue> }

pub fn LostRelease.telling_clues(self, record: Ledger) -> List<Clue> {
  @clues.filter(clue => clue.could_verify(record.entries[@position].passed_over))
}

pub fn lost_releases(rescue: Crawl) -> List<LostRelease> {
  claim every release in result {
    release.is_true_to(rescue.ledger, rescue.checksums, Releases {})
  }

  lost_among(rescue.ledger, rescue.checksums, Releases {})
}

// The checksums have to have been read with the `counted` scripts taken for releases.
pub fn lost_scripts(record: Ledger, published: Checksums, counted: Releases) -> List<LostRelease> {
  claim every release in result { release.is_true_to(record, published, counted) }

  lost_among(record, published, counted).filter(release => release.address.is_script())
}

// It's a gap that isn't skipped. Its clues are all of the checksums for it and what its own
// captures showed, and no more.
pub spec fn LostRelease.is_true_to(
  self,
  record: Ledger,
  published: Checksums,
  counted: Releases,
) -> Bool {
  name = @address.release_name()
  has_namesake = record.entries.count(entry => is_named(entry, name, counted)) > 1
  record.entries.get(@position) is some(own)
    and own.target == :address(@address)
    and own.outcome is :gap(reason)
    and reason != :skipped
    and @clues == published.clues_for(@address, has_namesake) + own.clues
}

spec fn is_named(entry: Entry, name: Text, counted: Releases) -> Bool {
  entry.outcome is not :superseded
    and entry.target is :address(at)
    and counted.has(at)
    and at.release_name() == name
}

fn lost_among(record: Ledger, published: Checksums, counted: Releases) -> List<LostRelease> {
  claim every release in result { release.is_true_to(record, published, counted) }

  name_counts = count_names(record.entries, counted)
  var lost = List<LostRelease>()
  for position, entry in record.entries {
    if entry.outcome.is_lost() and entry.target is :address(at) and counted.has(at) {
      given = published.clues_for(at, has_namesake: name_counts[at.release_name()] > 1)
      lost.push(LostRelease { position, address: at, clues: given + entry.clues })
    }
  }

  lost
}

fn count_names(entries: [Entry], counted: Releases) -> Map<Text, Int> {
  claim every name: Text {
    (result.get(name) else 0) == entries.count(entry => is_named(entry, name, counted))
  }

  var counts = Map<Text, Int>()
  for entry in entries {
    if entry.outcome is not :superseded and entry.target is :address(at) and counted.has(at) {
      counts.increment(at.release_name())
    }
  }

  counts
}
