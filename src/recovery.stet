// Fills the gaps that are release files from a mirror. A name only says which files to look at.
import file_trees { TreeWriter }
import ./address { Address }
import ./crawl { Crawl }
import ./evidence { Verified }
import ./finds { Find }
import ./ledger { Ledger, RefusedFile }
import ./losses { LostRelease }
import ./mirror { Mirror }
import ./namesakes { Namesakes }
import ./output
import ./screening

// Returns the positions of the releases that were decided by a checksum or a capture.
pub fn recover_releases(
  edit rescue: Crawl,
  edit tree: TreeWriter,
  edit source: Mirror,
) -> Set<Size> {
  claim if (old rescue.ledger).is_closed() { rescue.ledger.is_closed() }
  claim before recover(_, _, _, release, _, _) {
    any losses.lost_releases returned lost { lost.has(release) }
  }

  // With or without --identify, each release that has a clue is looked for here. If the clue is a
  // checksum from the group, a cut-off capture or the SHA-1 of a success, that decides it.
  claim if succeeds {
    any losses.lost_releases returned lost {
      every release in lost {
        (release.clues.is_empty() or recover(release: release) called)
          and (result.has(release.position)
            or every clue in release.clues { clue is :listed(_, listed) and listed.status != 200 })
      }
    }
  }

  lost = losses.lost_releases(rescue)
  if lost.is_empty() { return Set() }

  known = Namesakes(rescue, lost)
  for index, release in lost {
    invariant every done in lost[..index] { done.clues.is_empty() or recover(release: done) called }

    // Nothing could be saved here, and its files will be downloaded to look for a sign.
    if rescue.identifies and release.clues.is_empty() { continue }

    urls = source.urls_named(release.address.release_name())
    recover(edit rescue, edit tree, source, release, known.first_of(release.address), urls)
  }

  decided = lost.filter(release => not release.telling_clues(rescue.ledger).is_empty())
  Set.of(decided.map(release => release.position))
}

// Whether the file is tied to this exact address. Versions often begin alike, so a cut-off capture
// doesn't say which of them a checksum meant.
fn is_tied_to(release: LostRelease, file: Verified) -> Bool {
  file.clue.is_for(release.address)
    or release.clues.any(
      clue => clue is not :fragment(_) and clue.is_for(release.address) and clue.fits(file.body)
    )
}

// Saves the file that fits the best clue, and of several that do, the first.
pub fn recover(
  edit rescue: Crawl,
  edit tree: TreeWriter,
  source: Mirror,
  release: LostRelease,
  namesake: Address?,
  urls: [Text],
) {
  // Whatever is saved fits something that's known about the lost file's contents.
  claim before output.add(_, _, contents) {
    any clue in release.clues { clue.fits(contents) }
  }

  // If the group gave any checksums, it has one of those.
  claim before output.add(_, _, contents) {
    if any clue in release.clues { clue is :published(_, _) } {
      any clue in release.clues { clue is :published(checksum, _) and checksum.is_of(contents) }
    }
  }

  // No file that was verified fits a better clue, and the search only stops early at the best.
  claim before Ledger.fill_gap(_, _, file) {
    file.source is :mirror(origin)
      and origin.grounds is :clue(used)
      and every evidence.verify returned answer {
        if answer is some(other) { not other.clue.outranks(used, old rescue.goal.target) }
      }
      and (urls.all(url => Mirror.fetch(url: url) called)
        or not release.clues.any(clue => clue.outranks(used, old rescue.goal.target)))
  }

  claim before evidence.verify(_, clues, target) {
    clues == release.clues and target == old rescue.goal.target
  }

  // If there's a namesake, it's named unless the file fits a clue about this exact address.
  claim before Ledger.fill_gap(_, _, file) {
    file.source is :mirror(origin)
      and (origin.may_be == namesake or any output.add(_, _, contents) returned _ {
        any clue in release.clues { clue.is_for(release.address) and clue.fits(contents) }
      })
  }

  // It passed screening too.
  claim before output.add(_, _, contents) {
    any screening.flaw_in(at, download) returned none {
      at == release.address.as_file() and download.body == contents
    }
  }

  // The file fills this release's gap. Its record has the URL that sent those bytes, and the time.
  claim output.add.calls.size <= 1
  claim after output.add returned _ { Ledger.fill_gap called }
  claim before Ledger.fill_gap(_, position, file) {
    position == release.position
      and file.source is :mirror(origin)
      and origin.grounds is :clue(used)
      and any Clock.now returned now { now == origin.fetched }
      and any Mirror.fetch(_, url) returned some(found) {
        url == origin.url
          and found.modified == origin.modified
          and file.describes(found.body)
          and release.clues.has(used)
          and used.fits(found.body)
          and output.add(_, file.path, found.body) returned _
      }
  }

  claim if (old rescue.ledger).is_closed() { rescue.ledger.is_closed() }

  target = rescue.goal.target
  var best: Find? = none
  for index, url in urls {
    invariant urls[..index].all(done => Mirror.fetch(url: done) called)
    invariant if best is some(leader) {
      leader.was_downloaded()
        and leader.origin.grounds is :clue(used)
        and release.clues.has(used)
        and used.fits(leader.body)
        and (leader.origin.may_be == namesake
          or any clue in release.clues { clue.is_for(release.address) and clue.fits(leader.body) })
    }

    invariant every evidence.verify returned answer {
      if answer is some(other) {
        best is some(leader)
          and leader.origin.grounds is :clue(used)
          and not other.clue.outranks(used, target)
      }
    }

    offer = finds.fetch(source, url, release) else continue
    if offer.is_sound and evidence.verify(offer.body, release.clues, target) is some(verified) {
      clue = verified.clue
      if best?.origin.grounds is some(:clue(leader)) and not clue.outranks(leader, target) {
        continue
      }

      may_be = if namesake is none or is_tied_to(release, verified) { none } else { namesake }
      best = Find(offer, :clue(clue), may_be)
      if not release.clues.any(other => other.outranks(clue, target)) { break }
    } else {
      rescue.ledger.note_refused(release.position, RefusedFile(url, offer.body))
    }
  }

  if best is some(chosen) { chosen.save(edit rescue, edit tree, release) }
}
