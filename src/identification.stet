// With --identify, fills the gaps that no checksum or capture can decide. This comes after all that
// a rescue does without that option, so that it can't change any of it.
import file_trees { TreeWriter }
import ./address { Address }
import ./crawl { Crawl }
import ./ledger { MirrorSource, Namesake, SavedFile }
import ./mirror { Mirror }
import ./output
import ./recovery { LostRelease }
import ./screening { Download }
import ./signs { Sign }
import ./sizes { StatedSize }

pub fn identify_releases(edit rescue: Crawl, edit tree: TreeWriter, edit source: Mirror) {
  stated = sizes.collect(rescue.passages)
  lost = recovery.lost_releases(rescue)
  known = recovery.known_releases(rescue, lost).group_by(recovery.name_of)
  for release in lost {
    if not release.clues.is_empty() { continue }

    name = recovery.name_of(release.address)
    namesake = known[name].first_where(other => other != release.address)
    urls = source.urls_named(name)
    identify(
      edit rescue,
      edit tree,
      source,
      release,
      stated.get(release.address) else [],
      namesake,
      urls,
    )
  }
}

data Find { body: List<u8>, sign: Sign, origin: MirrorSource }

// Saves the first file that has the best sign, unless a different file has as good a one.
fn identify(
  edit rescue: Crawl,
  edit tree: TreeWriter,
  source: Mirror,
  release: LostRelease,
  stated: [StatedSize],
  namesake: Address?,
  urls: [Text],
) {
  var best: Find? = none, is_contested = false
  for url in urls {
    found = source.fetch(url) else continue
    is_sound = screening.flaw_in(release.address, Download { body: found.body }) is none
    shown = if is_sound { signs.sign_of(found.body, stated, rescue.goal.group) } else { none }
    rescue.ledger.note_namesake(release.position, Namesake(url, found.body, shown))

    sign = shown else continue
    if best is some(leader) and not sign.outranks(leader.sign) {
      if not leader.sign.outranks(sign) and found.body != leader.body { is_contested = true }
      continue
    }

    origin = MirrorSource {
      url,
      fetched: Clock.now(),
      modified: found.modified,
      grounds: :sign(sign),
      may_be: namesake,
    }

    best = Find { body: found.body, sign, origin }
    is_contested = false
  }

  chosen = best else return
  if is_contested { return }

  path = rescue.layout.place(release.address, :binary(none))
  output.add(edit tree, path, chosen.body)
  rescue.ledger.fill_gap(release.position, SavedFile(path, :mirror(chosen.origin), chosen.body))
}
