// With --identify, fills the gaps that are download scripts, or that no checksum or capture can
// decide. This comes after all that a rescue does without that option, so that it can't change any
// of it.
import file_trees { TreeWriter }
import ./address { Address }
import ./checksums { Checksums }
import ./crawl { Crawl }
import ./ledger { Ledger, MirrorSource, Namesake, SavedFile }
import ./mirror { Mirror }
import ./output
import ./recovery { LostRelease }
import ./releases { Releases }
import ./screening { Download }
import ./signs { Sign }
import ./sizes { StatedSize }

// The gaps that were already `decided` stay as they are. `own_list` is the --checksums file, whose
// paths are relative to `base`.
pub fn identify_releases(
  edit rescue: Crawl,
  edit tree: TreeWriter,
  edit source: Mirror,
  decided: Set<Size>,
  own_list: [u8],
  base: Str,
) {
  rescue.follow_scripts(edit tree)

  // The pages are read again, now that it's known which scripts are releases.
  counted = with_scripts(rescue.ledger)
  reached = addresses_in(rescue.ledger).filter(at => counted.has(at))
  stated = sizes.collect(rescue.passages, counted)
  var published = Checksums.vouched(own_list, base, rescue.ledger.releases() + reached, counted)
  for passage in rescue.passages { published.collect(passage.said, passage.base, passage.place) }

  lost = recovery.lost_releases(rescue).filter(release => not decided.has(release.position))
    + lost_scripts(rescue.ledger, published, reached)

  known = (recovery.known_releases(rescue, lost) + reached).group_by(at => at.release_name())
  redirects = rescue.ledger.redirects.group_by(redirect => redirect.to)
  for own in lost {
    at = own.address

    // What's said beside a script's link is about the lost release that it redirects to.
    scripts = (redirects.get(own.position) else []).map(redirect => redirect.from)
    passed_on = scripts.flat_map(script => published.clues_for(script, has_namesake: true))
    release = LostRelease { ..own, clues: own.telling_clues(rescue.ledger) + passed_on }
    given = (scripts + [at]).flat_map(link => copy (stated.get(link) else []))

    urls = source.urls_named(at.release_name())
    namesake = known[at.release_name()].first_where(other => is_namesake(other, at))
    if release.clues.is_empty() {
      identify(edit rescue, edit tree, source, release, given, namesake, urls)
    } else {
      recovery.recover(edit rescue, edit tree, source, release, namesake, urls)
    }
  }
}

fn with_scripts(record: Ledger) -> Releases {
  var others = Set<Address>()
  for target, position in record.positions {
    :address(at) = target else continue
    landing = record.entries[position]
    if at.is_script()
        and landing.target is :address(to)
        and landing.outcome is :saved(file)
        and not screening.may_replace(at.as_file(), to, file.kind) {
      others.add(at)
    }
  }

  Releases { has_scripts: true, others }
}

// The addresses that are files or gaps.
fn addresses_in(record: Ledger) -> List<Address> {
  record.entries.filter_map(entry => {
    if entry.outcome is not :superseded and entry.target is :address(at) { at } else { none }
  })
}

fn lost_scripts(record: Ledger, published: Checksums, reached: [Address]) -> List<LostRelease> {
  by_name = reached.group_by(at => at.release_name())
  var lost = List<LostRelease>()
  for position, entry in record.entries {
    if entry.outcome is :gap(_) and entry.target is :address(at) and at.is_script() {
      given = published.clues_for(at, has_namesake: by_name[at.release_name()].size > 1)
      lost.push(LostRelease { position, address: at, clues: given + entry.clues })
    }
  }

  lost
}

// Releases that aren't scripts don't count a script as one.
fn is_namesake(other: Address, release: Address) -> Bool {
  other != release and (other.is_release() or release.is_script())
}

data Find { body: List<u8>, sign: Sign, origin: MirrorSource }

// Saves the first file that has the best sign, unless a different file has as good a one.
fn identify(
  edit rescue: Crawl,
  edit tree: TreeWriter,
  source: Mirror,
  release: LostRelease,
  stated: [StatedSize],
  namesake: Address?,
  urls: [Text],
) {
  var best: Find? = none, is_contested = false
  for url in urls {
    found = source.fetch(url) else continue
    is_sound = screening.flaw_in(release.address.as_file(), Download { body: found.body }) is none
    shown = if is_sound { signs.sign_of(found.body, stated, rescue.goal.group) } else { none }
    rescue.ledger.note_namesake(release.position, Namesake(url, found.body, shown))

    sign = shown else continue
    if best is some(leader) and not sign.outranks(leader.sign) {
      if not leader.sign.outranks(sign) and found.body != leader.body { is_contested = true }
      continue
    }

    origin = MirrorSource {
      url,
      fetched: Clock.now(),
      modified: found.modified,
      grounds: :sign(sign),
      may_be: namesake,
    }

    best = Find { body: found.body, sign, origin }
    is_contested = false
  }

  chosen = best else return
  if is_contested { return }

  path = rescue.layout.place(release.address.as_file(), :binary(none))
  output.add(edit tree, path, chosen.body)
  rescue.ledger.fill_gap(release.position, SavedFile(path, :mirror(chosen.origin), chosen.body))
}
