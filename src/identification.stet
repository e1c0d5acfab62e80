// With --identify, fills the gaps that are download scripts, or that no checksum or capture can
// decide. This comes after all that a rescue does without that option, so that it can't change any
// of it.
import file_trees { TreeWriter }
import ./address { Address }
import ./crawl { Crawl }
import ./finds { Find }
import ./ledger { Ledger, RefusedFile }
import ./losses { LostRelease }
import ./mirror { Mirror }
import ./namesakes { Namesakes }
import ./output
import ./recovery
import ./rereading { Rereading }
import ./screening
import ./signs { Sign }
import ./sizes { StatedSize }
import ./sums_file { SumsFile }

// The gaps that were already `decided` stay as they are.
pub fn identify_releases(
  edit rescue: Crawl,
  edit tree: TreeWriter,
  edit source: Mirror,
  decided: Set<Size>,
  own_list: SumsFile,
) {
  claim if succeeds { rescue.ledger.is_closed() }

  // A sign is only looked for if all that's known is the SHA-1 of what isn't listed as a success.
  claim before identify(_, _, _, release, _, _, _) {
    (any losses.lost_releases returned lost { has_nothing_to_go_by(release.position, lost) }
        and not decided.has(release.position))
      or any losses.lost_scripts returned lost { has_nothing_to_go_by(release.position, lost) }
  }

  // Otherwise the gap is decided as any is, and none of the group's checksums is left out.
  claim before recovery.recover(_, _, _, release, _, _) {
    any losses.lost_releases returned lost { keeps_checksums(release, lost) }
      or any losses.lost_scripts returned lost { keeps_checksums(release, lost) }
  }

  rescue.follow_scripts(edit tree)

  reading = Rereading(rescue, own_list)
  lost = losses.lost_releases(rescue).filter(release => not decided.has(release.position))
    + losses.lost_scripts(rescue.ledger, reading.checksums, reading.counted)

  known = Namesakes(rescue, lost, reading.scripts)
  for own in lost {
    release = LostRelease {
      ..own,
      clues: own.telling_clues(rescue.ledger) + reading.checksums_passed_to(own),
    }

    urls = source.urls_named(own.address.release_name())
    namesake = known.first_of(own.address)
    if release.clues.is_empty() {
      identify(edit rescue, edit tree, source, release, reading.sizes_of(own), namesake, urls)
    } else {
      recovery.recover(edit rescue, edit tree, source, release, namesake, urls)
    }
  }
}

spec fn has_nothing_to_go_by(position: Size, lost: [LostRelease]) -> Bool {
  any own in lost {
    own.position == position
      and every clue in own.clues { clue is :listed(_, listed) and listed.status != 200 }
  }
}

spec fn keeps_checksums(release: LostRelease, lost: [LostRelease]) -> Bool {
  any own in lost {
    own.position == release.position
      and own.address == release.address
      and every clue in own.clues {
        if clue is :published(_, _) { release.clues.has(clue) }
      }
  }
}

spec fn has_sign(contents: List<u8>, sign: Sign) -> Bool {
  any signs.sign_of(body, _, _) returned some(shown) { body == contents and shown == sign }
}

// Whether it failed screening, or was searched for a sign.
spec fn was_looked_at(contents: List<u8>) -> Bool {
  any screening.flaw_in(_, download) returned some(_) { download.body == contents }
    or any signs.sign_of(body, _, _) returned _ { body == contents }
}

// Saves the first file that has the best sign, unless a different file has as good a one.
fn identify(
  edit rescue: Crawl,
  edit tree: TreeWriter,
  source: Mirror,
  release: LostRelease,
  stated: [StatedSize],
  namesake: Address?,
  urls: [Text],
) {
  // The file passed screening and has a sign. Its record has that, any namesake, the URL that sent
  // those bytes, and the time.
  claim output.add.calls.size <= 1
  claim after output.add returned _ { Ledger.fill_gap called }
  claim before Ledger.fill_gap(_, position, file) {
    position == release.position
      and file.source is :mirror(origin)
      and origin.grounds is :sign(sign)
      and origin.may_be == namesake
      and any Clock.now returned now { now == origin.fetched }
      and any Mirror.fetch(_, url) returned some(found) {
        url == origin.url
          and found.modified == origin.modified
          and file.describes(found.body)
          and output.add(_, file.path, found.body) returned _
          and has_sign(found.body, sign)
      }
  }

  claim before signs.sign_of(body, given, group) {
    given == stated
      and group == old rescue.goal.group
      and any screening.flaw_in(at, download) returned none {
        at == release.address.as_file() and download.body == body
      }
  }

  // It's never a guess. Every file of that name was looked at, and any that has a sign and other
  // bytes only names the group, while this one has the size.
  claim before output.add(_, _, contents) {
    urls.all(url => Mirror.fetch(url: url) called)
      and every Mirror.fetch returned answer {
        if answer is some(found) { was_looked_at(found.body) }
      }
      and every signs.sign_of(body, _, _) returned shown {
        if shown is some(other) and body != contents {
          other is :name_in(_)
            and any signs.sign_of(own, _, _) returned some(:size(_)) { own == contents }
        }
      }
  }

  claim if (old rescue.ledger).is_closed() { rescue.ledger.is_closed() }

  var best: Find? = none, is_contested = false
  for index, url in urls {
    invariant urls[..index].all(done => Mirror.fetch(url: done) called)
    invariant if best is some(leader) {
      leader.was_downloaded()
        and leader.origin.grounds is :sign(used)
        and has_sign(leader.body, used)
        and leader.origin.may_be == namesake
    }

    invariant every signs.sign_of(body, _, _) returned shown {
      if shown is some(other) {
        best is some(leader)
          and leader.origin.grounds is :sign(used)
          and not other.outranks(used)
          and (is_contested or used.outranks(other) or body == leader.body)
      }
    }

    offer = finds.fetch(source, url, release) else continue
    shown = if offer.is_sound { signs.sign_of(offer.body, stated, rescue.goal.group) } else { none }

    // A file that has a sign is noted too, since a rival may yet leave the gap as it is.
    rescue.ledger.note_refused(release.position, RefusedFile(url, offer.body, shown))

    sign = shown else continue
    if best is some(leader) and leader.origin.grounds is :sign(used) and not sign.outranks(used) {
      if not used.outranks(sign) and offer.body != leader.body { is_contested = true }
      continue
    }

    best = Find(offer, :sign(sign), may_be: namesake)
    is_contested = false
  }

  if best is some(chosen) and not is_contested { chosen.save(edit rescue, edit tree, release) }
}
