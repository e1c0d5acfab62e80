// For --identify, goes through the saved pages and the --checksums file again, now that it's known
// which download scripts are releases. The crawl's own reading is left as it is, so that the option
// can't take a checksum away from a release.
import ./address { Address }
import ./checksums { Checksums }
import ./crawl { Crawl }
import ./evidence { Clue }
import ./ledger { Ledger, Redirect }
import ./losses { LostRelease }
import ./releases { Releases }
import ./screening
import ./sizes { StatedSize }
import ./sums_file { SumsFile }

pub type Rereading {
  pub readonly counted: Releases,
  pub readonly scripts: List<Address>,  // those that count, and are files or gaps
  pub readonly checksums: Checksums,
  sizes: Map<Address, List<StatedSize>>,
  redirects: Map<Size, List<Redirect>>,  // by the position that they lead to
}

pub fn Rereading.new(rescue: Crawl, own_list: SumsFile) -> Rereading {
  counted = with_scripts(rescue.ledger)
  scripts = addresses_in(rescue.ledger).filter(at => at.is_script() and counted.has(at))
  var published = Checksums.vouched(own_list, rescue.ledger.releases() + scripts, counted)
  for passage in rescue.passages { published.collect(passage) }

  Rereading {
    counted,
    scripts,
    checksums: published,
    sizes: sizes.collect(rescue.passages, counted),
    redirects: rescue.ledger.redirects.group_by(redirect => redirect.to),
  }
}

// Every script counts, unless it led to something that can't be its release.
fn with_scripts(record: Ledger) -> Releases {
  var others = Set<Address>()
  for target, position in record.positions {
    :address(at) = target else continue
    landing = record.entries[position]
    if at.is_script()
        and landing.target is :address(to)
        and landing.outcome is :saved(file)
        and not screening.may_replace(at.as_file(), to, file.kind) {
      others.add(at)
    }
  }

  Releases { has_scripts: true, others }
}

// The addresses that are files or gaps.
fn addresses_in(record: Ledger) -> List<Address> {
  record.entries.filter_map(entry => {
    if entry.outcome is not :superseded and entry.target is :address(at) { at } else { none }
  })
}

// What's said beside a script's link is about the lost release that it redirects to.
fn Rereading.redirected_to(self, release: LostRelease) -> List<Address> {
  (@redirects.get(release.position) else []).map(redirect => redirect.from)
}

// Only a checksum for a script's own address is passed on, and not one for its bare file name.
pub fn Rereading.checksums_passed_to(self, release: LostRelease) -> List<Clue> {
  @redirected_to(release).flat_map(script => @checksums.clues_for(script, has_namesake: true))
}

pub fn Rereading.sizes_of(self, release: LostRelease) -> List<StatedSize> {
  (@redirected_to(release) + [release.address]).flat_map(link => copy (@sizes.get(link) else []))
}
