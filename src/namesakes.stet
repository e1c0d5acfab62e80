// Finds another release with a lost one's file name, which a mirror file might really be.
import ./address { Address }
import ./capture { Capture }
import ./choice
import ./crawl { Crawl }
import ./losses { LostRelease }
import ./tenure { Tenure }

pub type Namesakes { by_name: Map<Text, List<Address>> }

// Knows the releases that were reached, those that the archive shows were there in the group's
// years, and these `scripts`.
pub fn Namesakes.new(rescue: Crawl, lost: [LostRelease], scripts: [Address] = []) -> Namesakes {
  on_site = rescue.catalog
    .addresses(listed => shows_a_file(listed, rescue.tenure))
    .keys()
    .filter(at => at.is_release() and at.is_on_site(rescue.goal.front_page))

  // A release on another site may have been captured in another letter case.
  respelled = lost
    .flat_map(release => rescue.ledger.entries[release.position].passed_over)
    .filter(tried => shows_a_file(tried.capture, rescue.tenure))
    .filter_map(tried => Address.parse(tried.capture.url))

  known = rescue.ledger.releases() + on_site + respelled + scripts
  Namesakes { by_name: known.group_by(at => at.release_name()) }
}

fn shows_a_file(listed: Capture, owned: Tenure) -> Bool {
  choice.listed_flaw(listed, owned) is none | some(:cut_off)
}

// A release that isn't a script doesn't count one, so that --identify doesn't change its caution.
pub fn Namesakes.first_of(self, lost: Address) -> Address? {
  @by_name[lost.release_name()].first_where(
    other => other != lost and (other.is_release() or lost.is_script())
  )
}
