// Looks through the captures of the front page to see whose it was.
import ./address { Address }
import ./archive { Archive }
import ./capture { Capture }
import ./catalog { Catalog }
import ./choice
import ./document
import ./prose
import ./screening
import ./tenure { Owner, Sighting }

// What the group wants back.
pub data Goal { front_page: Address, group: Text, target: Moment }

// A front page such as /main.php just stops being captured when the domain is lost. The new owner
// shows at the top of its folder.
fn front_captures(site: Catalog, front_page: Address) -> List<Capture> {
  top = Address { host: front_page.host, path: front_page.folder() }
  var captures = site.captures_of(front_page)
  if top != front_page { captures.append(site.captures_of(top)) }
  captures.sorted_by(each => each.taken)
}

pub fn sightings(source: Archive, site: Catalog, goal: Goal) -> List<Sighting> {
  var found = List<Sighting>(), by_digest = Map<List<u8>, Owner>()
  for listed in front_captures(site, goal.front_page) {
    if listed.status is some(status) and choice.status_flaw(status) is not none { continue }

    // Redirects to different places may have the same body, so their digests say nothing.
    digest = if listed.status is none | some(200) { listed.sha1 } else { none }
    known: Owner? = if digest is some(bytes) { by_digest.get(bytes) } else { none }
    owner = known else owner_in(source, listed, goal) else continue
    if listed.status == 200 and digest is some(bytes) { by_digest[bytes] = owner }

    found.push(Sighting { taken: listed.taken, owner })
    if owner == :parked and listed.taken > goal.target { break }  // Nothing later can matter.
  }

  found
}

fn owner_in(source: Archive, listed: Capture, goal: Goal) -> Owner? {
  match source.replay(listed) {
    :content(download) => match screening.flaw_in(goal.front_page, download) {
      none => tenure.owner_of(prose.of_page(download.body), goal.group, goal.front_page.host)
      some(:parked) => :parked
      some(_) => none
    }
    :redirect(location) => {
      link = try document.resolve(listed.url, location)
      :address(to) = link.target else return none
      if screening.is_parking_service(to) { return :parked }
      if to.is_on_site(goal.front_page) { none } else { :stranger }
    }
    :flawed(_) => none
  }
}
