// Looks through the captures of the front page, and of where it redirected, to see whose it was.
import ./address { Address }
import ./archive { Archive }
import ./capture { Capture }
import ./catalog { Catalog }
import ./choice
import ./document { Link }
import ./goal { Goal }
import ./prose
import ./screening { Download }
import ./tenure { Owner, Sighting, Tenure }

// The times from `first` to `last`, in microseconds.
data Span { first: Int = Int.min_value(), last: Int = Int.max_value() }

fn Span.has(self, moment: Moment) -> Bool { @first <= moment.micros() <= @last }

// During `span`, a visitor to the front page came to `at`, and this is its nearest capture.
data Stint { at: Address, capture: Capture, span: Span }

// Shares out a span among an address's captures. Each time goes to the nearest, and to the
// earlier on a tie.
fn stints(at: Address, captures: [Capture], within: Span) -> List<Stint> {
  times = captures.map(listed => listed.taken.micros()).sorted()
  captures.filter_map(listed => {
    taken = listed.taken.micros()
    var span = within
    if times.get(times.partition_point(other => other < taken) - 1) is some(before) {
      span.first = max(span.first, (before + taken).floor_div(2) + 1)
    }

    if times.get(times.partition_point(other => other <= taken)) is some(after) {
      span.last = min(span.last, (taken + after).floor_div(2))
    }

    if span.first <= span.last { Stint { at, capture: listed, span } } else { none }
  })
}

fn oldest_last(found: [Stint]) -> List<Stint> {
  found.sorted_by(stint => stint.capture.taken).reversed()
}

// A front page such as /main.php just stops being captured when the domain is lost. The new owner
// shows at the top of its folder.
fn entrances(front_page: Address) -> List<Address> {
  top = Address { host: front_page.host, path: front_page.folder() }
  if top == front_page { [top] } else { [front_page, top] }
}

// Whether the capture can show anything before `end`. If it's a redirect, which any page may turn
// out to be, it holds for all of its span.
fn Stint.matters(self, end: Moment?) -> Bool {
  if @capture.status is some(status) and choice.status_flaw(status) is not none { return false }
  not (end is some(moment) and moment.micros() <= @span.first)
}

fn history(site: Catalog, at: Address, lost: Moment?) -> List<Capture> {
  known = Tenure { lost }
  site.captures_of(at, known).filter(listed => known.includes(listed.taken))
}

// If it's known when the domain was `lost`, just the captures from before then are read. A skipped
// page is read like any other, since it may be all that shows another owner.
pub fn sightings(source: Archive, site: Catalog, goal: Goal, lost: Moment?) -> List<Sighting> {
  starts = entrances(goal.front_page).flat_map(at => stints(at, history(site, at, lost), Span {}))
  var pending = oldest_last(starts), done = Set<Stint>()
  var found = List<Sighting>(), views = Views {}, end: Moment? = none
  while pending.pop() is some(stint) {
    if not stint.matters(end) or not done.add(stint) { continue }

    taken = stint.capture.taken
    match views.look_at(source, stint.at, stint.capture, goal) {
      some(:owner(owner)) if stint.span.has(taken) => {
        seen = Sighting { taken, owner }
        found.push(seen)

        // Nothing later can matter.
        if lost is none and seen.shows_lapse(goal.target) { end = min(end else taken, taken) }
      }
      some(:redirect(to)) => {
        // A redirect to another spelling of the same address, such as with www., is only a step on
        // the way to one of its other captures.
        onward = history(site, to, lost).filter(listed => not views.is_redirect(listed, to))
        pending.append(oldest_last(stints(to, onward, stint.span)))
      }
      else => {}
    }
  }

  found
}

// What a capture shows: whose the domain was, or where on the site to look next.
type View = owner(Owner) | redirect(Address)

// What has been downloaded so far.
data Views {
  by_capture: Map<Capture, View?> = Map(),
  by_digest: Map<(Address, List<u8>), Owner> = Map(),
}

fn Views.is_redirect(self, listed: Capture, to: Address) -> Bool {
  @by_capture.get(listed) is some(some(:redirect(known))) and known == to
}

fn Views.look_at(edit self, source: Archive, at: Address, listed: Capture, goal: Goal) -> View? {
  if @by_capture.get(listed) is some(known) { return known }

  // Redirects to different places may have the same body, so their digests say nothing.
  digest = if listed.status is none | some(200) { listed.sha1 } else { none }
  if digest is some(bytes) and @by_digest.get((at, bytes)) is some(owner) { return :owner(owner) }

  view = view_of(source, at, listed, goal)
  @by_capture[listed] = view
  if listed.status == 200 and digest is some(bytes) and view is some(:owner(owner)) {
    @by_digest[(at, bytes)] = owner
  }

  view
}

fn view_of(source: Archive, at: Address, listed: Capture, goal: Goal) -> View? {
  match source.replay(listed) {
    :content(download) => view_of_content(at, listed, download, goal)
    :redirect(location) => view_of_redirect(try document.resolve(listed.url, location), goal)
    :flawed(_) => none
  }
}

fn view_of_redirect(link: Link, goal: Goal) -> View? {
  :address(to) = link.target else return none
  if screening.is_parking_service(to) { return :owner(:parked) }
  if to.is_on_site(goal.front_page) { :redirect(to) } else { :owner(:stranger) }
}

fn view_of_content(at: Address, listed: Capture, download: Download, goal: Goal) -> View? {
  // A redirect may lead to a release or a picture, whose bytes aren't words.
  if not entrances(goal.front_page).has(at) and screening.kind_of(at, download) is :binary(_) {
    return none
  }

  if screening.flaw_in(at, download) is some(flaw) {
    return if flaw == :parked { :owner(:parked) } else { none }
  }

  said = prose.of_page(download.body)
  if tenure.owner_of(said, goal.group, goal.front_page.host) is some(owner) { return :owner(owner) }

  // It says too little to tell, but it may send its visitors on.
  view_of_redirect(try document.page(download.body, listed.url).refresh(), goal)
}
