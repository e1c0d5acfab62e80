// A plain model of a whole rescue, by the rules in README.md and NOTES.md. It's told what each
// capture is, and calls none of the program's code. Days count from the festival, and run from -4
// to 4.
import ./capture { Flaw }
import ./samples { day }
import ./tenure { Owner, Tenure }

pub table Spot | url: Str             | path: Str                | is_release: Bool {
  front        | "/"                  | "index.html"             | false
  home         | "/index.php"         | "index.php.html"         | false
  crew         | "/crew/ann/"         | "crew/ann/index.html"    | false
  script       | "/get.php?id=1"      | "get_id_1.php.html"      | false
  download     | "/dl.php?f=dust.zip" | "dl_f_dust.zip.php.html" | false
  dust         | "/files/dust.zip"    | "files/dust.zip"         | true
  namesake     | "/party/dust.zip"    | "party/dust.zip"         | true
}

// All begin alike, and the first two have the same size. All but `party` name the group.
pub type Edition = final | party | bootleg

pub type Look =
  | ours
  | theirs
  | parked
  | error_page
  | error_status
  | cut_off
  | withheld
  | moved
  | elsewhere

// One capture. `other` is where it redirects, or the release that it gives `edition`'s checksum
// for.
pub data Shot { offset: Int, look: Look, edition: Edition = :final, other: Spot = :front }

pub data Site {
  shots: Map<(Spot, Int), Shot>,
  linked: List<Spot>,               // by every page
  mirrored: List<(Text, Edition)>,  // in the order that they're found
  vouched: Edition?,                // by --checksums, for the bare name dust.zip
  owned_from: Int?,
  owned_until: Int?,
  identifies: Bool = false,
  sized: Map<Spot, Edition> = Map(),  // the edition whose size is beside a link
  skipped: List<Text> = [],
}

pub fn Site.skips(self, spot: Spot) -> Bool {
  @skipped.any(start => spot.url.starts_with(start.lower_ascii()))
}

const outward = [0, -1, 1, -2, 2, -3, 3, -4, 4]

// ## Whose domain it was

fn start_of_day(offset: Int) -> Moment { day(offset) - 12h }

// Walks a day at a time, out from the festival and then each way from the group's nearest day.
pub fn walked_tenure(seen: [(Int, Owner)]) -> Tenure? {
  days = List.filled_by(9, index => index - 4)
  parked = days.filter(offset => seen.has((offset, :parked)))
  theirs = days.filter(offset => parked.has(offset) or seen.has((offset, :stranger)))
  gone_for_good = parked.first_where(offset => offset > 0) else 5
  start =
    try outward.first_where(offset => { offset < gone_for_good and seen.has((offset, :group)) })

  var first = start, last = start
  for offset in start..5 {
    if seen.has((offset, :group)) { last = offset }
    if parked.has(offset) { break }
  }

  for offset in reverse -4..start {
    if parked.has(offset) { break }
    if seen.has((offset, :group)) { first = offset }
  }

  Tenure {
    gained: theirs.last_where(offset => offset < first).map(offset => start_of_day(offset + 1)),
    lost: theirs.first_where(offset => offset >= last).map(offset => day(offset)),
    first_seen: day(first),
    last_seen: day(last),
  }
}

// What a visitor to the front page ended up at, if that was captured on the same day.
fn Site.owner_on(self, offset: Int) -> Owner? {
  var spot = Spot.front
  for _ in Spot.all {
    nearest = try outward
      .filter_map(taken => @shots.get((spot, taken)))
      .filter(shot => not (shot.look == :moved and shot.other == spot))
      .min_by(shot => ((shot.offset - offset).abs(), shot.offset))

    if nearest.look == :moved {
      spot = nearest.other
      continue
    }

    if nearest.offset != offset { return none }
    return match nearest.look {
      :ours if not spot.is_release => :group
      :theirs if not spot.is_release => :stranger
      :elsewhere => :stranger
      :parked => :parked
      else => none
    }
  }

  none
}

fn Site.history(self) -> List<(Int, Owner)> {
  outward.filter_map(offset => (offset, try @owner_on(offset)))
}

fn Site.tenure_until(self, last: Int) -> Tenure {
  var so_far = copy self
  so_far.shots.retain((_, shot) => shot.offset <= last)

  seen = so_far.history()
  walked = walked_tenure(seen)
    else walked_tenure(seen.filter(((offset, owner)) => owner != :parked or offset <= 0))
  Tenure { gained: walked?.gained, lost: day(last + 1), first_seen: walked?.first_seen }
}

fn Site.tenure(self) -> Tenure? {
  owned = match @owned_until {
    some(last) => @tenure_until(last)
    none => try walked_tenure(@history())
  }

  first = @owned_from else return owned
  Tenure { ..owned, gained: start_of_day(first), first_seen: none }
}

// ## The crawl

// What became of an address. It has no `used` capture if it was left as a gap, and `landing` is
// another address if it redirects.
pub data Fate { landing: Spot, used: Shot?, refused: List<(Shot, Flaw)>, copied: Copied? = none }

// The mirror file that fills a gap. It has no `shot` if it's the group's checksum that it fits, or
// if it only has a sign.
pub data Copied {
  name: Text,
  edition: Edition,
  shot: Shot?,
  may_be_namesake: Bool = false,
  sign: Sign? = none,
}

pub type Sign = size | group

pub data Rescue { site: Site, owned: Tenure, fates: Map<Spot, Fate> = Map() }

// Returns none if there's nothing to rescue.
pub fn Site.rescued(self) -> Rescue? {
  var rescue = Rescue { site: self, owned: try @tenure() }
  rescue.follow(:front)
  if Spot.all.any(spot => rescue.page_at(spot) is not none) {
    for spot in @linked { rescue.follow(spot) }
  }

  for spot in rescue.fates.keys() {
    if @is_looked_for(spot) and rescue.fates[spot].used is none {
      copied = rescue.copy_for(spot)
      rescue.fates[spot].copied = copied
    }
  }

  has_file = rescue.fates.any((spot, fate) => {
    fate.landing == spot and (fate.used is not none or fate.copied is not none)
  })

  if has_file { rescue } else { none }
}

pub fn Site.is_looked_for(self, gap: Spot) -> Bool {
  not @skips(gap) and (gap.is_release or (@identifies and gap == :download))
}

fn Rescue.page_at(self, spot: Spot) -> Shot? {
  fate = try @fates.get(spot)
  if fate.landing == spot and not spot.is_release { fate.used } else { none }
}

fn Rescue.follow(edit self, link: Spot) {
  _ = @visit(link, [])

  var has_changed = true
  while has_changed {
    has_changed = false
    for spot in @fates.keys() { has_changed = has_changed or @retry(spot, []) }
  }
}

// Gives a gap its closest redirect that has become acceptable, after doing so for where they lead.
fn Rescue.retry(edit self, spot: Spot, trail: [Spot]) -> Bool {
  if @fates[spot].used is not none or trail.has(spot) { return false }

  refused = copy @fates[spot].refused
  for index, (shot, flaw) in refused {
    if shot.look != :moved or flaw != :dead_redirect { continue }
    if @retry(@fates[shot.other].landing, trail + [spot]) { return true }

    landing = @redirect(spot, shot.other, []) else continue
    for other in @fates.keys() {
      if @fates[other].landing == spot { @fates[other].landing = landing }
    }

    @fates[spot] = Fate { landing, used: shot, refused: refused[..index] }
    return true
  }

  false
}

// Returns where a link to the address ends up.
fn Rescue.visit(edit self, spot: Spot, trail: [Spot]) -> Spot {
  if @fates.get(spot) is some(known) { return known.landing }

  var fate = Fate { landing: spot, used: none, refused: [] }
  for offset in outward {
    if @site.skips(spot) { break }

    shot = @site.shots.get((spot, offset)) else continue
    var flaw = shot.flaw(@owned)
    if flaw is none and shot.look == :moved {
      match @redirect(spot, shot.other, trail + [spot]) {
        some(landing) => fate.landing = landing
        none => flaw = :dead_redirect
      }
    }

    if flaw is some(reason) {
      fate.refused.push((shot, reason))
    } else {
      fate.used = shot
      break
    }
  }

  @fates[spot] = fate
  fate.landing
}

fn Shot.flaw(self, owned: Tenure) -> Flaw? {
  if day(@offset) >= (owned.lost else day(99)) { return :later_owner }
  if day(@offset) < (owned.gained else day(-99)) { return :earlier_owner }
  match @look {
    :ours | :theirs | :moved => none
    :parked => :parked
    :error_page => :error_page
    :error_status => :error_status
    :cut_off => :cut_off
    :withheld => :withheld
    :elsewhere => :dead_redirect
  }
}

fn Rescue.redirect(edit self, from: Spot, to: Spot, trail: [Spot]) -> Spot? {
  if trail.has(to) { return none }
  landing = @visit(to, trail)
  if from != :home and @fates.get(:front)?.landing == landing { return none }

  is_acceptable = match @fates[landing].used {
    some(_) => landing.is_release or not from.is_release
    none => to.is_release and not from.is_release
  }

  if is_acceptable { landing } else { none }
}

// ## The mirror

fn Rescue.published_for(self, release: Spot) -> List<Edition> {
  Spot.all
    .filter_map(spot => @page_at(spot))
    .filter(shot => shot.other == release)
    .map(shot => shot.edition)
}

fn Rescue.copy_for(self, release: Spot) -> Copied? {
  var published = @published_for(release)

  // A script's captures are all of pages, so no mirror file fits them.
  own = published
    + @fates[release].refused
      .filter(((_, flaw)) => flaw == :withheld and release.is_release)
      .map(((shot, _)) => shot.edition)

  has_rival = @site.shots.any((key, shot) => {
    key.0.is_release
      and key.0 != release
      and shot.flaw(@owned) is not some(:later_owner | :earlier_owner | :error_status)
  })

  is_name_shared = @fates.any((other, _) => other.is_release and other != release)
  if @site.vouched is some(vouched) and not is_name_shared { published.push(vouched) }
  if not published.is_empty() {
    (name, edition) = try @site.mirrored.first_where(((_, each)) => published.has(each))
    return Copied { name, edition, shot: none, may_be_namesake: has_rival and not own.has(edition) }
  }

  could_decide = @fates[release].refused.any(
    ((_, flaw)) => flaw == :withheld or (flaw == :cut_off and release.is_release)
  )
  if @site.identifies and not could_decide {
    return Copied { ..try @copy_on_request(release), may_be_namesake: has_rival or is_name_shared }
  }

  if not release.is_release { return none }

  // These were refused from the festival outward.
  for (shot, flaw) in @fates[release].refused {
    (name, edition) = @site.mirrored.first_where(((_, each)) => match flaw {
      :withheld => shot.edition == each
      :cut_off => (shot.edition == :bootleg) == (each == :bootleg)
      else => false
    }) else continue

    return Copied { name, edition, shot }
  }

  none
}

fn Rescue.copy_on_request(self, release: Spot) -> Copied? {
  of_script = @published_for(:download)
  if @fates.get(:download)?.landing == release and not of_script.is_empty() {
    (name, edition) = try @site.mirrored.first_where(((_, each)) => of_script.has(each))
    return Copied { name, edition, shot: none }
  }

  has_page = Spot.all.any(spot => @page_at(spot) is not none)
  stated = @site.linked
    .filter(
      link => has_page
        and (link == release or (link == :download and @fates[link].landing == release))
    )
    .filter_map(link => @site.sized.get(link))

  with_size = @site.mirrored.filter(
    ((_, edition)) => stated.any(other => (other == :bootleg) == (edition == :bootleg))
  )
  best = if with_size.is_empty() {
    @site.mirrored.filter(((_, edition)) => edition != :party)
  } else {
    copy with_size
  }

  (name, edition) = try best.first()
  if best.any(((_, other)) => other != edition) { return none }
  Copied { name, edition, shot: none, sign: if with_size.is_empty() { :group } else { :size } }
}
