// Works out when the domain was the group's, from what its front page showed over the years.
import time
import ./choice
import ./naming
import ./prose { Prose }

// `gained` is the first moment that the group had the domain, and `lost` is the first that it no
// longer did. None leaves that side open. Before `first_seen` and after `last_seen`, nothing shows
// whose it was.
pub data Tenure {
  gained: Moment? = none,
  lost: Moment? = none,
  first_seen: Moment? = none,
  last_seen: Moment? = none,
}

pub spec fn Tenure.has(self, moment: Moment) -> Bool { @reaches(moment) and @lost != moment }

// The group and someone else may be seen in the same second, which is then that of the loss.
spec fn Tenure.reaches(self, moment: Moment) -> Bool {
  (if @gained is some(gained) { gained <= moment } else { true })
    and (if @lost is some(lost) { moment <= lost } else { true })
}

pub type Owner = group | stranger | parked

// One capture of the front page that shows whose it was.
pub data Sighting { taken: Moment, owner: Owner }

// Judges a front page that's neither parked nor an error. Any owner may show the host's name, so
// the group's name doesn't count as a part of that.
pub fn owner_of(front_page: Prose, group: Str, host: Str) -> Owner? {
  said = front_page.lines.map(line => line.text) + front_page.captions
  if said.any(text => naming.has_name(text.replace(host, " "), group)) { return :group }
  if front_page.is_doorway() { none } else { :stranger }
}

spec fn utc_day(moment: Moment) -> Int { moment.micros().floor_div(86_400_000_000) }

spec fn last_day_before(moment: Moment) -> Int { (moment.micros() - 1).floor_div(86_400_000_000) }

// On the last day that's called an earlier owner's, nothing is the group's before its front page.
spec fn Tenure.yields_earlier_day(self, sightings: [Sighting]) -> Bool {
  every moment: Moment {
    if @gained is some(gained) and utc_day(moment) == last_day_before(gained) and gained <= moment {
      any ours in sightings { ours.owner == :group and gained <= ours.taken <= moment }
    }
  }
}

// `first_seen` is a real sighting of the group, and none comes between the earlier owner and it.
spec fn Tenure.has_first_sighting(self, sightings: [Sighting]) -> Bool {
  if @gained is some(gained) {
    @first_seen is some(first)
      and gained <= first
      and sightings.any(seen => seen.owner == :group and seen.taken == first)
      and not sightings.any(seen => seen.owner == :group and gained <= seen.taken < first)
  } else {
    true
  }
}

// Starts from the group's own front page that's closest to the target, and reaches out each way to
// the last one that comes before any parked page. The next sighting past that ends the tenure.
// Returns none if there's nowhere to start.
pub fn infer(sightings: [Sighting], target: Moment) -> Tenure? {
  claim (result is not none) == sightings.any(seen => is_credible(seen, sightings, target))
  claim if result is some(owned) { owned.yields_earlier_day(sightings) }

  // The domain is never taken for the group's while it's parked. Once it's parked after the
  // festival, it's gone for good, even if a later owner puts up the group's name.
  claim if result is some(owned) {
    every seen in sightings {
      if seen.owner == :parked {
        (owned.lost is some(lost) and lost <= seen.taken)
          or (seen.taken <= target and owned.gained is some(gained) and seen.taken < gained)
      }
    }
  }

  // None of the group's years are cut away without a sighting of someone else, which for their
  // start may be earlier on the same day.
  claim if result is some(owned) and owned.lost is some(lost) {
    sightings.any(seen => seen.taken == lost and seen.owner != :group)
  }

  claim if result is some(owned) and owned.gained is some(gained) {
    any seen in sightings {
      seen.owner != :group
        and seen.taken < gained
        and utc_day(seen.taken) == last_day_before(gained)
    }
  }

  claim if result is some(owned) { owned.has_first_sighting(sightings) }

  // `last_seen` is a real sighting of the group, and none comes between it and the loss.
  claim if result is some(owned) {
    owned.last_seen is some(last)
      and sightings.any(seen => seen.owner == :group and seen.taken == last)
      and owned.reaches(last)
      and every seen in sightings {
        if seen.owner == :group and owned.reaches(seen.taken) { seen.taken <= last }
      }
  }

  // Someone else's front page is only inside the group's years if it's between two of the group's.
  claim if result is some(owned) {
    every seen in sightings {
      if seen.owner != :group and owned.has(seen.taken) {
        owned.last_seen is some(last) and seen.taken < last and any ours in sightings {
          ours.owner == :group and ours.taken <= seen.taken and owned.has(ours.taken)
        }
      }
    }
  }

  // Only a parked page can part one of the group's front pages from its years.
  claim if result is some(owned) and owned.last_seen is some(last) {
    every seen in sightings {
      if seen.owner == :group and not owned.reaches(seen.taken) {
        any other in sightings {
          other.owner == :parked
            and (last <= other.taken < seen.taken or seen.taken <= other.taken < last)
        }
      }
    }
  }

  var closest: Moment? = none
  for seen in sightings {
    if not is_credible(seen, sightings, target) { continue }
    if closest is some(leader) and not choice.beats(seen.taken, leader, target) { continue }
    closest = seen.taken
  }

  anchor = try closest
  parked_after = earliest(sightings, seen => seen.owner == :parked and seen.taken >= anchor)
  parked_before = latest(sightings, seen => seen.owner == :parked and seen.taken < anchor)
  last_seen = latest(sightings, seen => {
    seen.owner == :group and not (parked_after is some(parked) and seen.taken > parked)
  }) else panic("the anchor is such a sighting")

  first_seen = earliest(sightings, seen => {
    seen.owner == :group and not (parked_before is some(parked) and seen.taken <= parked)
  }) else panic("the anchor is such a sighting")

  // These steps make the proofs several times quicker.
  prove sightings.has(Sighting { taken: anchor, owner: :group })
  prove if parked_before is some(parked) { parked < anchor and parked <= target }
  prove if parked_after is some(parked) { anchor <= parked }
  prove first_seen <= anchor <= last_seen

  theirs = latest(sightings, seen => seen.owner != :group and seen.taken < first_seen)
  Tenure {
    gained: theirs.map(taken => start_of_our_years(taken, first_seen)),
    lost: earliest(sightings, seen => seen.owner != :group and seen.taken >= last_seen),
    first_seen,
    last_seen,
  }
}

// A crawler went on from an earlier owner's last front page to its other pages, so the rest of that
// day is theirs too, up to the group's first front page.
fn start_of_our_years(theirs: Moment, ours: Moment) -> Moment {
  require theirs < ours
  claim theirs < result <= ours and last_day_before(result) == utc_day(theirs)

  min((theirs + 1us).round_up(24h), ours)
}

// The group's years if it's known when they ended, from the sightings before then.
pub fn ending_at(lost: Moment, sightings: [Sighting], target: Moment) -> Tenure {
  claim result.lost == lost and result.last_seen is none
  claim result.yields_earlier_day(sightings) and result.has_first_sighting(sightings)
  claim if infer(sightings, target) is some(usual) { result.gained == usual.gained }
  claim if not sightings.any(seen => seen.owner == :group) { result.gained is none }

  // Nothing is the group's up to a page of someone else's that comes before all of the group's.
  claim if sightings.any(seen => seen.owner == :group) {
    every seen in sightings {
      if (seen.owner == :stranger or seen.taken <= target)
          and sightings.all(ours => ours.owner != :group or seen.taken < ours.taken) {
        result.gained is some(gained) and seen.taken < gained
      }
    }
  }

  // If the group only shows after a lapse, it must have renewed the domain.
  found = infer(sightings, target)
    else infer(sightings.filter(seen => not seen.shows_lapse(target)), target)
  Tenure { gained: found?.gained, lost, first_seen: found?.first_seen }
}

// Whether the domain was parked after the festival.
pub fn Sighting.shows_lapse(self, target: Moment) -> Bool { @owner == :parked and @taken > target }

// Whether this is the group's front page, with no parked one between the festival and it.
fn is_credible(seen: Sighting, sightings: [Sighting], target: Moment) -> Bool {
  seen.owner == :group
    and not sightings.any(other => other.owner == :parked and target < other.taken <= seen.taken)
}

fn earliest(sightings: [Sighting], counts: fn(Sighting) -> Bool) -> Moment? {
  sightings.filter(counts).min_by(seen => seen.taken.micros())?.taken
}

fn latest(sightings: [Sighting], counts: fn(Sighting) -> Bool) -> Moment? {
  sightings.filter(counts).max_by(seen => seen.taken.micros())?.taken
}

pub fn Tenure.includes(self, moment: Moment) -> Bool {
  claim result == @has(moment)

  not (@gained is some(gained) and moment < gained) and not (@lost is some(lost) and moment >= lost)
}

// Whether an earlier owner may still have had the domain then.
pub fn Tenure.may_be_too_early(self, moment: Moment) -> Bool {
  @gained is not none and @first_seen is some(first) and moment < first
}

// Whether the domain may have had a new owner by then. If it was never seen to be lost, it's taken
// to have been the group's up to the festival.
pub fn Tenure.is_in_doubt(self, moment: Moment, target: Moment) -> Bool {
  @last_seen is some(last) and moment > last and (@lost is not none or moment > target)
}

pub fn Tenure.description(self) -> Text {
  var text = match @lost {
    some(lost) => "Captures from {time.date(lost)} on are a later owner's."
    none => "Nothing shows that the domain had a later owner."
  }

  if @gained is some(gained) {
    text.add(" Captures up to {time.date(gained - 1us)} are an earlier owner's.")
  }

  text
}
