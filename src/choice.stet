// Chooses among the captures of one address.
//
// Most flaws show only once a capture has been downloaded. So the caller asks for the `best` one,
// looks at it, and either keeps it or rejects it and asks again.
import ./capture { Capture, Flaw }
import ./tenure { Tenure }

pub data Candidate { capture: Capture, flaw: Flaw? }

pub type Choice {
  pub readonly target: Moment,
  pub readonly tenure: Tenure,
  pub readonly candidates: List<Candidate>,
}
  // No other owner's capture is ever in the running, and nor is one that's listed as an error.
  claim every candidate in @candidates {
    if candidate.flaw is none { is_eligible(candidate.capture, @tenure) }
  }

pub spec fn is_eligible(listed: Capture, owned: Tenure) -> Bool {
  (if owned.lost is some(lost) { listed.taken < lost } else { true })
    and (if owned.gained is some(gained) { gained <= listed.taken } else { true })
    and (if listed.status is some(status) {
      status is 200 | 301 | 302 | 303 | 307 | 308
    } else {
      true
    })
}

// Returns the flaw that shows without a download, if there is one.
pub fn listed_flaw(listed: Capture, owned: Tenure) -> Flaw? {
  claim (result is none) == is_eligible(listed, owned)

  if owned.lost is some(lost) and listed.taken >= lost { return :later_owner }
  if owned.gained is some(gained) and listed.taken < gained { return :earlier_owner }
  status_flaw(try listed.status)
}

pub table status_flaw(status: Int) -> Flaw? {
  200 or 301..=303 or 307..=308 => none
  206                           => :cut_off
  else                          => :error_status
}

pub fn Choice.new(captures: [Capture], target: Moment, owned: Tenure) -> Choice {
  // Every capture is considered, and none is ruled out without cause.
  claim result.target == target and result.tenure == owned
  claim result.candidates.size == captures.size
  claim every at, candidate in result.candidates {
    candidate.capture == captures[at]
      and (candidate.flaw is none) == is_eligible(captures[at], owned)
  }

  candidates =
    captures.map(listed => Candidate { capture: listed, flaw: listed_flaw(listed, owned) })
  Choice { target, tenure: owned, candidates }
}

spec fn gap(a: Moment, b: Moment) -> Int { max(a.micros() - b.micros(), b.micros() - a.micros()) }

// Whether `a` is closer to the target than `b` is, or is as close and earlier.
pub fn beats(a: Moment, b: Moment, target: Moment) -> Bool {
  claim result == (gap(a, target) < gap(b, target) or (gap(a, target) == gap(b, target) and a < b))

  from_a = (a.micros() - target.micros()).abs()
  from_b = (b.micros() - target.micros()).abs()
  if from_a == from_b { a < b } else { from_a < from_b }
}

// Returns the position of the best capture that has no known flaw.
pub fn Choice.best(self) -> Size? {
  // An address is only given up when all of its captures have a flaw.
  claim (result is none) == @candidates.all(candidate => candidate.flaw is not none)
  claim if result is some(at) { at < @candidates.size and @candidates[at].flaw is none }

  // No capture without a flaw is closer to the target, or as close and earlier.
  claim if result is some(at) {
    every other in @candidates {
      if other.flaw is none {
        gap(@candidates[at].capture.taken, @target) < gap(other.capture.taken, @target)
          or (gap(@candidates[at].capture.taken, @target) == gap(other.capture.taken, @target)
            and @candidates[at].capture.taken <= other.capture.taken)
      }
    }
  }

  var best: Size? = none
  for at, candidate in @candidates {
    if candidate.flaw is not none { continue }
    if best is some(leader)
        and not beats(candidate.capture.taken, @candidates[leader].capture.taken, @target) {
      continue
    }

    best = at
  }

  best
}

pub fn Choice.reject(edit self, at: Size, flaw: Flaw) {
  require at < @candidates.size
  claim @target == old @target and @tenure == old @tenure
  claim @candidates.size == (old @candidates).size and @candidates[at].flaw == flaw
  claim @candidates[at].capture == (old @candidates)[at].capture
  claim every other, candidate in @candidates {
    other == at or candidate == (old @candidates)[other]
  }

  @candidates[at].flaw = flaw
}

// Returns the flawed captures that would have beaten the best one, or all of them if none is left.
pub fn Choice.passed_over(self) -> List<Candidate> {
  at = @best() else return @candidates
  @candidates.filter(other => beats(other.capture.taken, @candidates[at].capture.taken, @target))
}
