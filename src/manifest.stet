// Says where every file came from, and why every gap is one. It's saved as manifest.json.
import json { Json }
import ./archive { Archive }
import ./capture
import ./choice { Candidate }
import ./goal { Goal }
import ./ledger { Entry, Gap, Grounds, Ledger, MirrorSource, RefusedFile, SavedFile }
import ./tenure { Tenure }

// Each `path` is inside the rescued folder, each `url` is on the lost site, and each `source` is
// where a copy was downloaded.
pub data Manifest {
  site: Text,
  group: Text,
  target: Moment,
  ownership: Text,
  front_page: Text,
  files: List<FileRecord> = [],
  redirects: List<RedirectRecord> = [],
  gaps: List<GapRecord> = [],
}

pub Manifest is Json

pub data FileRecord {
  path: Text,
  url: Text,
  source: Text,
  date: Moment,  // of the capture, or of the download from the mirror
  mirror: MirrorRecord? = none,
  size: Int,
  sha256: Text,
  cautions: List<Text>,
  passed_over: List<Rejection>,
}

pub data MirrorRecord { evidence: Text, modified: Moment? }

pub data RedirectRecord {
  path: Text,
  url: Text,
  source: Text,
  date: Moment,
  passed_over: List<Rejection>,
}

pub data GapRecord {
  path: Text,
  url: Text,
  reason: Gap,
  passed_over: List<Rejection>,
  refused_files: List<RefusedFile>,
}

// Other programs read the manifest by this key.
pub GapRecord is Json { refused_files as "namesakes" }

pub data Rejection { source: Text, date: Moment, reason: capture.Flaw }

pub fn Manifest.new(record: Ledger, goal: Goal, owned: Tenure, source: Archive) -> Manifest {
  // Every saved file is listed with its source, date and cautions, and nothing else is listed.
  claim every entry in record.entries {
    if entry.outcome is :saved(file) {
      any told in result.files {
        told.is_true_of(file, source)
          and if needs_caution(file, goal.target, owned) { not told.cautions.is_empty() }
      }
    }
  }

  claim result.files.size == record.entries.count(entry => entry.outcome is :saved(_))

  claim result.redirects.size == record.redirects.size
  claim every at, redirect in record.redirects {
    told = result.redirects[at]
    told.source == source.url_of(redirect.capture) and told.date == redirect.capture.taken
  }

  front = record.positions.get(:address(goal.front_page)) else panic("the crawl starts there")
  var manifest = Manifest {
    site: goal.front_page.text(),
    group: goal.group,
    target: goal.target,
    ownership: owned.description(),
    front_page: record.path_of(front),
  }

  for position, entry in record.entries {
    match entry.outcome {
      :gap(reason) => manifest.gaps.push(GapRecord {
        path: record.path_of(position),
        url: entry.url,
        reason,
        passed_over: rejections(entry.passed_over, source),
        refused_files: entry.refused_files,
      })
      :saved(file) => manifest.files.push(file_record(entry, file, goal, owned, source))
      :superseded => {}
    }
  }

  manifest.redirects = record.redirects.map(redirect => RedirectRecord {
    path: record.path_of(redirect.to),
    url: redirect.capture.url,
    source: source.url_of(redirect.capture),
    date: redirect.capture.taken,
    passed_over: rejections(redirect.passed_over, source),
  })

  manifest
}

spec fn FileRecord.is_true_of(self, file: SavedFile, source: Archive) -> Bool {
  @path == file.path and @size == file.size and @sha256 == file.sha256 and match file.source {
    :archive(listed) => @mirror is none
      and @url == listed.url
      and @source == source.url_of(listed)
      and @date == listed.taken
    :mirror(copied) => @mirror is some(more)
      and more.modified == copied.modified
      and @source == copied.url
      and @date == copied.fetched
      and if copied.grounds is :sign(_) { @cautions.has("No checksum confirms it.") }
  }
}

// A file from after the group was last seen has a caution, if the domain was then lost or the
// festival was over, and so has one from between an earlier owner and the group's first front page.
// So does a mirror file that such a capture vouches for, one of which only the start could be
// checked, one that only has a sign, and one that may be a namesake.
spec fn needs_caution(file: SavedFile, target: Moment, owned: Tenure) -> Bool {
  match file.source {
    :archive(listed) => is_unwatched(listed.taken, target, owned)
    :mirror(copied) => copied.may_be is not none or match copied.grounds {
      :clue(:published(_, _)) => false
      :clue(:listed(_, listed)) => is_unwatched(listed.taken, target, owned)
      :clue(:fragment(_)) | :sign(_) => true
    }
  }
}

spec fn is_unwatched(taken: Moment, target: Moment, owned: Tenure) -> Bool {
  (owned.last_seen is some(last) and taken > last and (owned.lost is not none or taken > target))
    or (owned.gained is not none and owned.first_seen is some(first) and taken < first)
}

fn file_record(
  entry: Entry,
  file: SavedFile,
  goal: Goal,
  owned: Tenure,
  source: Archive,
) -> FileRecord {
  claim result.is_true_of(file, source)
  claim if needs_caution(file, goal.target, owned) { not result.cautions.is_empty() }

  SavedFile { path, size, sha256, .. } = file
  passed_over = rejections(entry.passed_over, source)
  match file.source {
    :archive(listed) => FileRecord {
      path,
      url: listed.url,
      source: source.url_of(listed),
      date: listed.taken,
      size,
      sha256,
      cautions: capture_cautions(entry, listed.taken, goal, owned),
      passed_over,
    }
    :mirror(copied) => FileRecord {
      path,
      url: entry.url,
      source: copied.url,
      date: copied.fetched,
      cautions: mirror_cautions(entry, copied, goal, owned),
      mirror: MirrorRecord { evidence: evidence_of(copied.grounds), modified: copied.modified },
      size,
      sha256,
      passed_over,
    }
  }
}

fn evidence_of(grounds: Grounds) -> Text {
  match grounds {
    :clue(clue) => clue.description()
    :sign(sign) => sign.description()
  }
}

fn rejections(passed_over: [Candidate], source: Archive) -> List<Rejection> {
  passed_over.sorted_by(each => each.capture.taken).map(each => Rejection {
    source: source.url_of(each.capture),
    date: each.capture.taken,
    reason: each.flaw else panic("only a flawed capture is passed over"),
  })
}

// Reasons for a person to look at a capture, even though it's the best there is.
fn capture_cautions(entry: Entry, taken: Moment, goal: Goal, owned: Tenure) -> List<Text> {
  var found = List<Text>()
  year = 24h * 365
  if not (goal.target - year <= taken <= goal.target + year) {
    found.push("Over a year from the target date.")
  }

  if entry.target is :address(at) and not at.is_on_site(goal.front_page) {
    found.push("From another site, whose owner wasn't checked.")
  } else if owned.is_in_doubt(taken, goal.target) {
    found.push("Taken after the front page was last seen as the group's.")
  } else if owned.may_be_too_early(taken) {
    found.push("Taken before the front page was first seen as the group's.")
  }

  found
}

fn mirror_cautions(entry: Entry, copied: MirrorSource, goal: Goal, owned: Tenure) -> List<Text> {
  var found = List<Text>()
  if copied.grounds is :sign(_) { found.push("No checksum confirms it.") }
  if copied.grounds is :clue(:fragment(_)) {
    found.push("Only its start and its size could be checked.")
  }

  if copied.may_be is some(other) { found.push("It may be {other}, which has the same name.") }
  if copied.grounds is :clue(clue) and clue.taken() is some(taken) {
    found.append(capture_cautions(entry, taken, goal, owned))
  }

  found
}
