// site-rescue SITE --group NAME --date DAY --out FOLDER
//
// Rebuilds a vanished website from a web archive, as it stood around one day.
import cli
import error
import io
import settings
import system
import time
import web
import ./address { Address }
import ./archive { Archive }
import ./catalog { Catalog }
import ./checksums { Checksums }
import ./crawl { Crawl }
import ./document { Link }
import ./goal { Goal }
import ./identification
import ./ledger { Ledger }
import ./manifest { Manifest }
import ./mirror { Mirror }
import ./output
import ./prefix { Prefix }
import ./recovery
import ./releases { Releases }
import ./remote { Outage, Pause }
import ./sums_file { SumsFile }
import ./survey
import ./tenure { Sighting, Tenure }

// Nothing is written except inside the new folder, and nothing gets there, or onto the record, by a
// way that goes around the claims of these functions.
claim never uses files except [files.read, output.create, output.add]

claim never uses output.add except [
  Crawl.save,
  recovery.recover,
  identification.identify,
  output.finish,
]

claim never uses Crawl.save except [Crawl.settle]
claim never uses Ledger.add except [Crawl.settle]
claim never uses Ledger.add_redirect except [Crawl.settle]
claim never uses Ledger.redirect_gap except [Crawl.retry]
claim never uses Ledger.reopen_scripts except [Crawl.follow_scripts]
claim never uses Crawl.follow_scripts except [identification.identify_releases]
claim never uses Ledger.fill_gap except [recovery.recover, identification.identify]

claim never uses recovery.recover except [
  recovery.recover_releases,
  identification.identify_releases,
]

claim never uses identification.identify except [identification.identify_releases]

// Rebuilds a vanished website from a web archive, as it stood around one day.
data Options {
  site: Text,  // the lost front page, such as moth.example or example.org/~moth/
  group: GroupName,  // the group's name, as its front page gave it
  date: time.Date,  // the day of the festival, such as 2003-04-19
  out: cli.File,  // the folder to create
  archive: cli.Setting?,  // an archive to use in place of https://web.archive.org
  mirror: cli.Setting?,  // a folder on a mirror, to search for missing releases
  checksums: cli.File?,  // checksums of releases that you vouch for, as sha256sum prints them
  identify: Bool,  // take a mirror file that has no checksum, by its size or the group's name in it
  owned_from: time.Date?,  // the first day that the group had the domain
  owned_until: time.Date?,  // the last day that it did, in place of working that out
  unlinked: Bool,  // also save files that no link leads to, such as those that scripts load
  skip: List<Text>,  // leave out the addresses that begin with this, such as /forum/
  keep_going: Bool,  // pass over a capture that the archive keeps failing to send
  pause: Pause = 1s,  // the least time between two calls to a server
}
  where not (owned_from is some(first) and owned_until is some(last) and first > last),
    "--owned-from is after --owned-until",
    not identify or mirror is not none, "--identify needs --mirror"

type GroupName = Text where not it.is_blank(), "can't be blank"

Options is cli.Cli {
  site as "SITE",
  group as "--group NAME",
  date as "--date DAY",
  out as "--out FOLDER",
  archive as "--archive URL",
  mirror as "--mirror URL",
  checksums as "--checksums FILE",
  owned_from as "--owned-from DAY",
  owned_until as "--owned-until DAY",
  skip as "--skip PATH"
}

table Trouble       | exit_code: u8 {
  nothing_to_rescue | 1
  bad_option        | 2
  outage            | 3
  cannot_write      | 4
}

data Failure { trouble: Trouble, message: Text }

fn connect(option: Str, url: Url?, pause: Pause) -> web.Client {
  invalid = Failure { trouble: :bad_option, message: "{option} needs a plain http or https URL" }
  valid = url else fail invalid
  remote.client(valid, pause) catch _ { fail invalid }
}

fn goal_of(options: Options) -> Goal {
  front_page = address.parse_front_page(options.site)
    else fail Failure { trouble: :bad_option, message: "SITE isn't a web address" }

  skipped = options.skip.map(typed => parse_skip(typed, front_page))

  // From noon, any capture on the day itself is closer than those on other days.
  Goal { front_page, group: options.group, target: options.date.start_of_day() + 12h, skipped }
}

fn parse_skip(typed: Str, front_page: Address) -> Prefix {
  start = Prefix.parse(typed)
    else fail Failure { trouble: :bad_option, message: "--skip {typed} doesn't begin with /" }

  if start.begins(front_page) {
    fail Failure { trouble: :bad_option, message: "--skip {typed} would skip {front_page} itself" }
  }

  start
}

fn find_tenure(options: Options, goal: Goal, source: Archive, listed: Catalog) -> Tenure {
  // Without --owned-until, whatever the user doesn't give is just what the front page's history
  // shows.
  claim if succeeds and options.owned_until is none {
    any tenure.infer(seen, target) returned some(inferred) {
      survey.sightings returned seen
        and target == goal.target
        and result.lost == inferred.lost
        and result.last_seen == inferred.last_seen
        and (options.owned_from is not none
          or (result.gained == inferred.gained and result.first_seen == inferred.first_seen))
    }
  }

  // With --owned-until alone, the history still says when the group's years began.
  claim if succeeds and options.owned_until is not none and options.owned_from is none {
    any tenure.ending_at(lost, seen, target) returned inferred {
      survey.sightings(lost: lost) returned seen and target == goal.target and result == inferred
    }
  }

  lost = options.owned_until.map(last_day => last_day.start_of_day() + 24h)
  is_given = lost is not none and options.owned_from is not none
  history: List<Sighting> = if is_given { [] } else { survey.sightings(source, listed, goal, lost) }

  owned = match lost {
    some(end) => tenure.ending_at(end, history, goal.target)
    none => tenure.infer(history, goal.target) else fail Failure {
      trouble: :nothing_to_rescue,
      message: "no capture of {goal.front_page} shows that it was {goal.group}'s. Check --group, or give --owned-until",
    }
  }

  first_day = options.owned_from else return owned
  Tenure { ..owned, gained: first_day.start_of_day() - 1s, first_seen: none }
}

fn read_checksums(options: Options, front_page: Address) -> SumsFile {
  base = Link.to(front_page).url
  named = options.checksums else return SumsFile { base, lines: [] }
  text = io.read(named.path()) catch e { fail Failure { trouble: :bad_option, message: "{e}" } }
  own_list = SumsFile.parse(text, base)
  releases = Releases { has_scripts: options.identify }
  if Checksums.vouched(own_list, reached: [], releases).is_empty() {
    fail Failure {
      trouble: :bad_option,
      message: "{named.text()} gives no checksum for a release's name. Give lines as sha256sum prints them",
    }
  }

  own_list
}

fn run(options: Options) {
  // The crawl and the manifest both go by the date that was asked for and the years that were
  // found.
  claim before Crawl.follow(crawl, _, _) {
    any find_tenure(_, wanted, _, _) returned years {
      goal_of returned wanted and crawl.goal == wanted and crawl.tenure == years
    }
  }

  claim before Crawl.follow(crawl, _, _) { crawl.keeps_going == options.keep_going }
  claim before output.finish(_, record, told) {
    any Manifest.new(described, wanted, years, _) returned made {
      identical(described, record) and made == told and find_tenure(goal: wanted) returned years
    }
  }

  // Signs and scripts are only tried on request, and once the usual gaps have been filled.
  claim before identification.identify_releases(_, _, _, decided, _) {
    options.identify and recovery.recover_releases returned decided
  }

  // No folder is left without its manifest.
  claim if succeeds { output.finish returned _ }

  goal = goal_of(options)
  archive_url: Url? = match options.archive {
    some(given) => settings.parse_url(given.setting())
    none => "https://web.archive.org"
  }

  source = Archive { server: connect("--archive", archive_url, options.pause) }
  var community: Mirror? = match options.mirror {
    some(given) => Mirror {
      server: connect("--mirror", settings.parse_url(given.setting()), options.pause),
    }
    none => none
  }

  own_list = read_checksums(options, goal.front_page)

  if io.exists(options.out.path()) {
    fail Failure { trouble: :bad_option, message: "{options.out.text()} already exists" }
  }

  // A mistyped mirror should be noticed now, and not after an hour of crawling.
  if community is some(files) { files.check_reachable() }

  listed = Catalog(source.list_site(goal.front_page))
  owned = find_tenure(options, goal, source, listed)
  Console.print(owned.description())

  var rescue = Crawl {
    archive: source,
    catalog: listed,
    goal,
    tenure: owned,
    keeps_going: options.keep_going,
    identifies: options.identify,
  }

  var starts: List<Address> = [goal.front_page], summary = ""
  if options.unlinked { starts.append(rescue.listed_addresses()) }

  output.create(options.out.path(), (edit tree) => {
    rescue.follow(edit tree, starts)
    if edit community is some(files) {
      vouched = Checksums.vouched(own_list, rescue.ledger.releases())
      rescue.checksums = vouched.followed_by(rescue.checksums)
      decided = recovery.recover_releases(edit rescue, edit tree, edit files)
      if options.identify {
        identification.identify_releases(edit rescue, edit tree, edit files, decided, own_list)
      }
    }

    rescued = Manifest(rescue.ledger, goal, owned, rescue.archive)
    if rescued.files.is_empty() {
      fail Failure {
        trouble: :nothing_to_rescue,
        message: "{goal.front_page} has no acceptable capture",
      }
    }

    output.finish(edit tree, rescue.ledger, rescued)
    summary = rescued.summary()
  })

  Console.print(summary)
  if options.identify {
    Console.print("Identified without a checksum: {rescue.ledger.count_identified()}")
  }
}

fn main() -> u8 {
  options = cli.read<Options>("site-rescue") catch e { return cli.report(e) }
  run(options) catch e {
    failure = match e {
      Failure(known) => known
      io.Error(problem) => Failure { trouble: :cannot_write, message: "{problem}" }
      error.Error(problem) => Failure {
        trouble: :cannot_write,
        message: problem.operator_message(),
      }
      Outage(outage) => Failure {
        trouble: :outage,
        message: "nothing was saved, because of an outage at {outage.message}",
      }
    }

    return io.report(
      failure.trouble.exit_code,
      "site-rescue: {system.unquoted_line(failure.message)}",
    )
  }

  0
}
