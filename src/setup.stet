// The command line, and all that can be checked about it before a server is called.
import cli
import io
import settings
import time
import web
import ./address { Address }
import ./archive { Archive }
import ./checksums { Checksums }
import ./document { Link }
import ./failure { Failure }
import ./goal { Goal }
import ./mirror { Mirror }
import ./prefix { Prefix }
import ./releases { Releases }
import ./remote { Pause }
import ./sums_file { SumsFile }

// Rebuilds a vanished website from a web archive, as it stood around one day.
pub data Options {
  site: Text,  // the lost front page, such as moth.example or example.org/~moth/
  group: GroupName,  // the group's name, as its front page gave it
  date: time.Date,  // the day of the festival, such as 2003-04-19
  out: cli.File,  // the folder to create
  archive: cli.Setting?,  // an archive to use in place of https://web.archive.org
  mirror: cli.Setting?,  // a folder on a mirror, to search for missing releases
  checksums: cli.File?,  // checksums of releases that you vouch for, as sha256sum prints them
  identify: Bool,  // take a mirror file that has no checksum, by its size or the group's name in it
  owned_from: time.Date?,  // the first day that the group had the domain
  owned_until: time.Date?,  // the last day that it did, in place of working that out
  unlinked: Bool,  // also save files that no link leads to, such as those that scripts load
  skip: List<Text>,  // leave out the addresses that begin with this, such as /forum/
  keep_going: Bool,  // pass over a capture that the archive keeps failing to send
  pause: Pause = 1s,  // the least time between two calls to a server
}
  where not (owned_from is some(first) and owned_until is some(last) and first > last),
    "--owned-from is after --owned-until",
    not identify or mirror is not none, "--identify needs --mirror"

type GroupName = Text where not it.is_blank(), "can't be blank"

pub Options is cli.Cli {
  site as "SITE",
  group as "--group NAME",
  date as "--date DAY",
  out as "--out FOLDER",
  archive as "--archive URL",
  mirror as "--mirror URL",
  checksums as "--checksums FILE",
  owned_from as "--owned-from DAY",
  owned_until as "--owned-until DAY",
  skip as "--skip PATH"
}

pub data Setup { goal: Goal, archive: Archive, mirror: Mirror?, own_list: SumsFile }

// Only the first thing that's wrong is reported, so the order here is one that users see.
pub fn Setup.new(options: Options) -> Setup {
  goal = goal_of(options)
  archive_url: Url? = match options.archive {
    some(given) => settings.parse_url(given.setting())
    none => "https://web.archive.org"
  }

  source = Archive { server: connect("--archive", archive_url, options.pause) }
  community = options.mirror.map(given => Mirror {
    server: connect("--mirror", settings.parse_url(given.setting()), options.pause),
  })

  own_list = read_checksums(options, goal.front_page)
  if io.exists(options.out.path()) {
    fail Failure { trouble: :bad_option, message: "{options.out.text()} already exists" }
  }

  Setup { goal, archive: source, mirror: community, own_list }
}

fn goal_of(options: Options) -> Goal {
  front_page = address.parse_front_page(options.site)
    else fail Failure { trouble: :bad_option, message: "SITE isn't a web address" }

  skipped = options.skip.map(typed => parse_skip(typed, front_page))

  // From noon, any capture on the day itself is closer than those on other days.
  Goal { front_page, group: options.group, target: options.date.start_of_day() + 12h, skipped }
}

fn parse_skip(typed: Str, front_page: Address) -> Prefix {
  start = Prefix.parse(typed)
    else fail Failure { trouble: :bad_option, message: "--skip {typed} doesn't begin with /" }

  if start.begins(front_page) {
    fail Failure { trouble: :bad_option, message: "--skip {typed} would skip {front_page} itself" }
  }

  start
}

fn connect(option: Str, url: Url?, pause: Pause) -> web.Client {
  invalid = Failure { trouble: :bad_option, message: "{option} needs a plain http or https URL" }
  valid = url else fail invalid
  remote.client(valid, pause) catch _ { fail invalid }
}

fn read_checksums(options: Options, front_page: Address) -> SumsFile {
  base = Link.to(front_page).url
  named = options.checksums else return SumsFile { base, lines: [] }
  text = io.read(named.path()) catch e { fail Failure { trouble: :bad_option, message: "{e}" } }
  own_list = SumsFile.parse(text, base)
  releases = Releases { has_scripts: options.identify }
  if Checksums.vouched(own_list, reached: [], releases).is_empty() {
    fail Failure {
      trouble: :bad_option,
      message: "{named.text()} gives no checksum for a release's name. Give lines as sha256sum prints them",
    }
  }

  own_list
}
