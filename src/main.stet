// site-rescue SITE --group NAME --date DAY --out FOLDER
//
// Rebuilds a vanished website from a web archive, as it stood around one day.
import cli
import error
import file_trees { TreeWriter }
import io
import system
import ./address { Address }
import ./archive { Archive }
import ./catalog { Catalog }
import ./checksums { Checksums }
import ./crawl { Crawl }
import ./failure { Failure }
import ./goal { Goal }
import ./identification
import ./ledger { Ledger }
import ./manifest { Manifest }
import ./mirror { Mirror }
import ./output
import ./recovery
import ./remote { Outage }
import ./setup { Options, Setup }
import ./sums_file { SumsFile }
import ./survey
import ./tenure { Sighting, Tenure }

// Nothing is written except inside the new folder, and nothing gets there, or onto the record, by a
// way that goes around the claims of these functions.
claim never uses files except [files.read, output.create, output.add]

claim never uses output.add except [
  Crawl.save,
  recovery.recover,
  identification.identify,
  output.finish,
]

claim never uses Crawl.save except [Crawl.settle]
claim never uses Ledger.add except [Crawl.settle]
claim never uses Ledger.add_redirect except [Crawl.settle]
claim never uses Ledger.redirect_gap except [Crawl.retry]
claim never uses Ledger.reopen_scripts except [Crawl.follow_scripts]
claim never uses Crawl.follow_scripts except [identification.identify_releases]
claim never uses Ledger.fill_gap except [recovery.recover, identification.identify]

claim never uses recovery.recover except [
  recovery.recover_releases,
  identification.identify_releases,
]

claim never uses identification.identify except [identification.identify_releases]

fn find_tenure(options: Options, goal: Goal, source: Archive, listed: Catalog) -> Tenure {
  // Without --owned-until, whatever the user doesn't give is just what the front page's history
  // shows.
  claim if succeeds and options.owned_until is none {
    any tenure.infer(seen, target) returned some(inferred) {
      survey.sightings returned seen
        and target == goal.target
        and result.lost == inferred.lost
        and result.last_seen == inferred.last_seen
        and (options.owned_from is not none
          or (result.gained == inferred.gained and result.first_seen == inferred.first_seen))
    }
  }

  // With --owned-until alone, the history still says when the group's years began.
  claim if succeeds and options.owned_until is not none and options.owned_from is none {
    any tenure.ending_at(lost, seen, target) returned inferred {
      survey.sightings(lost: lost) returned seen and target == goal.target and result == inferred
    }
  }

  lost = options.owned_until.map(last_day => last_day.start_of_day() + 24h)
  is_given = lost is not none and options.owned_from is not none
  history: List<Sighting> = if is_given { [] } else { survey.sightings(source, listed, goal, lost) }

  owned = match lost {
    some(end) => tenure.ending_at(end, history, goal.target)
    none => tenure.infer(history, goal.target) else fail Failure {
      trouble: :nothing_to_rescue,
      message: "no capture of {goal.front_page} shows that it was {goal.group}'s. Check --group, or give --owned-until",
    }
  }

  first_day = options.owned_from else return owned
  Tenure { ..owned, gained: first_day.start_of_day(), first_seen: none }
}

fn run(options: Options) {
  // The crawl and the manifest both go by the date that was asked for and the years that were
  // found.
  claim before Crawl.follow(crawl, _, _) {
    any find_tenure(_, wanted, _, _) returned years {
      setup.goal_of returned wanted and crawl.goal == wanted and crawl.tenure == years
    }
  }

  claim before Crawl.follow(crawl, _, _) { crawl.keeps_going == options.keep_going }
  claim before output.finish(_, record, told) {
    any Manifest.new(described, wanted, years, _) returned made {
      identical(described, record) and made == told and find_tenure(goal: wanted) returned years
    }
  }

  // Signs and scripts are only tried on request, and once the usual gaps have been filled.
  claim before identification.identify_releases(_, _, _, decided, _) {
    options.identify and recovery.recover_releases returned decided
  }

  // No folder is left without its manifest.
  claim if succeeds { output.finish returned _ }

  Setup { goal, archive: source, mirror: given, own_list } = Setup(options)
  var community = given

  // A mistyped mirror should be noticed now, and not after an hour of crawling.
  if community is some(files) { files.check_reachable() }

  listed = Catalog(source.list_site(goal.front_page))
  owned = find_tenure(options, goal, source, listed)
  Console.print(owned.description())

  var rescue = Crawl {
    archive: source,
    catalog: listed,
    goal,
    tenure: owned,
    keeps_going: options.keep_going,
    identifies: options.identify,
  }

  starts = starting_points(options, rescue)
  output.create(options.out.path(), (edit tree) => {
    rescue.follow(edit tree, starts)
    if edit community is some(files) {
      search_mirror(options, edit rescue, edit tree, edit files, own_list)
    }

    finish(edit tree, rescue.ledger, Manifest(rescue.ledger, goal, owned, rescue.archive))
  })

  print_summary(options, rescue.ledger)
}

fn starting_points(options: Options, rescue: Crawl) -> List<Address> {
  [rescue.goal.front_page] + if options.unlinked { rescue.listed_addresses() } else { [] }
}

fn search_mirror(
  options: Options,
  edit rescue: Crawl,
  edit tree: TreeWriter,
  edit community: Mirror,
  own_list: SumsFile,
) {
  // The member's checksums come first, so a file that the site also vouches for is credited to
  // them.
  vouched = Checksums.vouched(own_list, rescue.ledger.releases())
  rescue.checksums = vouched.followed_by(rescue.checksums)

  decided = recovery.recover_releases(edit rescue, edit tree, edit community)
  if options.identify {
    identification.identify_releases(edit rescue, edit tree, edit community, decided, own_list)
  }
}

// A folder that would have nothing but gaps isn't written.
fn finish(edit tree: TreeWriter, record: Ledger, rescued: Manifest) {
  proved require record.is_closed()

  if rescued.files.is_empty() {
    fail Failure {
      trouble: :nothing_to_rescue,
      message: "{rescued.site} has no acceptable capture",
    }
  }

  output.finish(edit tree, record, rescued)
}

fn print_summary(options: Options, record: Ledger) {
  Console.print(record.summary())
  if options.identify {
    Console.print("Identified without a checksum: {record.count_identified()}")
  }
}

fn main() -> u8 {
  options = cli.read<Options>("site-rescue") catch e { return cli.report(e) }
  run(options) catch e {
    failure = match e {
      Failure(known) => known
      io.Error(problem) => Failure { trouble: :cannot_write, message: "{problem}" }
      error.Error(problem) => Failure {
        trouble: :cannot_write,
        message: problem.operator_message(),
      }
      Outage(outage) => Failure {
        trouble: :outage,
        message: "nothing was saved, because of an outage at {outage.message}",
      }
    }

    return io.report(
      failure.trouble.exit_code,
      "site-rescue: {system.unquoted_line(failure.message)}",
    )
  }

  0
}
