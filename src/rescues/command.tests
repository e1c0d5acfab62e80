// Runs the real command against fake servers, on a simulated machine.
import server/scenarios { CommandResult, Peers, peer_address, run_command }
import ../fakes { Internet, Record }
import ../main
import ../manifest { Manifest }
import ./folder { written_manifest }

with scenarios
with Peers = Internet {}

pub fn with_archive(take records: List<Record>, story: fn()) {
  Peers.records = records
  scenarios.run(main.main, autostart: false, story)
}

// A mirror's files, each with its path.
pub type Mirrored = List<(Text, List<u8>)>

// Runs the command on the fake archive. With `mirrored`, it's given a mirror that has just those
// files.
pub fn rescue(
  options: Str = "",
  site: Str = "moth.example",
  group: Str = "Moth",
  out: Str = "out",
  mirrored: Mirrored? = none,
) -> CommandResult {
  var servers = "--archive {peer_address("archive")}"
  if mirrored is some(files) {
    Peers.mirrored = Map.of_pairs(files)
    servers.add(" --mirror {peer_address("mirror")}")
  }

  run_command("{site} --group {group} --date 2003-04-19 --out {out} {servers} {options}")
}

// Expects a rescue to have succeeded, and returns its manifest.
pub fn manifest_of(finished: CommandResult) -> Manifest {
  expect finished.exit_code == 0
  written_manifest()
}

// Rescues with --identify, and expects this `count` to be printed last.
pub fn identify_from(mirrored: Mirrored, count: Int, options: Str = "") -> Manifest {
  finished = rescue("--identify {options}", mirrored: mirrored)
  expect finished.stdout.ends_with(".\nIdentified without a checksum: {count}\n")
  manifest_of(finished)
}

pub fn mirror_url(name: Str) -> Text { "{peer_address("mirror")}/{name}" }
