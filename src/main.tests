// These tests run the real command against fake servers, on a simulated machine.
import server/scenarios { CommandResult, Peers, checkpoint, peer_address, run_command, set_peer }
import ./fakes { Internet, Record, page }

with scenarios
with Peers = Internet {}

fn with_archive(take records: List<Record>, story: fn()) {
  Peers.records = records
  scenarios.run(main, autostart: false, story)
}

fn rescue(more_options: Str = "") -> CommandResult {
  run_command(
    "moth.example --group Moth --date 2003-04-19 --archive {peer_address("archive")} {more_options}"
  )
}

const for_sale = "This domain is for sale."

// ## Whose domain it was

test "the front page's history shows when the domain was lost, and isn't read past that" {
  history = [
    page("/", -9, "Moth"),
    page("/", 2, "Moth"),
    page("/", 10, for_sale),
    page("/", 20, "Moth casino"),
  ]
  with_archive(history, () => {
    since = checkpoint()
    expect rescue().stdout.starts_with("Captures from 2003-04-29 on are a later owner's.\n")
    expect since.outgoing_calls("GET /web/20030509").is_empty()
  })
}

test "a front page that comes to redirect elsewhere has changed hands" {
  sold = Record { url: "/", day: 10, status: 301, location: "http://casino.example/" }
  with_archive([page("/", 0, "Moth"), sold], () => {
    expect rescue().stdout.starts_with("Captures from 2003-04-29 on are a later owner's.\n")
  })
}

test "if the front page never names the group, the user has to give the dates" {
  with_archive([page("/", 0, "Enter")], () => {
    refused = rescue()
    expect refused.exit_code == 1 and refused.stderr.contains("give --owned-until")
    expect rescue("--owned-from 2001-01-01 --owned-until 2004-12-31").stdout.starts_with(
      "Captures from 2005-01-01 on are a later owner's. Captures up to 2000-12-31 are an earlier owner's.\n"
    )
  })
}

// ## Failures

test "a wrong option is refused" {
  with_archive([], () => {
    expect rescue(each("--pause 2h", "--owned-from 2004-01-01 --owned-until 2003-01-01")).exit_code
      == 2
  })
}

test "an archive that's down is reported" {
  with_archive([page("/", 0, "Moth")], () => {
    _ = peer_address("archive")
    set_peer("archive", each(:down, :stall, :status(503)))
    expect rescue().exit_code == 3
  })
}
