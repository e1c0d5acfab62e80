import ./samples { day, zip }

fn of_final() -> Capture {
  Capture { url: "/dust.zip", taken: day(0), sha1: Algorithm.sha1.digest(zip()) }
}

fn cut_at(size: Int, full_size: Int?) -> List<Clue> {
  [
    from_cut_capture("zip", of_final(), Download { body: copy zip()[..size], full_size })
      else return [],
  ]
}

test "a listed digest tells two versions apart" {
  clue = from_listing(of_final()) else panic("it has a digest")
  expect verify(zip(), [clue], day(0))?.clue == clue
  expect verify(zip("party"), [clue], day(0)) is none
}

test "a fragment needs the same start and the same full size" {
  clues = cut_at(1024, zip().size)
  expect verify(zip(), clues, day(0)) is not none
  expect verify(zip("party version"), clues, day(0)) is none

  var other = zip()
  other[1023] = 0
  expect verify(other, clues, day(0)) is none
}

test "a short fragment, or one of a file of unknown size, is no clue" {
  expect cut_at(1023, zip().size).is_empty()
    and cut_at(4000, none).is_empty()
    and cut_at(4000, 4000).is_empty()
}

test "the group's own checksum overrules a fragment" {
  party = Checksum { algorithm: :md5, digest: Algorithm.md5.digest(zip("party")) }
  clues = cut_at(2000, zip().size)
    + [:published(party, Notice { place: :page("the news"), address: none })]
  expect verify(zip(), clues, day(0)) is none and verify(zip("party"), clues, day(0)) is not none
}
