// A capture is one copy of one address, as the archive lists it.
import time

pub data Capture {
  url: Text,  // as the archive spells it
  taken: Moment,
  status: Int? = 200,  // the site's own status, which isn't listed for a repeat of an earlier copy
  sha1: List<u8>? = none,
}

// Why a capture isn't acceptable.
pub table Flaw  | label: Str {
  later_owner   | "taken after the domain changed hands"
  earlier_owner | "taken before the group had the domain"
  error_status  | "the site answered with an error"
  parked        | "a parked-domain page"
  error_page    | "an error page saved as a success"
  cut_off       | "cut off before its end"
  damaged       | "not the bytes that the archive lists"
  unreadable    | "compressed in a way that couldn't be undone"
  dead_redirect | "a redirect that doesn't lead to the file"
  withheld      | "listed, but the archive doesn't give it out"
  unreachable   | "the archive kept failing to send it"
}

// Reads the archive's form of a time, such as 20030419120000, which is in UTC.
pub fn parse_timestamp(digits: [u8]) -> Moment? {
  if digits.size != 14 { return none }
  n = try digits.parse_digits(10)
  day = try time.Date.of(n / 10_000_000_000, n / 100_000_000 % 100, n / 1_000_000 % 100)
  day.at(try time.TimeOfDay.of(n / 10_000 % 100, n / 100 % 100, n % 100))
}

pub fn timestamp(moment: Moment) -> Text {
  day = time.date(moment)
  clock = time.time_of_day(moment)
  parts: [Int] = [day.month, day.day, clock.hour, clock.minute, clock.second]
  day.year.zero_pad(4) + parts.map(part => part.zero_pad(2)).join("")
}
