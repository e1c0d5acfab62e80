// Sample values that the tests of several modules share.
import ./address { Address }

pub fn at(url: Str) -> Address {
  Address.parse(if url.starts_with("/") { "http://moth.example{url}" } else { url })
    else panic("a sample address is valid")
}

// The festival is on day 0, which is noon on 2003-04-19.
pub fn day(offset: Int) -> Moment { Moment.from_seconds(1_050_753_600) + 24h * offset }
