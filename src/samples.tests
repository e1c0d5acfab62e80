// Sample values that the tests of several modules share.
import ./address { Address }

pub fn at(url: Str) -> Address {
  Address.parse(if url.starts_with("/") { "http://moth.example{url}" } else { url })
    else panic("a sample address is valid")
}

// The festival is on day 0, which is noon on 2003-04-19.
pub fn day(offset: Int) -> Moment { Moment.from_seconds(1_050_753_600) + 24h * offset }

// The outline of a zip, of about 4 KB. Two with different endings have the same first half.
pub fn zip(ending: Str = "final") -> List<u8> {
  var file = concat(["PK\u{3}\u{4}", "demo".repeat(1000), ending])
  directory_at = u32(file.size)
  file.extend("PK\u{5}\u{6}")
  file.grow_by(12, 0)
  file.put_le32(directory_at)
  file.put_le16(0)
  file
}
