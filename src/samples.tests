// Sample values that the tests of several modules share.
import ./address { Address }

pub fn at(url: Str) -> Address {
  Address.parse(if url.starts_with("/") { "http://moth.example{url}" } else { url })
    else panic("a sample address is valid")
}
