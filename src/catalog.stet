// The archive's list of a site, arranged by address.
import ./address { Address }
import ./capture { Capture }
import ./tenure { Tenure }

data Listing { address: Address, capture: Capture }

// Keyed by the address in lower case.
pub type Catalog { listings: Map<Text, List<Listing>> }

// A capture whose URL isn't valid is left out, since no link could lead to it.
pub fn Catalog.new(captures: [Capture]) -> Catalog {
  var listings = Map<Text, List<Listing>>()
  for listed in captures {
    at = Address.parse(listed.url) else continue
    listings.get_or_insert(at.text().lower_ascii(), [])
      .push(Listing { address: at, capture: listed })
  }

  Catalog { listings }
}

// Some servers ignored case, so other spellings are used if this one was never captured while the
// domain was the group's.
pub fn Catalog.captures_of(self, wanted: Address, owned: Tenure) -> List<Capture> {
  alike = @listings.get(wanted.text().lower_ascii()) else return []
  has_exact =
    alike.any(listing => listing.address == wanted and owned.includes(listing.capture.taken))
  alike
    .filter(listing => listing.address == wanted or not has_exact)
    .map(listing => listing.capture)
}

// The addresses that have a capture which `counts`.
pub fn Catalog.addresses(self, counts: fn(Capture) -> Bool) -> Set<Address> {
  var found = Set<Address>()
  for _, alike in @listings {
    for listing in alike {
      if counts(listing.capture) { found.add(listing.address) }
    }
  }

  found
}
