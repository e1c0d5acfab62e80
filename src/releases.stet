// Says which links are to releases, for deciding what a checksum or a size is about.
import ./address { Address }
import ./document

// A download script counts only if `has_scripts`, and then not if it's one of the `others`, which
// led to something else, such as a page about the release.
pub data Releases { has_scripts: Bool = false, others: Set<Address> = Set() }

pub fn Releases.has(self, at: Address) -> Bool {
  at.is_release() or (@has_scripts and at.is_script() and not @others.has(at))
}

pub fn Releases.linked(self, base: Str, reference: Str) -> Address? {
  :address(at) = (try document.resolve(base, reference)).target else return none
  if @has(at) { at } else { none }
}
