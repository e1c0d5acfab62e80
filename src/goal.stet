// What the group wants back: a site as it stood at the `target`, less the parts that are skipped.
import ./address { Address }
import ./prefix { Prefix }

pub data Goal { front_page: Address, group: Text, target: Moment, skipped: List<Prefix> }

pub fn Goal.skips(self, at: Address) -> Bool {
  // Nothing is left out without --skip, or on another site.
  claim if @skipped.is_empty() or not at.is_on_site(@front_page) { not result }

  @skipped.any(start => start.begins(at)) and at.is_on_site(@front_page)
}
