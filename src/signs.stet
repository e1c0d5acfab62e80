// Looks for a sign that a mirror file is the lost one, where no checksum or capture can tell.
import ./naming
import ./sizes { StatedSize }
import ./unzip { Member }

pub type Sign =
  | size(StatedSize)
  | name_in(Text)  // the path of a file in the ZIP

// A size that doesn't match rules nothing out, since it's often the intro's and not the ZIP's.
pub fn sign_of(body: [u8], stated: [StatedSize], group: Str) -> Sign? {
  // A file that has a stated size is always credited with it, and no other is.
  claim (result is some(:size(_))) == stated.any(size => size.bytes == body.size)
  claim if result is some(:size(size)) {
    stated.has(size) and size.bytes == body.size and body.size > 1024 and body.size % 256 != 0
  }

  if stated.first_where(size => size.bytes == body.size) is some(size) { return :size(size) }
  :name_in(try member_naming(body, group))
}

pub fn Sign.outranks(self, other: Sign) -> Bool { self is :size(_) and other is :name_in(_) }

const max_description_size = 65_536

// An .nfo's text doesn't count, since it greets other groups.
fn member_naming(file: [u8], group: Str) -> Text? {
  members = unzip.members(file)
  descriptions = members
    .filter(member => member.file_name().equals_no_case_ascii("file_id.diz"))
    .sorted_by(member => member.start)

  for index, member in descriptions {
    // Each has to end before the next begins, or a ZIP could have the same bytes read many times.
    end = min(descriptions.get(index + 1)?.start else file.size, file.size)
    text = member.unpack(file[..end], max_description_size) else continue
    if naming.has_name(unzip.dos_text(text), group) { return member.path }
  }

  members.first_where(member => is_nfo_of(member, group))?.path
}

fn is_nfo_of(member: Member, group: Str) -> Bool {
  (stem, some(extension)) = member.file_name().cut_last('.') else return false
  extension.equals_no_case_ascii("nfo") and naming.has_name(stem, group)
}

pub fn Sign.description(self) -> Text {
  match self {
    :size(size) =>
      "It has the size of {size.bytes.with_commas()} bytes that's given in {size.page}."
    :name_in(path) => "It names the group in {path}."
  }
}
