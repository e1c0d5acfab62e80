// Looks for the group's name in a text, such as a front page or a file_id.diz.
import unicode

// It has to be there in whole words, in any letter case. A name that's all marks has no words, and
// is matched as it's written.
pub fn has_name(text: Str, group: Str) -> Bool {
  name = spaced_words(group)
  if name.is_blank() { text.contains(group) } else { spaced_words(text).contains(name) }
}

fn spaced_words(text: Str) -> Text {
  var plain = ""
  for c in text.chars {
    plain.push_char(if unicode.is_letter(c) or unicode.is_digit(c) { c } else { ' ' })
  }

  unicode.lower(" {plain.words().list().join(" ")} ")
}
