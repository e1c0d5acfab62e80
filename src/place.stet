// A place in a page, by what comes before it: how many bytes of words, and how many links.
//
// `prose.of_page` counts these in the markup, to mark the edges of cells. `sections.cut` counts
// them again in the finished lines, to find those edges. The two have to agree, so each has to pass
// just the words and links that end up in a line. White space isn't counted, since a line's is
// changed, and bytes are counted and not words, since a tag may come in the middle of one.

pub type Place { pub readonly bytes: Size = 0, pub readonly links: Size = 0 }

// The top of the page.
pub fn Place.new() -> Place { Place {} }

pub fn Place.pass_word(edit self, word: Str) { @bytes += word.size }

pub fn Place.pass_link(edit self) { @links += 1 }
