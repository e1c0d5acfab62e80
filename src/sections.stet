// Cuts a page's lines, which run on from cell to cell, at the edges of cells.
import ./place { Place }
import ./prose { Line, Prose }
import ./tables { Row }

// Returns the sections between the edges of these rows' cells.
pub fn cut(page: Prose, rows: [Row]) -> List<Prose> {
  var edges = List<Place>()
  for cell in rows.flat_map(row => row.cells) { edges.extend([cell.start, cell.end]) }
  edges.sort_by(edge => (edge.bytes, edge.links))

  var sections = List.filled(edges.size + 1, Prose {}), here = Place()
  for line in page.lines {
    var pieces = Map<Size, Line>()
    for word in line.cased.words() {
      section = edges.partition_point(edge => edge.bytes <= here.bytes)
      pieces.get_or_insert(section, Line {}).text.add(" {word}")
      here.pass_word(word)
    }

    for href in line.hrefs {
      section = edges.partition_point(edge => edge.links <= here.links)
      pieces.get_or_insert(section, Line {}).hrefs.push(href)
      here.pass_link()
    }

    for section, piece in pieces { sections[section].add(piece) }
  }

  sections
}
