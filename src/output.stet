// Writes the rescued folder, which appears whole or not at all.
import error
import file_trees { TreeWriter }
import system
import ./archive { Archive }
import ./document { Link }
import ./gaps
import ./layout
import ./ledger { Ledger }

// Creates the folder, which mustn't exist yet, with what `fill` adds.
pub fn create<E>(folder: Path, fill: fn(edit TreeWriter) fails E | error.Error) {
  options = system.TreeOptions {
    max_total_bytes: Size.largest(),
    max_entries: Size.largest(),
    mode: 0o666,
  }

  file_trees.save_tree_with(folder, options, fill)
}

pub fn add(edit tree: TreeWriter, path: Str, contents: [u8]) {
  tree.add_file(path, write => write(contents))
}

// Adds the pages and style sheets with their links rewritten, and a label for each gap.
pub fn add_documents_and_gaps(edit tree: TreeWriter, record: Ledger, source: Archive) {
  proved require record.is_closed()

  linked =
    Set.of(record.entries.flat_map(entry => entry.links.map(link => destination(record, link))))
  for position, entry in record.entries {
    match entry.outcome {
      :saved(file) => if file.document is some(parsed) {
        add(
          edit tree,
          file.path,
          parsed.rewritten(link => layout.href(file.path, destination(record, link))),
        )
      }
      :gap(gap) => {
        add(edit tree, gaps.page_path(position), gaps.page(entry, gap, source).text())
        picture_path = gaps.picture_path(position)
        if linked.has(picture_path) { add(edit tree, picture_path, gaps.picture(entry).xml()) }
      }
    }
  }
}

// Returns the path of the file that a link leads to.
fn destination(record: Ledger, link: Link) -> Text {
  position = record.positions.get(link.target) else panic("every link has been settled")
  match record.entries[position].outcome {
    :saved(file) => file.path
    :gap(_) if link.role == :picture => gaps.picture_path(position)
    :gap(_) => gaps.page_path(position)
  }
}
