// Writes the rescued folder, which appears whole or not at all.
import error
import file_trees { TreeWriter }
import json
import system
import ./document { Document, Link }
import ./layout
import ./ledger { Ledger }
import ./manifest { Manifest }
import ./report

// Creates the folder, which mustn't exist yet, with what `fill` adds.
pub fn create<E>(folder: Path, fill: fn(edit TreeWriter) fails E | error.Error) {
  options = system.TreeOptions {
    max_total_bytes: Size.largest(),
    max_entries: Size.largest(),
    mode: 0o666,
  }

  file_trees.save_tree_with(folder, options, fill)
}

pub fn add(edit tree: TreeWriter, path: Str, contents: [u8]) {
  tree.add_file(path, write => write(contents))
}

// Adds all that had to wait for the end of the crawl.
pub fn finish(edit tree: TreeWriter, record: Ledger, rescued: Manifest) {
  proved require record.is_closed()
  claim if succeeds {
    add_documents returned _ and any add(_, path, contents) returned _ {
      path == "manifest.json" and contents == json.pretty(json.encode(rescued)).bytes
    }
  }

  add_documents(edit tree, record)
  add_gap_pictures(edit tree, record)
  for gap in rescued.gaps { add(edit tree, gap.path, report.gap_page(gap).text()) }
  add(edit tree, "index.html", report.index(rescued, record.summary()).text())
  add(edit tree, "manifest.json", json.pretty(json.encode(rescued)))
}

fn add_documents(edit tree: TreeWriter, record: Ledger) {
  proved require record.is_closed()

  // Each path gets its own document, with only the links rewritten.
  claim before add(_, path, contents) {
    any entry in record.entries {
      entry.outcome is :saved(file)
        and file.path == path
        and any Document.rewritten(kept, _) returned bytes {
          file.document == kept and bytes == contents
        }
    }
  }

  for entry in record.entries {
    :saved(file) = entry.outcome else continue
    parsed = file.document else continue
    rewritten = parsed.rewritten(link => {
      layout.href(file.path, record.path_of(position_of(record, link), link.role))
    })

    add(edit tree, file.path, rewritten)
  }
}

fn add_gap_pictures(edit tree: TreeWriter, record: Ledger) {
  proved require record.is_closed()

  var done = Set<Size>()
  for entry in record.entries {
    for link in entry.links {
      position = position_of(record, link)
      linked = record.entries[position]
      if link.role == :picture and linked.outcome is :gap(reason) and done.add(position) {
        label = report.gap_picture(linked.url, reason)
        add(edit tree, record.path_of(position, :picture), label.xml())
      }
    }
  }
}

fn position_of(record: Ledger, link: Link) -> Size {
  proved require record.positions.has(link.target)

  record.positions.get(link.target) else panic("every link has been settled")
}
