// Follows links outward from the front page, and settles each as a saved file or a gap.
import file_trees { TreeWriter }
import ./address { Address }
import ./archive { Archive }
import ./capture { Capture, Flaw }
import ./catalog { Catalog }
import ./choice { Choice }
import ./document { Document, Link }
import ./layout { Layout }
import ./ledger { Entry, Gap, Ledger, SavedFile }
import ./output
import ./screening { Download }
import ./survey { Goal }
import ./tenure { Tenure }

pub data Crawl {
  archive: Archive,
  catalog: Catalog,
  goal: Goal,
  tenure: Tenure,
  layout: Layout = Layout(),
  ledger: Ledger = Ledger(),
}

// Settles a link, and all that can be reached from it.
pub fn Crawl.follow(edit self, edit tree: TreeWriter, start: Link) {
  claim if succeeds { @ledger.is_closed() }

  var links: List<Link> = [start]
  loop {
    for link in links { _ = @settle(edit tree, link) }
    links = @ledger.unsettled_links()
    if links.is_empty() { return }
  }
}

// Returns the position of the entry that the link leads to.
fn Crawl.settle(edit self, edit tree: TreeWriter, link: Link) -> Size {
  if @ledger.positions.get(link.target) is some(position) { return position }
  :address(at) = link.target else return @ledger.add(gap_entry(link, :broken_link))
  if not @is_wanted(at) { return @ledger.add(gap_entry(link, :off_site)) }

  var options = Choice(@captures_of(at), @goal.target, @tenure)
  while options.best() is some(best) {
    listed = options.candidates[best].capture
    match @examine(at, listed) {
      :flawed(flaw) => options.reject(best, flaw)
      :sound(download) => {
        entry = @save(edit tree, link, at, listed, download)
        return @ledger.add(Entry { ..entry, passed_over: options.passed_over() })
      }
    }
  }

  gap: Gap = if options.candidates.is_empty() { :never_captured } else { :nothing_acceptable }
  @ledger.add(Entry { ..gap_entry(link, gap), passed_over: options.passed_over() })
}

fn gap_entry(link: Link, gap: Gap) -> Entry {
  Entry { target: link.target, url: link.url, outcome: :gap(gap) }
}

// Groups often kept their releases on someone else's server.
fn Crawl.is_wanted(self, at: Address) -> Bool { at.is_on_site(@goal.front_page) or at.is_release() }

fn Crawl.captures_of(self, at: Address) -> List<Capture> {
  if at.is_on_site(@goal.front_page) { return @catalog.captures_of(at) }
  Catalog(@archive.list_address(at)).captures_of(at)
}

type Verdict = sound(Download) | flawed(Flaw)

fn Crawl.examine(self, at: Address, listed: Capture) -> Verdict {
  match @archive.replay(listed) {
    :content(download) => match screening.flaw_in(at, download) {
      some(flaw) => :flawed(flaw)
      none => :sound(download)
    }
    :redirect(_) => :flawed(:dead_redirect)
    :flawed(flaw) => :flawed(flaw)
  }
}

// A file with no links is written at once, so that only pages and style sheets stay in memory.
fn Crawl.save(
  edit self,
  edit tree: TreeWriter,
  link: Link,
  at: Address,
  listed: Capture,
  download: Download,
) -> Entry {
  kind = screening.kind_of(at, download)
  parsed: Document? = match kind {
    :page => document.page(download.body, listed.url, download.charset())
    :style_sheet => document.style_sheet(download.body, listed.url)
    :text | :binary(_) => none
  }

  path = @layout.place(at, kind)
  if parsed is none { output.add(edit tree, path, download.body) }

  links = parsed?.links() else []
  file = SavedFile { ..SavedFile(path, :archive(listed), download.body), document: parsed }
  Entry { target: link.target, url: link.url, outcome: :saved(file), links }
}
