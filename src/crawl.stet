// Follows links outward from the front page, and settles each as a saved file or a gap.
import file_trees { TreeWriter }
import time
import ./address { Address }
import ./archive { Archive }
import ./capture { Capture, Flaw }
import ./catalog { Catalog }
import ./checksums { Checksums }
import ./choice { Choice }
import ./document { Document, Link }
import ./evidence { Clue }
import ./goal { Goal }
import ./layout { Layout }
import ./ledger { DeadEnd, Entry, Gap, Ledger, Redirect, SavedFile }
import ./output
import ./prose { Passage }
import ./screening { Download, Kind }
import ./tenure { Tenure }

pub data Crawl {
  archive: Archive,
  catalog: Catalog,
  goal: Goal,
  tenure: Tenure,
  keeps_going: Bool,  // whether to pass over a capture that the archive keeps failing to send
  identifies: Bool,   // whether --identify was given
  phase: Phase = :before_mirror,
  checksums: Checksums = Checksums(),
  passages: List<Passage> = [],  // kept only for --identify
  layout: Layout = Layout(),
  ledger: Ledger = Ledger(),
}

// Download scripts on other sites are only looked up `after_mirror`, which only --identify reaches.
pub type Phase = before_mirror | after_mirror

// All of the site's addresses that were captured as successes while it was the group's, and aren't
// skipped.
pub fn Crawl.listed_addresses(self) -> List<Address> {
  claim every at in result { not @goal.skips(at) }

  @catalog
    .addresses(listed => listed.status == 200 and choice.listed_flaw(listed, @tenure) is none)
    .keys()
    .filter(at => at.is_on_site(@goal.front_page) and not @goal.skips(at))
}

// Settles these addresses, and all that can be reached from them.
pub fn Crawl.follow(edit self, edit tree: TreeWriter, starts: [Address]) {
  claim if succeeds { @ledger.is_closed() }

  // Every address is settled on the terms that the crawl began with.
  claim before Crawl.settle(crawl, _, _, _) {
    crawl.goal == old @goal
      and crawl.tenure == old @tenure
      and crawl.keeps_going == old @keeps_going
  }

  var links = starts.map(at => Link.to(at))
  loop {
    for link in links {
      first = @ledger.entries.size
      _ = @settle(edit tree, link, trail: [])
      @retry_gaps(first)
    }

    links = @ledger.unsettled_links()
    if links.is_empty() { return }
  }
}

// Tries the captures of download scripts on other sites. Their redirects may lead to more releases,
// which would take a bare name's checksum from their namesakes, so this has to come after the
// mirror.
pub fn Crawl.follow_scripts(edit self, edit tree: TreeWriter) {
  claim if succeeds { @ledger.is_closed() }

  @phase = :after_mirror
  @ledger.reopen_scripts()
  @follow(edit tree, [])
}

// Returns the position of the entry that the link leads to. `trail` has the addresses whose
// redirects led here, and are waiting to hear whether it's a dead end.
fn Crawl.settle(edit self, edit tree: TreeWriter, link: Link, trail: [Address]) -> Size {
  claim if succeeds { @ledger.positions.get(link.target) == result }

  // A file or a redirect is only used if every capture that beats it was tried and refused.
  claim before Crawl.save(_, _, _, at, listed, _) {
    is_best_left(at, listed, old @goal.target, old @tenure)
  }

  claim before Ledger.add_redirect(_, redirect) {
    is_best_left(redirect.from, redirect.capture, old @goal.target, old @tenure)
  }

  // An address goes on record as skipped just if it is, and then has nothing passed over.
  claim before Ledger.add(_, entry) {
    if entry.target is :address(at) and (old @goal).skips(at) {
      entry.outcome is :gap(:skipped) and entry.passed_over.is_empty()
    } else {
      entry.outcome is not :gap(:skipped)
    }
  }

  // It costs no download, and none of its captures is saved.
  claim before Crawl.examine(_, at, _) { not (old @goal).skips(at) }
  claim before Crawl.save(_, _, _, at, _, _) { not (old @goal).skips(at) }

  // Any other that's wanted is only left as a gap once every eligible capture has been refused.
  claim before Ledger.add(_, entry) {
    if entry.outcome is :gap(reason)
        and reason != :skipped
        and entry.target is :address(at)
        and (old self).is_wanted(at) {
      any Crawl.captures_of(_, wanted) returned captures {
        wanted == at and every listed in captures {
          if choice.is_eligible(listed, old @tenure) { was_refused(at, listed) }
        }
      }
    }
  }

  // What's saved is what the archive sent for that capture. It passed screening.
  claim before Crawl.save(_, _, _, at, listed, download) {
    any Archive.replay(_, asked) returned :content(sent) { asked == listed and sent == download }
      and screening.flaw_in_capture(judged_as(at, old @goal), listed.url, download) returned none
  }

  // A file goes on record as it was saved, and under the address that it was chosen for.
  claim before Ledger.add(_, entry) {
    if entry.outcome is :saved(_) {
      any Crawl.save(_, _, _, at, _, _) returned made {
        entry.target == :address(at) and entry.outcome == made.outcome
      }
    }
  }

  // A gap's clues come from its own address's captures, and none is another owner's.
  claim before Crawl.examine(_, at, listed) {
    is_best_left(at, listed, old @goal.target, old @tenure)
  }

  claim before Ledger.add(_, entry) {
    every clue in entry.clues { entry.target is :address(at) and was_shown(at, clue) }
  }

  // So do the redirects that it may yet use, and each was the best that was left.
  claim before Ledger.add(_, entry) {
    every dead_end in entry.dead_ends {
      entry.target is :address(at)
        and is_best_left(at, dead_end.capture, old @goal.target, old @tenure)
    }
  }

  claim @goal == old @goal and @tenure == old @tenure and @keeps_going == old @keeps_going

  if @ledger.positions.get(link.target) is some(position) { return position }
  :address(at) = link.target else return @ledger.add(gap_entry(link, :broken_link))
  if not @is_wanted(at) { return @ledger.add(gap_entry(link, :off_site)) }
  if @goal.skips(at) { return @ledger.add(gap_entry(link, :skipped)) }

  captures = @captures_of(at)
  var options = Choice(captures, @goal.target, @tenure), clues = List<Clue>()
  var dead_ends = List<DeadEnd>()
  while options.best() is some(best) {
    invariant every dead_end in dead_ends {
      is_best_left(at, dead_end.capture, old @goal.target, old @tenure)
    }

    invariant every index, candidate in options.candidates {
      candidate.capture == captures[index]
        and if candidate.flaw is not none and choice.is_eligible(candidate.capture, @tenure) {
          was_refused(at, candidate.capture)
        }
    }

    listed = options.candidates[best].capture
    match @examine(at, listed) {
      :flawed(flaw, clue) => {
        options.reject(best, flaw)
        if clue is some(found) { clues.push(found) }
      }
      :sound(download) => {
        entry = @save(edit tree, link, at, listed, download)
        return @ledger.add(Entry { ..entry, passed_over: options.passed_over() })
      }
      :redirect(onward) => match @follow_redirect(edit tree, at, onward, trail + [at]) {
        none => {
          options.reject(best, :dead_redirect)
          if onward.target is :address(to) and trail.size < max_redirects {
            dead_ends.push(DeadEnd { capture: listed, to })
          }
        }
        some(to) => {
          @ledger.add_redirect(Redirect {
            from: at,
            capture: listed,
            to,
            passed_over: options.passed_over(),
          })

          return to
        }
      }
    }
  }

  gap: Gap = if options.candidates.is_empty() { :never_captured } else { :nothing_acceptable }
  @ledger.add(Entry {
    ..gap_entry(link, gap),
    passed_over: options.passed_over(),
    clues,
    dead_ends,
  })
}

// Whether this is one of the address's eligible captures, and any that beats it has been refused.
spec fn is_best_left(at: Address, listed: Capture, target: Moment, owned: Tenure) -> Bool {
  any Crawl.captures_of(_, wanted) returned captures {
    wanted == at
      and captures.has(listed)
      and choice.is_eligible(listed, owned)
      and every other in captures {
        if choice.is_eligible(other, owned) and choice.beats(other.taken, listed.taken, target) {
          was_refused(at, other)
        }
      }
  }
}

// Whether this capture was tried, and had a flaw or was a redirect that's no use.
spec fn was_refused(at: Address, listed: Capture) -> Bool {
  any Crawl.examine(_, wanted, tried) returned verdict {
    wanted == at and tried == listed and match verdict {
      :sound(_) => false
      :flawed(_, _) => true
      :redirect(onward) => Crawl.follow_redirect(from: at, onward: onward) returned none
    }
  }
}

spec fn was_shown(at: Address, clue: Clue) -> Bool {
  any Crawl.examine(_, wanted, _) returned :flawed(_, some(found)) {
    wanted == at and found == clue
  }
}

// As many as a browser follows.
const max_redirects = 20

// Returns the position of the entry that a redirect leads to, or none if that's no use in place of
// the address. It's inline so that `settle`'s proofs see a plain recursion.
inline fn Crawl.follow_redirect(
  edit self,
  edit tree: TreeWriter,
  from: Address,
  onward: Link,
  trail: [Address],
) -> Size? {
  :address(to) = onward.target else return none
  if trail.has(to) or trail.size > max_redirects or not @is_wanted(to) { return none }

  position = @settle(edit tree, onward, trail)
  if @may_redirect(from, to, position) { position } else { none }
}

// Whether `from` may redirect to `to`, which was settled as the entry at this position.
fn Crawl.may_redirect(self, from: Address, to: Address, position: Size) -> Bool {
  if @sends_inner_page_to_front(from, to, position) { return false }

  match @ledger.entries[position].outcome {
    :saved(file) => screening.may_replace(judged_as(from, @goal), @address_of(position), file.kind)
    :gap(_) => to.is_release() and not from.is_release()  // A download script names the lost file.
    :superseded => panic("nothing leads to such an entry")
  }
}

// A redirect that closed a loop was refused before its target was settled, and others may have been
// refused for leading to the gap that it left. So the gaps from `first` on get another try. Older
// ones have had theirs.
fn Crawl.retry_gaps(edit self, first: Size) {
  var tried = Set<Size>(), position = first
  while position < @ledger.entries.size {
    if @retry(position, first, edit tried) {
      tried.clear()
      position = first
    } else {
      position += 1
    }
  }
}

// Returns whether this gap, or one that it leads to, became a redirect. Those that it leads to go
// first, so that it doesn't settle for a capture that's further from the target.
fn Crawl.retry(edit self, position: Size, first: Size, edit tried: Set<Size>) -> Bool {
  // A gap only becomes one of its own redirects.
  claim before Ledger.redirect_gap(record, at, redirect) {
    record.entries.get(at) is some(gap)
      and gap.dead_ends.any(dead_end => dead_end.capture == redirect.capture)
  }

  claim @goal == old @goal and @tenure == old @tenure and @keeps_going == old @keeps_going
  claim if succeeds and not result { identical(@ledger, old @ledger) }

  if position < first or @ledger.entries[position].outcome is not :gap(_) { return false }
  if not tried.add(position) { return false }

  for dead_end in copy @ledger.entries[position].dead_ends {
    to = @ledger.positions.get(:address(dead_end.to)) else continue
    if @retry(to, first, edit tried) { return true }

    from = @address_of(position)
    if not @may_redirect(from, dead_end.to, to) { continue }

    passed_over = @ledger.entries[position].passed_over.filter(
      other => choice.beats(other.capture.taken, dead_end.capture.taken, @goal.target)
    )
    @ledger.redirect_gap(position, Redirect { from, capture: dead_end.capture, to, passed_over })
    return true
  }

  false
}

// Many servers sent every unknown address to the front page. That may itself redirect, so what
// counts is the entry that `to` was settled as. The front page is always settled first.
fn Crawl.sends_inner_page_to_front(self, from: Address, to: Address, position: Size) -> Bool {
  front = @ledger.positions.get(:address(@goal.front_page)) else return false
  landing = @address_of(position)
  landing.is_spelling_of(@address_of(front))
    and not [@goal.front_page, to, landing].any(main_page => from.is_alias_of(main_page))
}

fn Crawl.address_of(self, position: Size) -> Address {
  :address(at) = @ledger.entries[position].target else panic("it was reached by its address")
  at
}

fn gap_entry(link: Link, gap: Gap) -> Entry {
  Entry { target: link.target, url: link.url, outcome: :gap(gap) }
}

// Groups often kept their releases on someone else's server.
fn Crawl.is_wanted(self, at: Address) -> Bool {
  at.is_on_site(@goal.front_page) or at.is_release() or (@phase == :after_mirror and at.is_script())
}

// A script on another site is only wanted for its release, so a page won't do.
fn judged_as(at: Address, goal: Goal) -> Address {
  if at.is_on_site(goal.front_page) { at } else { at.as_file() }
}

fn Crawl.captures_of(self, at: Address) -> List<Capture> {
  if at.is_on_site(@goal.front_page) { return @catalog.captures_of(at, @tenure) }
  Catalog(@archive.list_address(at)).captures_of(at, @tenure)
}

type Verdict = sound(Download) | redirect(Link) | flawed(Flaw, Clue?)

fn Crawl.examine(self, at: Address, listed: Capture) -> Verdict {
  // A capture that passes screening is never refused, and none is refused for an outage unless we
  // keep going.
  claim Archive.replay(listed: listed) called
  claim if succeeds and result is not :sound(_) {
    every Archive.replay returned sent {
      if sent is :content(download) {
        screening.flaw_in_capture(judged_as(at, @goal), listed.url, download) is not none
      }
    }
  }

  claim if succeeds and not @keeps_going { Archive.replay never failed }

  // A clue is about this capture.
  claim if succeeds and result is :flawed(_, some(clue)) {
    clue == evidence.from_listing(listed)
      or any Archive.replay returned :content(download) {
        clue == evidence.from_cut_capture(at.as_file().extension(), listed, download)
      }
  }

  replay = @archive.replay(listed) catch outage {
    if @keeps_going { :flawed(:unreachable) } else { fail outage }
  }

  match replay {
    :content(download) => match screening.flaw_in_capture(
      judged_as(at, @goal),
      listed.url,
      download,
    ) {
      some(flaw) =>
        :flawed(flaw, evidence.from_cut_capture(at.as_file().extension(), listed, download))
      none => :sound(download)
    }
    :redirect(location) =>
      :redirect(document.resolve(listed.url, location) else return :flawed(:dead_redirect, none))
    :flawed(flaw) => :flawed(flaw, evidence.from_listing(listed))
  }
}

// A file with no links is written at once, so that only pages and style sheets stay in memory.
fn Crawl.save(
  edit self,
  edit tree: TreeWriter,
  link: Link,
  at: Address,
  listed: Capture,
  download: Download,
) -> Entry {
  // The record names this capture and describes these bytes, which are either written or kept.
  claim if succeeds {
    result.outcome is :saved(file)
      and file.source == :archive(listed)
      and file.describes(download.body)
      and match file.document {
        some(kept) => kept.source == download.body and output.add never called
        none => output.add(_, file.path, download.body) returned _
      }
  }

  claim output.add.calls.size <= 1

  kind = screening.kind_of(judged_as(at, @goal), download)
  parsed = document_in(download, kind, listed.url)
  if kind == :page and parsed is some(page) {
    @note(Passage { said: prose.of_page(download.body), base: page.base, url: listed.url })
  } else if kind == :text {
    @note(Passage { said: prose.of_plain_text(download.body), base: listed.url, url: listed.url })
  }

  path = @layout.place(judged_as(at, @goal), kind)
  if parsed is none { output.add(edit tree, path, download.body) }
  Console.print("{time.date(listed.taken)} {at}")

  links = parsed?.links() else []
  file = SavedFile { ..SavedFile(path, :archive(listed), download.body), kind, document: parsed }
  Entry { target: link.target, url: link.url, outcome: :saved(file), links }
}

fn Crawl.note(edit self, take passage: Passage) {
  @checksums.collect(passage)
  if @identifies { @passages.push(passage) }
}

fn document_in(download: Download, kind: Kind, url: Str) -> Document? {
  claim if result is some(parsed) { parsed.source == download.body }

  match kind {
    :page => document.page(download.body, url, download.charset())
    :style_sheet => document.style_sheet(download.body, url)
    :text | :binary(_) => none
  }
}
