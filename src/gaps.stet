// The labels that stand in for what couldn't be rescued.
import markup
import time
import ./archive { Archive }
import ./choice { Candidate }
import ./ledger { Entry, Gap }

pub const style: Html = embed "style.html"

// A gap is named after its entry's position in the ledger.
pub fn page_path(position: Int) -> Text { "gaps/{position}.html" }
pub fn picture_path(position: Int) -> Text { "gaps/{position}.svg" }

pub fn page(entry: Entry, gap: Gap, source: Archive) -> Html {
  live: Html = match entry.target {
    :address(_) => "<p><a href=\"{entry.url}\" rel=\"noreferrer\">Try the address on the live web</a>, where it may now be someone else's.</p>"
    :broken(_) => ""
  }

  """
    <!doctype html><meta charset="utf-8"><title>Gap: {entry.url}</title>{style}
    <h1>Gap in the rescued site</h1>
    <p><code>{entry.url}</code></p>
    <p><strong>{gap.label}</strong></p>
    {rejected_list(entry.passed_over, source)}
    {live}
    """
}

// Each date links to the capture, so that a reader can judge it too.
pub fn rejected_list(rejected: [Candidate], source: Archive) -> Html {
  var items = List<Html>()
  for candidate in rejected.sorted_by(each => each.capture.taken) {
    listed = candidate.capture
    flaw = candidate.flaw else panic("only a flawed capture is passed over")
    items.push(
      "<li><a href=\"{source.url_of(listed)}\">{time.date(listed.taken)}</a>: {flaw.label}</li>"
    )
  }

  "<ul>{items}</ul>"
}

// An `<img>` can't show a page, so a missing picture gets a label that's a picture.
pub fn picture(entry: Entry) -> Html {
  name = entry.url.cut_last('/').1 else entry.url
  """
    <svg xmlns="http://www.w3.org/2000/svg" width="160" height="48" viewBox="0 0 160 48" font-family="monospace" font-size="12" text-anchor="middle">
    <rect width="160" height="48" fill="#16161d" stroke="#ff9d8a" stroke-width="3" stroke-dasharray="6"/>
    <text x="80" y="20" fill="#ff9d8a">Gap: missing picture</text>
    <text x="80" y="37" fill="#e4e4ea">{name}</text>
    </svg>
    """
}
