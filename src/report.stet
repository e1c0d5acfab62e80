// The pages that the rescue adds: its own index, and a label for each gap.
import markup
import time
import ./ledger { Gap }
import ./manifest { FileRecord, GapRecord, Manifest, RedirectRecord, Rejection }

const style: Html = embed "style.html"

pub fn index(rescued: Manifest, summary: Str) -> Html {
  title = "{rescued.group}, around {time.date(rescued.target)}"
  """
    <!doctype html><meta charset="utf-8"><title>{title}</title>{style}
    <h1>{title}</h1>
    <p><a href="{rescued.front_page}">Enter {rescued.site}</a></p>
    <p>{summary} {rescued.ownership} <a href="manifest.json">manifest.json</a> has the exact times and checksums.</p>
    {section("Files", ["Address", "Source and date", "Notes"], rescued.files.map(file_row))}
    {section("Redirects", ["Address", "Source and date", "Notes"], rescued.redirects.map(redirect_row))}
    {section("Gaps", ["Address", "Why", "Notes"], rescued.gaps.map(gap_row))}
    """
}

fn section(title: Str, columns: [Str], rows: List<Html>) -> Html {
  if rows.is_empty() { return "" }

  var headings = List<Html>()
  for column in columns { headings.push("<th>{column}</th>") }
  "<h2>{title}</h2><table><tr>{headings}</tr>\n{rows}</table>"
}

fn row(path: Str, url: Str, middle: Html, notes: Html) -> Html {
  "<tr><td><a href=\"{path}\">{url}</a></td><td>{middle}</td><td>{notes}</td></tr>\n"
}

fn dated_link(source: Str, date: Moment) -> Html { "<a href=\"{source}\">{time.date(date)}</a>" }

fn file_row(file: FileRecord) -> Html {
  link = dated_link(file.source, file.date)
  notes: Html = "<strong>{file.cautions.join(" ")}</strong>{rejected(file.passed_over)}"
  copied = file.mirror else return row(file.path, file.url, "Archive, {link}", notes)

  dated = copied.modified.map(moment => ", which dates it {time.date(moment)}") else ""
  row(file.path, file.url, "Mirror{dated}, downloaded {link}", "{copied.evidence} {notes}")
}

fn redirect_row(redirect: RedirectRecord) -> Html {
  source: Html = "Archive, {dated_link(redirect.source, redirect.date)}"
  row(redirect.path, redirect.url, source, rejected(redirect.passed_over))
}

fn gap_row(gap: GapRecord) -> Html {
  row(gap.path, gap.url, "{gap.reason.label}", "{rejected(gap.passed_over)}{refused_files(gap)}")
}

// Each date links to the capture, so that a reader can judge it too.
fn rejected(passed_over: [Rejection], is_open: Bool = false) -> Html {
  if passed_over.is_empty() { return "" }

  var items = List<Html>()
  for each in passed_over {
    items.push("<li>{dated_link(each.source, each.date)}: {each.reason.label}</li>")
  }

  count = passed_over.size.with_noun("capture", "captures")
  "<details open={is_open}><summary>{count} passed over</summary><ul>{items}</ul></details>"
}

fn refused_files(gap: GapRecord) -> List<Html> {
  var paragraphs = List<Html>()
  for file in gap.refused_files {
    sign = file.sign.map(shown => " {shown}") else ""
    paragraphs.push("""
      <p>The mirror has <a href="{file.source}">a file of the same name</a>, which couldn't be verified.
      It has {file.size.with_commas()} bytes, and its SHA-256 is <code>{file.sha256}</code>.{sign}</p>
      """)
  }

  paragraphs
}

pub fn gap_page(gap: GapRecord) -> Html {
  live: Html = if gap.reason != :broken_link and safe_href(gap.url, also: ["ftp:"]) is some(url) {
    "<p><a href=\"{url}\">Try the address on the live web</a>, where it may now be someone else's.</p>"
  } else {
    ""
  }

  """
    <!doctype html><meta charset="utf-8"><title>Gap: {gap.url}</title>{style}
    <h1>Gap in the rescued site</h1>
    <p><code>{gap.url}</code></p>
    <p><strong>{gap.reason.label}</strong></p>
    {rejected(gap.passed_over, is_open: true)}
    {refused_files(gap)}
    {live}
    <p><a href="../index.html" target="_top">All files and gaps</a></p>
    """
}

// An `<img>` can't show a page, so a missing picture gets a label that's a picture.
pub fn gap_picture(url: Str, reason: Gap) -> Html {
  name = url.cut_last('/').1 else url
  (height, why): (Int, Html) = if reason == :skipped {
    (64, "<text x='80' y='53' fill='#e4e4ea' font-size='9'>{reason.label}</text>")
  } else {
    (48, "")
  }

  """
    <svg xmlns="http://www.w3.org/2000/svg" width="160" height="{height}" viewBox="0 0 160 {height}" font-family="monospace" font-size="12" text-anchor="middle">
    <rect width="160" height="{height}" fill="#16161d" stroke="#ff9d8a" stroke-width="3" stroke-dasharray="6"/>
    <text x="80" y="20" fill="#ff9d8a">Gap: missing picture</text>
    <text x="80" y="37" fill="#e4e4ea">{name}</text>{why}
    </svg>
    """
}
