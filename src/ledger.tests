import ./samples { at, day }

fn link_to(path: Str) -> Link { Link { target: :address(at(path)), url: path } }

fn entry_at(path: Str, links: [Str] = []) -> Entry {
  Entry {
    target: :address(at(path)),
    url: path,
    outcome: :gap(:never_captured),
    links: links.map(link_to),
  }
}

test "links are handed out until each has an entry or a redirect" {
  var ledger = Ledger()
  _ = ledger.add(entry_at("/", ["/", "/a", "/old"]))
  expect ledger.unsettled_links() == [link_to("/a"), link_to("/old")]

  to = ledger.add(entry_at("/a", ["/", "/b"]))
  moved = Capture { url: "/old", taken: day(0), status: 301 }
  ledger.add_redirect(Redirect { from: at("/old"), capture: moved, to, passed_over: [] })
  expect ledger.unsettled_links() == [link_to("/b")]

  _ = ledger.add(entry_at("/b"))
  expect ledger.unsettled_links().is_empty()
  expect ledger.positions.get(:address(at("/old"))) == to
}
