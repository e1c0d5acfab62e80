// Calls the archive or the mirror: slowly, patiently, and keeping what came of a broken transfer.
import rate_limit
import system
import web
import ./digests { Algorithm }

// A server couldn't be asked, which says nothing about whether it has the file.
pub data Outage { message: Text }

pub type Pause = Duration where 0s <= it <= 1h, "must be from 0s to 1h"

pub fn client(url: Url, pause: Pause) -> web.Client {
  web.Client {
    site: web.site(url),
    headers: [("user-agent", "site-rescue")],
    timeout: 2m,
    retry: web.Retry {
      max_attempts: 6,
      statuses: [429, 500, 502, 503, 504],
      first_delay: 2s,
      max_delay: 1m,
      budget: false,
    },
    max_rate: if pause > 0s { rate_limit.WindowLimit { n: 1, per: pause } } else { none },
  }
}

// The server's own address, ending in a slash.
pub fn top(server: web.Client) -> Text {
  server.site.address_of("/.") else panic("a site's own path is valid")
}

const max_transfers = 3

// Returns the response, whatever its status. A body that breaks off is an outage, unless what came
// has the `sha1` that the server listed. Then it's all that there is, and is marked `truncated`.
pub fn get(
  server: web.Client,
  path: Url,
  sha1: List<u8>? = none,
  max_redirects: Int = 0,
  decompress: Bool = false,
) -> web.Response {
  request = web.Request {
    max_body: system.no_limit,
    allow_close_delimited: true,
    max_redirects,
    decompress,
  }

  for _ in 0..max_transfers {
    response = transfer(server, path, request) catch result {
      // The client won't send some paths, such as one with %00, and no later try would help.
      if result is :invalid(_) { return web.Response { status: 400 } }
      fail outage(server, path, result.describe())
    }

    is_in_doubt = response.truncated or (response.maybe_truncated and sha1 is not none)
    if not response.ok() or not is_in_doubt { return response }
    if sha1 == Algorithm.sha1.digest(response.body) { return response }
  }

  fail outage(server, path, "the transfer keeps breaking off")
}

fn transfer(server: web.Client, path: Url, request: web.Request) -> web.Response {
  var call = server.open(path, request) catch :response(other) { return other }
  var response = web.Response { ..call.response, body: [], truncated: false }, piece = List<u8>()
  {
    while call.next(edit piece) { response.body.extend(piece) }
  } catch :truncated(_, :ended_early) {
    response.truncated = true
  }

  response
}

pub fn outage(server: web.Client, path: Url, reason: Str) -> Outage {
  Outage { message: "{server.site.address_of(path) else top(server)}: {reason}" }
}

// Whether a status is the server's lasting answer that it won't give out a file.
pub fn is_refusal(status: u16) -> Bool { status is 300..=400 | 403 | 404 | 410 | 414 | 451 }
