import ./samples { day }

fn on_day(offset: Int, status: Int = 200) -> Capture {
  Capture { url: "http://moth.example/", taken: day(offset), status }
}

test "the earlier capture wins a tie, in whatever order they're listed" {
  expect Choice([on_day(3), on_day(-3), on_day(-4)], day(0), Tenure {}).best() == 1
  expect Choice([on_day(-3), on_day(3)], day(0), Tenure {}).best() == 0
}

test "a target far in the future takes the last capture, and no captures give no choice" {
  expect Choice([on_day(9), on_day(-9)], day(2_000_000), Tenure {}).best() == 0
  expect Choice([], day(0), Tenure {}).best() is none
}

test "a rejected capture gives way to the next closest, and is remembered" {
  var choice = Choice([on_day(1), on_day(2, 404), on_day(-5), on_day(9, 500)], day(0), Tenure {})
  choice.reject(0, :parked)
  expect choice.best() == 2
  expect choice.passed_over().map(other => other.flaw) == [:parked, :error_status]
}

// There are few days, so that ties are common.
type Offset = Int where -4 <= it <= 4

test "matches a search outward from the target" (listed: List<(Offset, Bool)>, lost: Offset) {
  outward = [0, -1, 1, -2, 2, -3, 3, -4, 4]
  expected = outward.first_where(offset => {
    offset < lost and listed.any(((taken, is_good)) => is_good and taken == offset)
  })

  captures = listed.map(((taken, is_good)) => on_day(taken, if is_good { 200 } else { 404 }))
  best = Choice(captures, day(0), Tenure { lost: day(lost) }).best()
  expect best.map(at => Int(listed[at].0)) == expected
}
