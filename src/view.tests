// These tests type into the view with no terminal, and read its screen.
import ./fill
import ./helpers { job_of, part, stock }
import ./sample

const down = "\x1b[B"
const right = "\x1b[C"
const left = "\x1b[D"

type Tester { app: App, session: ui.Session }

fn start(job: Job, size: (Int, Int) = (80, 24)) -> Tester {
  Tester { app: App.new(fill.complete(job, []), 20_000), session: ui.Session.new(size) }
}

// Returns the screen after these keys.
fn Tester.press(edit self, keys: Str) -> Text {
  @session.send_keys(keys, uses_alt: false)
  @session.render((edit provider) => with ui.View = edit provider { show(edit @app) }).text()
}

test "the parts are listed beside the sheets" {
  var tester = start(sample.cabinets())
  screen = tester.press("")
  expect screen.contains("34 1/2 × 23 1/4 ↔") and screen.contains("[A1]")
}

test "the arrows choose a part and one of its panels" {
  var tester = start(sample.cabinets())
  expect tester.press(down + right).contains("B2 Door: ")
  expect tester.press(left + left).contains("A4 Side: ")
}

test "a pinned panel stays through a repack, and undo goes back a step at a time" {
  var tester = start(sample.cabinets())
  first = copy tester.app.plan()
  expect tester.press(right + "p").contains("[◆A2]")
  pinned = copy tester.app.plan()
  _ = tester.press("r")
  expect tester.app.plan() != pinned and tester.app.plan().pinned_sheets() == pinned.pinned_sheets()
  _ = tester.press("uu")
  expect tester.app.plan() == first and tester.press("u").contains("nothing to undo")
  _ = tester.press("U")
  expect tester.app.plan() == pinned
}

test "a part that isn't placed stays in view with its reason" {
  var tester = start(job_of([part(30, 20), part(99, 20, 2)], [stock(96, 48)]))
  screen = tester.press("r")
  expect screen.contains("Not placed: 2 panels")
    and screen.contains("B Part ×2: larger than any stock")
  expect screen.contains("0/2")
}
