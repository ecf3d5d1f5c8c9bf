import ./sample
import ./tester { down, left, right, start, three_doors }

test "the parts are listed beside the sheets" {
  var tester = start(sample.cabinets())
  screen = tester.press("")
  expect screen.contains("34 1/2 × 23 1/4 ↔") and screen.contains("[A1]")
}

test "the arrows choose a part and one of its panels" {
  var tester = start(sample.cabinets())
  expect tester.press(down + right).contains("B2 Door: ")
  expect tester.press(left + left).contains("A4 Side: ")
}

test "a pinned panel stays through a repack, and undo goes back a step at a time" {
  var tester = start(sample.cabinets())
  first = copy tester.app.plan()
  expect tester.press(right + "p").contains("[◆A2]")
  pinned = copy tester.app.plan()
  _ = tester.press("r")
  expect tester.app.plan() != pinned and tester.app.plan().pinned_sheets() == pinned.pinned_sheets()
  _ = tester.press("uu")
  expect tester.app.plan() == first and tester.press("u").contains("nothing to undo")
  _ = tester.press("U")
  expect tester.app.plan() == pinned
}

test "a deleted part comes back with undo" {
  var tester = start(three_doors())
  expect tester.press("d").contains("Press a to add a part")
  expect tester.press("u").contains("[A1]")
}
