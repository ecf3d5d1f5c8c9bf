import ./sample
import ./tester { down, left, right, start, start_with_sheets, three_doors }

test "the parts are listed beside the sheets" {
  var tester = start(sample.cabinets())
  screen = tester.press("")
  expect screen.contains("34 1/2 × 23 1/4 ↔") and screen.contains("[A1]")
}

test "the arrows choose a part and one of its panels" {
  var tester = start(sample.cabinets())
  expect tester.press(down + right).contains("B2 Door: ")
  expect tester.press(left + left).contains("A4 Side: ")
}

test "the brackets go round the sheets, and z shows just the selected panel's" {
  var tester = start_with_sheets(3)
  _ = tester.press("aTop\t90\t40\t3\r")
  for (key, label) in [("]", "A2"), ("]", "A3"), ("]", "A1"), ("[", "A3")] {
    expect tester.press(key).contains("{label} Top: ")
  }

  expect tester.press("z").contains("sheet 3 of 3, z for all")
}

test "a pinned panel stays through a repack, and undo goes back a step at a time" {
  var tester = start(sample.cabinets())
  first = copy tester.app.plan()
  expect tester.press(right + "p").contains("[◆A2]")
  pinned = copy tester.app.plan()
  _ = tester.press("r")
  expect tester.app.plan() != pinned and tester.app.plan().pinned_sheets() == pinned.pinned_sheets()
  _ = tester.press("uu")
  expect tester.app.plan() == first and tester.press("u").contains("nothing to undo")
  _ = tester.press("U")
  expect tester.app.plan() == pinned
}

test "a deleted part comes back with undo" {
  var tester = start(three_doors())
  expect tester.press("d").contains("Press a to add a part")
  expect tester.press("u").contains("[A1]")
}

test "a panel that no stock would hold can't be pinned, moved or turned, and nothing is bought" {
  var tester = start_with_sheets(1)
  expect tester.press("aTop\t99\t20\rp").contains("Only a panel that's on a sheet can be pinned.")
  for key in ["m", "t"] { expect tester.press(key).contains("No stock would hold A1.") }
  expect tester.press("5").contains("(blank): no sheet to suggest.")
}
