import ./helpers { job_of, part, stock }
import ./tester { right, start }

test "the cuts are stepped through in order, sheet by sheet" {
  var tester = start(job_of([part(96, 20, 3)], [stock(96, 48, 2)]))
  first = tester.press("4")
  expect first.contains("Step 1 of 3") and first.contains("━━━") and not first.contains("✓")
  expect first.contains("Rip the 96 × 48 piece (whole sheet) at 20 from the top. Frees A1.")
  expect tester.press(" ").contains("✓A1")
  expect tester.press("]").contains("Ply #2") and tester.press(right).contains("Step 3 of 3")
  expect tester.press("[").contains("Step 1 of 3")
}
