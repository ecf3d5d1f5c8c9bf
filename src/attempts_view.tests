import ./helpers { birch, maple, sample_twice }
import ./sample
import ./tester { Tester, down, start, start_with_sheets, up, words_of }

test "attempts are compared, and an earlier one is taken up again" {
  var tester = start(sample.cabinets())
  first = copy tester.app.plan()
  expect tester.press("r").contains("Attempt 2 is better")
  second = copy tester.app.plan()
  expect tester.press("3").contains("▶★2")
  expect tester.press(up).contains("Attempt 1: ") and tester.app.plan() == second
  expect tester.press("\r").contains("▶ 1") and tester.app.plan() == first
  expect tester.press("d").contains("in use") and tester.app.attempts().size == 2
  _ = tester.press(down + "d")
  expect tester.app.attempts().size == 1
}

test "an attempt has its figures, and is drawn from its first sheet whichever panel is selected" {
  var tester = start_with_sheets(3)
  screen = tester.press("aTop\t90\t40\t3\r[z3")
  expect screen.contains("sheet 1 of 3")
  expect words_of(screen).contains("▶★1 3 0 0% 96 × 7 7/8")
  expect screen.contains("Attempt 1: 3 sheets, 6 offcuts, 0% waste, 6 cuts, 0 pins")
  expect tester.press("]").contains("sheet 2 of 3")
}

test "a job that's opened again gets new attempts, and not the ones that it already has" {
  var tester = start(sample.cabinets())
  _ = tester.press("rrr")
  var reopened = Tester.new(tester.app.work())
  _ = reopened.press("rrr")
  expect reopened.app.attempts().size > tester.app.attempts().size
}

test "repacking never makes the layout worse" {
  var tester = start(sample.cabinets())
  for _ in 0..6 {
    before = tester.app.plan().score()
    _ = tester.press("r")
    expect tester.app.plan().score() <= before
  }
}

test "repacking never makes one material worse for the sake of another" {
  var tester = start(sample_twice())
  for _ in 0..10 {
    before = copy tester.app.plan()
    _ = tester.press("r")
    expect [maple, birch].all(
      material => tester.app.plan().score_of(material) <= before.score_of(material)
    )
  }
}

test "editing the job drops the attempts, and undo brings them back" {
  var tester = start(sample.cabinets())
  _ = tester.press("rd")
  expect tester.app.attempts().size == 1
  _ = tester.press("u")
  expect tester.app.attempts().size == 2
}
