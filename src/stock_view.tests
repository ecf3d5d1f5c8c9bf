import ./tester { down, start_with_sheets }

test "the stock's rows say what the job uses, and an offcut can't be edited or deleted" {
  var tester = start_with_sheets(2)
  expect tester.press("aDoor\t60\t48\r2").contains("Ply (sheet): this job uses 1 of 2.")
  expect tester.press(down)
    .contains("An offcut from Ply #1. Saving adds it to the stock that's left.")
  for key in ["e", "d"] {
    expect tester.press(key)
      .contains("That offcut comes from this layout. Press o to set the smallest one to keep.")
  }

  expect tester.press("5").contains("(blank): nothing to buy.")
}
