import ./tester { start, three_doors }

test "? lists the keys" {
  var tester = start(three_doors())
  expect tester.press("?").contains("undo and redo")
    and not tester.press("?").contains("undo and redo")
}
