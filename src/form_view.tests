import ./helpers { birch, job_of, maple, sides_and_back }
import ./tester { clear, down, escape, right, start, start_empty, three_doors, to_material, up }

test "a job is typed in from nothing" {
  var tester = start(job_of([], []))
  expect tester.press("aDoor\t30 1/2\t15\t2\t" + right + "\r")
    .contains("A Door ×2: there's no stock yet")
  expect tester.app.plan().job.parts[0].grain == :widthwise
  screen = tester.press("2aOak\t96\t48\t3\r")
  expect tester.app.plan().unplaced().is_empty() and screen.contains("96 × 48           3    2")
  expect screen.contains("Oak offcut") and screen.contains("+1")
}

test "a bad answer keeps the form open at that field" {
  var tester = start(three_doors())
  expect tester.press("aShelf\tlong\t10\r").contains("Length: write a length like")
  expect tester.press(clear + "20\r").contains("B Shelf") and tester.app.mode is :browsing
}

test "an edit that would move a pin is refused" {
  var tester = start(three_doors())
  expect tester.press("pe\t" + clear + "99\r").contains("Pinned A1 couldn't stay")
  expect tester.press(escape + "2d").contains("Pinned A1 couldn't stay")
  expect tester.app.plan().job == three_doors()
}

test "the options change the unit" {
  var tester = start(three_doors())
  expect tester.press("o" + right + "\r").contains("762 × 508")
}

test "materials are typed in, and the job's own spelling wins" {
  var tester = start_empty()
  _ = tester.press("2aPly\t96\t48\t2\t\t{maple}\raPly\t96\t48\t2\t\t{clear}{birch}\r")
  _ = tester.press("1aSide\t30\t20\t2\t\t{maple}\raBack\t30\t20\t\t\t{clear} 1/4  Birch\r")
  expect tester.app.plan().job == sides_and_back()
  for keys in ["", "r"] {
    _ = tester.press(keys)
    expect tester.app.plan().sheets.map(sheet => (sheet.id.stock, sheet.placements.size))
      == [(0, 2), (1, 1)]
  }
}

test "a new row starts with the material of the selected part, row of stock or offcut" {
  var tester = start(sides_and_back())
  (keys, material) = each(
    ("", maple),
    (down, birch),
    ("2", maple),
    ("2{down}", birch),
    ("2{down}{down}", maple),
    ("2{down.repeat(9)}", birch),
  )
  _ = tester.press("{keys}aNew\t9\t9\r")
  job = tester.app.plan().job
  expect (job.parts.get(2)?.material else job.stock[2].material) == material
}

test "the arrows go round the job's materials, but only in that field" {
  var tester = start(sides_and_back())
  (keys, material) = each(
    (down.repeat(5), maple),
    (to_material + down, birch),
    (to_material + down + down, maple),
    (to_material + up, birch),
    (to_material + "x" + down, maple),
    (to_material + "x" + up, birch),
  )
  _ = tester.press("e{keys}\r")
  expect tester.app.mode is :browsing and tester.app.plan().job.parts[0].material == material
}

test "changing a material is refused by a pin, and is otherwise one step to undo" {
  var tester = start(sides_and_back())
  first = copy tester.app.plan()
  to_birch = "e{to_material}{clear}{birch}\r"
  for keys in ["p", "2"] {
    expect tester.press(keys + to_birch)
      .contains("Pinned A1 couldn't stay where it is. Unpin it first.")
    _ = tester.press(escape)
  }

  _ = tester.press("1p" + to_birch)
  [only] = copy tester.app.plan().sheets else panic("one sheet holds all three")
  expect only.id == first.sheets[1].id and only.placements[2] == first.sheets[1].placements[0]
  _ = tester.press("u")
  expect tester.app.plan() == first
}
