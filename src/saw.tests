const sheet = Rect.at(0, 0, 100, 50)
const strip = Rect.at(0, 0, 100, 20)
const rip = Cut { board: sheet, axis: :y, at: 20 }
const crosscut = Cut { board: strip, axis: :x, at: 40 }
const panels: List<Rect> = [Rect.at(0, 0, 40, 20), Rect.at(42, 0, 58, 20)]

test "a rip and a crosscut give two panels" {
  expect Sawing.check(sheet, 2, panels, [rip, crosscut]) is not none
}

test "a panel as large as the sheet needs no cut" {
  expect Sawing.check(sheet, 2, [sheet], []) is not none
}

test "the blade can shave off less than its width, at either edge" {
  expect Sawing.check(sheet, 2, [Rect.at(0, 0, 99, 50)], [Cut { board: sheet, axis: :x, at: 99 }])
    is not none
  expect Sawing.check(sheet, 2, [Rect.at(1, 0, 99, 50)], [Cut { board: sheet, axis: :x, at: -1 }])
    is not none
}

test "cuts that are missing, out of order or too wide are refused" {
  expect Sawing.check(sheet, 2, panels, [rip]) is none
  expect Sawing.check(sheet, 2, panels, [crosscut, rip]) is none
  expect Sawing.check(sheet, 3, panels, [rip, crosscut]) is none
}

test "the same wood can't be cut or used twice" {
  expect Sawing.check(sheet, 2, [strip], [rip, rip]) is none
  expect Sawing.check(sheet, 2, [strip, strip], [rip]) is none
}
