import ./cut_list
import ./helpers { job_of, part, placed, stock }
import ./job { Stock }
import ./tester {
  Name, RoomyColumns, RoomyRows, down, escape, left, right, start, start_empty, start_with_sheets,
  three_doors, words_of,
}

const shift_down = "\x1b[1;2B"

type NameLength = Int where 1 <= it <= 100

test "a panel is moved, put down and pinned, and that's one step to undo" {
  var tester = start(three_doors())
  first = copy tester.app.plan()
  expect tester.press("m" + right + right).contains("Moving A1: Ply #1, 2 from the left")
  expect tester.app.plan() == first
  _ = tester.press("LLLLLJJJJJp")
  expect tester.selected_placement() == placed(0, 1, 66, 28, is_pinned: true)
  _ = tester.press("u")
  expect tester.app.plan() == first
}

test "an arrow's step goes from 1/16 in to 6 in, and Shift slides the panel to the edge" {
  var tester = start_with_sheets(1)
  _ = tester.press("aSide\t30\t20\r\r")
  for (keys, place) in [
    (right, "1 from the left, 0"),
    ("+" + right, "6 from the left, 0"),
    ("=" + right, "12 from the left, 0"),
    ("-----" + right, "12 1/16 from the left, 0"),
    ("=" + right, "12 1/4 from the left, 0"),
    (shift_down, "12 1/4 from the left, 28"),
  ] {
    expect tester.press(keys).contains("Moving A1: Ply #1, {place} from the top")
  }

  expect tester.press("m").contains("A1 Side: Ply #1, 12 1/4 from the left, 28 from the top")
}

test "in a metric job, an arrow's step goes from 1 mm to 150 mm" {
  var tester = start_empty(:millimeters)
  _ = tester.press("2aPly\t2440\t1220\r1aSide\t600\t400\rm")
  for (keys, x) in [(right, 25), ("+" + right, 150), ("--" + right, 155), ("-" + right, 156)] {
    expect tester.press(keys).contains("Moving A1: Ply #1, {x} from the left")
  }

  expect tester.press("").contains("←↓↑→ 1mm ")
}

test "a pin that's turned or moved by hand stays pinned, until p releases it where it lies" {
  var tester = start(job_of([part(30, 20, 1, :either)], [stock(96, 48)]))
  _ = tester.press("p")
  was_turned = tester.selected_placement().is_turned
  _ = tester.press("tm" + right + "\r")
  moved = layout.Placement { ..placed(0, 1, 1, 0), is_turned: not was_turned }
  expect tester.selected_placement() == layout.Placement { ..moved, is_pinned: true }
  expect tester.press("p").contains("A1 is unpinned") and tester.selected_placement() == moved
}

test "Esc puts a carried panel back" {
  var tester = start(three_doors())
  first = copy tester.app.plan()
  expect tester.press("m]").contains("Ply #2")
  expect not tester.press(escape).contains("Ply #2") and tester.app.plan() == first
}

test "a loose panel makes way, and a pinned one is named and doesn't" {
  var tester = start(three_doors())
  expect tester.press("m" + down).contains("A2 would make way")
  expect tester.press("p").contains("A2 made way")
  before = copy tester.app.plan()
  screen = tester.press(right + "mHHHHKKKK\r")
  expect screen.contains("Pinned A1 would be in the way") and tester.app.plan() == before
}

test "t turns a panel where there's room, and picks it up where there isn't" {
  var tester = start(three_doors())
  expect tester.press("t").contains("Moving A1")
  _ = tester.press(escape)
  expect not tester.press(left + "t").contains("Moving") and tester.selected_placement().is_turned
}

test "a door can't be turned against its grain" {
  var tester = start(job_of([part(30, 20)], [stock(96, 48)]))
  expect tester.press("t").contains("against its grain")
    and not tester.selected_placement().is_turned
}

test "whatever the stock is called, I can tell the sheets apart, and see where I'm moving a panel" (
  name: Name,
  name_length: NameLength,
  size: (RoomyColumns, RoomyRows),
) {
  set_time_limit(120s)
  stock_name = name.piece.repeat(name_length)
  job = job_of([part(60, 40, 2), part(99, 9)], [Stock { ..stock(96, 48, 2), name: stock_name }])
  var tester = start(job, size)
  for number in 1..=2 {
    title = " #{number}, 96 × 48"
    expect cut_list.write(tester.app.plan()).contains(replace_control_chars(stock_name) + title)
    expect tester.press("z").contains(title)
    expect words_of(tester.press("z")).contains(" #{number}, 0 from the left, 0 from the top")
    expect tester.press("m" + right + down).contains(" #{number}, 1 from the left, 1 from the top")
    _ = tester.press(escape)
    _ = tester.press(right)
  }
}
