// The table of materials, renaming them, and where the other views show them.
import ./any_plan { MixedPlan, Wood }
import ./helpers { birch, job_of, maple, part, part_in, sides_and_back, stock, stock_in }
import ./job { Stock }
import ./sample
import ./storage { Work }
import ./tester {
  Name, RoomyColumns, RoomyRows, Tester, clear, down, start, start_empty, to_spot, unplaced_list,
  up, words_of,
}

// The rows of the table of materials, with single spaces between their cells.
fn material_rows(screen: Str) -> List<Text> {
  lines = screen.cut_text("╰").0.lines().filter(line => line.starts_with("│"))
  lines[1..].map(line => words_of(line.trim_prefix("│").cut_text("│").0)).filter(row => row != "")
}

test "5 lists the materials, and what to buy follows the stock" {
  var tester = start_empty(size: each((80, 24), (120, 40)))
  _ = tester.press("2aPly\t96\t48\t\t\t{maple}\raPly\t96\t48\t\t\t{clear}{birch}\r{up}")
  _ = tester.press("1aSide\t34 1/2\t23 1/4\t10\t\t{down}\raBack\t34 1/2\t29 1/4\t3\t\t{down}\r")
  birch_row = "1/4 birch 3 1 1 0 1 sheet, 96 × 48"
  for (keys, maple_row) in [
    ("5", "3/4 maple 10 6 1 0 2 sheets, 96 × 48"),
    ("2e\t\t\t{clear}2\r5", "3/4 maple 10 2 2 0 1 sheet, 96 × 48"),
    ("2e\t\t\t{clear}3\r5", "3/4 maple 10 0 3 0"),
    ("u", "3/4 maple 10 2 2 0 1 sheet, 96 × 48"),
  ] {
    expect material_rows(tester.press(keys)) == [maple_row, birch_row]
  }
}

test "what to buy follows a move, a repack and going back to an attempt" {
  var tester = start(job_of([part(47, 48, 2)], [stock(96, 48)]))
  (short, enough) = ("(blank) 2 1 1 0 1 sheet, 96 × 48", "(blank) 2 0 1 0")
  for (keys, row) in [
    ("m{to_spot(10, 0)}\r5", short),
    ("1pp5", short),
    ("r", enough),
    ("3{up}\r5", short),
  ] {
    expect material_rows(tester.press(keys)) == [row]
  }
}

test "leftovers are counted apart from sheets, and the summary fits beside five tabs" {
  job = job_of([part(40, 40, 5)], [stock(96, 48, 2), stock(40, 40, 1, :leftover)])
  (columns, used) = each((80, "2+1 sheets"), (100, "2 sheets + 1 leftover"))
  var tester = start(job, (columns, 24))
  screen = tester.press("5")
  expect material_rows(screen) == ["(blank) 5 0 2 1"]
  expect words_of(screen.lines()[0]).ends_with("5 Materials {used}, 4 offcuts, 3% waste")
}

test "blank is renamed on every row, a misspelling is merged, and one undo brings it back" {
  var tester = start(sample.cabinets())
  expect material_rows(tester.press("p5")).size == 1
  before = copy tester.app.plan()
  _ = tester.press("e{maple}\r")
  expect tester.app.plan().job.materials() == [maple] and tester.app.plan().sheets == before.sheets

  screen = tester.press("1aCleat\t20\t3\t\t\t{clear}3/4 mapel\r")
  expect unplaced_list(screen) == "G Cleat ×1: no stock of 3/4 mapel"
  misspelled = tester.app.work()
  _ = tester.press("5{down}e{clear}3/4  MAPLE\r")
  expect tester.app.plan().job.materials() == [maple] and tester.app.plan().unplaced().is_empty()
  _ = tester.press("u")
  expect tester.app.work() == misspelled
}

test "a rename can change just a material's capitals" {
  var tester = start(sides_and_back())
  _ = tester.press("5e{clear}3/4 Maple\r")
  expect tester.app.plan().job.materials() == ["3/4 Maple", birch]
}

test "a rename or a merge changes only that material's name, and moves no placed panel or pin" (
  drawn: MixedPlan,
  row: u8,
  wood: Wood?,
) {
  set_time_limit(120s)
  before = drawn.plan()
  materials = before.job.materials()
  (was, name) = (materials[row % materials.size], wood?.material else "oak")
  var tester = Tester.new(Work { plan: before })
  _ = tester.press("5{down.repeat(row % materials.size)}e{clear}{name}\r")

  var expected = copy before.job
  for edit entered in expected.parts {
    if entered.material == was { entered.material = name }
  }

  for edit entered in expected.stock {
    if entered.material == was { entered.material = name }
  }

  after = tester.app.plan()
  expect after.job == expected and expected.materials()[tester.app.selected_material] == name
  for sheet in before.sheets {
    now = after.sheets.first_where(other => other.id == sheet.id) else panic("a sheet has gone")
    expect sheet.placements.all(placement => now.placements.has(placement))
  }
}

test "the selected part or row has its material on the screen, even with a message there" {
  var tester = start(sides_and_back())
  for (keys, material) in [
    ("p", maple),
    (down + "p", birch),
    ("2r", maple),
    (down, birch),
    (down, maple),
  ] {
    expect tester.press(keys).contains("│Material: {material} ")
  }
}

test "a carried panel reaches only its own material, whose sheets are drawn together" {
  var tester = start(sides_and_back(), (80, 40))
  titles = tester.press("m]")
    .lines()
    .filter_map(line => line.cut_text(" Ply ").1)
    .map(title => title.cut_text("▁").0)
  expect titles[..3] == ["#1, 96 × 48, {maple}", "#2, 96 × 48, {maple}", "#1, 96 × 48, {birch}"]
  _ = tester.press("]\r")
  expect not tester.app.has_unsaved_changes()
}

test "whatever things are called, even a narrow sheet's title has its number and its material" (
  name: Name,
  is_material_long: Bool,
  size: (RoomyColumns, RoomyRows),
) {
  set_time_limit(120s)
  start_of_it = "3/4 prefinished pine"  // With an ellipsis, this fills the title.
  material = start_of_it + if is_material_long { name.text() } else { "" }
  strip = Stock { ..stock_in(material, 9, 90), name: name.text() }
  var tester = start(job_of([part_in(material, 8, 80, 2)], [strip]), size)
  for keys in ["", "z", "2", "3", "4", "1m"] {
    expect tester.press(keys)
      .lines()
      .any(line => line.contains(" #1, ") and line.contains(", {start_of_it}"))
  }
}
