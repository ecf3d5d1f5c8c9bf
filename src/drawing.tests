import ./helpers { job_of, part, placed, sheet_of, stock }
import ./length { inch }

fn door_and_rail() -> Picture {
  job = job_of([part(47, 30), part(47, 3)], [stock(96, 48)])
  plan = Plan.of(job, [sheet_of([placed(0, 1, 0, 0, is_pinned: true), placed(1, 1, 0, 31)])])
  planned_sheet(plan, 0, placement => if placement.is_pinned { :plain } else { :selected })
}

test "a sheet is drawn to scale, with its panels, pins and offcuts" {
  expect door_and_rail().draw(3 * inch, 0).text().lines() == [
    " Ply #1, 96 × 48▁▁▁▁▁▁▁▁▁▁▁▁▁▁▁▁▁",
    "▕               ▕···············▕",
    "▕   ◆A1 Part    ▕···············▕",
    "▕    47 × 30    ▕···············▕",
    "▕               ▕····offcut·····▕",
    "▕▁▁▁▁▁▁▁▁▁▁▁▁▁▁▁▕····48 × 48····▕",
    "▕▁▁▁[B1] Part▁▁▁▕···············▕",
    "▕····offcut·····▕···············▕",
    "▕▁▁▁▁▁▁▁▁▁▁▁▁▁▁▁▕▁▁▁▁▁▁▁▁▁▁▁▁▁▁▁▕",
  ]
}

test "a cut is drawn right across the piece in hand" {
  var picture = door_and_rail()
  picture.blade = Cut { board: Rect.at(0, 0, 47 * inch, 48 * inch), axis: :y, at: 30 * inch }
  expect picture.draw(3 * inch, 0).text().lines()[5].starts_with("▕{"━".repeat(16)}·")
}

type Inches = Int where 1 <= it <= 200

test "it can be drawn at any scale" (inches: Inches) {
  expect door_and_rail().draw(inches * inch, 0).rows >= 2
}

test "a narrow strip's label reads downward" {
  plan = Plan.of(job_of([part(5, 48)], [stock(96, 48)]), [sheet_of([placed(0, 1, 0, 0)])])
  lines = planned_sheet(plan, 0, _ => :plain).draw(3 * inch, 0).text().lines().map(line => "{line}")
  expect lines[4].starts_with("▕A▕") and lines[5].starts_with("▕1▕")
}

test "a title gives up its name's end, its size and then its material's end, but not its number" {
  title = Title { name: "Cabinet plywood", number: 12, size: "96 × 48", material: "3/4 maple" }
  expect [39, 35, 30, 22, 14].map(columns => title.fit(columns)) == [
    "Cabinet plywood #12, 96 × 48, 3/4 maple",
    "Cabinet pl… #12, 96 × 48, 3/4 maple",
    "Cabinet plywood #12, 3/4 maple",
    "Cabinet p… #12, 3/4 m…",
    "Cabinet p… #12",
  ]
}
