import ./fill
import ./helpers { AnyPart, AnyStock, any_job, job_of, part, stock }

test "used sheets go, and an offcut comes in with its grain" {
  plan = fill.complete(
    job_of([part(75, 48), part(30, 30)], [stock(96, 48, 3), stock(30, 30, 1, :leftover)]),
    [],
  )
  expect stock_left(plan)
    == [stock(96, 48, 2), Stock { ..stock(20, 48, 1, :leftover), name: "Ply offcut" }]
}

test "an offcut of an offcut keeps its name" {
  plan = fill.complete(job_of([part(10, 48)], [Stock { ..stock(96, 48), name: "Oak offcut" }]), [])
  expect stock_left(plan).map(left => left.name) == ["Oak offcut"]
}

fn total_area(rows: [Stock]) -> i128 { rows.sum(row => row.rect().area() * i128(row.count)) }

test "no wood appears from nowhere, and no untouched sheet is lost" (
  parts: List<AnyPart>,
  on_hand: List<AnyStock>,
) {
  job = any_job(parts, on_hand)
  plan = fill.complete(job, [])
  left = stock_left(plan)
  in_panels = plan.sheets.sum(sheet => sheet.rects(job).sum(rect => rect.area()))
  expect total_area(left) + in_panels <= total_area(job.stock)
  expect left.filter(row => row.name == "Ply").sum(row => row.count) + plan.sheets.size
    == job.stock.sum(row => row.count)
  expect left.count(row => row.name == "Ply offcut") == plan.all_offcuts().size
}
