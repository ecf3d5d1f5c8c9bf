import ./any_plan { AnyJob }
import ./helpers { job_of, part, placed, sheet_of, stock }
import ./job { Stock }
import ./length { inch }
import ./plan { Plan }

fn packed(job: Job, pinned: [Sheet] = []) -> Plan {
  Plan.of(job, pack(job, "", pinned, 1, 300_000))
}

test "it finds a layout with no waste at all" {
  parts: List<Part> = [part(60, 30), part(35, 30), part(20, 17), part(75, 8, 2)]
  plan = packed(job_of(parts, [stock(96, 48, 3)]))
  expect plan.sheets.size == 1 and plan.unplaced().is_empty()
}

test "the spare wood is left in one piece" {
  plan = packed(job_of([part(20, 23, 4), part(10, 48)], [stock(96, 48)]))
  expect plan.offcuts(0).map(offcut => (offcut.length(), offcut.width()))
    == [(43 * inch, 48 * inch)]
}

test "leftovers are used if that saves a sheet, and otherwise kept" {
  on_hand: List<Stock> = [stock(96, 48, 2), stock(30, 30, 2, :leftover)]
  expect packed(job_of([part(28, 28, 2)], on_hand)).stock_used().sheets == 0
  expect packed(job_of([part(28, 28, 3)], on_hand)).sheets.size == 1
}

test "it packs all around a pin in the middle of a sheet" {
  job = job_of([part(31, 15, 9)], [stock(95, 47, 2)])
  plan = packed(job, [sheet_of([placed(0, 1, 32, 16, is_pinned: true)], 2)])
  expect plan.sheets.map(sheet => (sheet.id.number, sheet.placements.size)) == [(2, 9)]
}

test "it packs right up to the trim, with or without a pin" {
  job = job_of([part(31, 15, 9)], [stock(99, 51, 2)], trim: 2 * inch)
  pinned = if each(true, false) {
    [sheet_of([placed(0, 1, 34, 18, is_pinned: true)])][..]
  } else {
    []
  }

  expect packed(job, pinned).sheets.map(sheet => sheet.placements.size) == [9]
}

test "every layout that it proposes can be sawn" (drawn: AnyJob, seed: u8) {
  job = drawn.job()
  _ = Plan.of(job, pack(job, "", [], seed, 5000))
}
