import ./any_plan { AnyPlan }
import ./helpers { AnyPart, AnyStock, any_job, job_of, part, placed, sheet_of, stock }
import ./job { Grain, Job, Part, Settings, Stock }
import ./layout { placed_panels }
import ./length { max_length }
import ./sample

test "the sample's two cabinets come out of two sheets" {
  plan = repack(Plan.empty(sample.cabinets()), 0, 500_000)
  expect plan.whole_sheet_count() == 2 and plan.unplaced().is_empty()
}

test "a pin keeps its sheet even when the sheets before it are no longer needed" {
  pin = placed(0, 2, 50, 10, is_pinned: true)
  before = Plan.of(job_of([part(30, 20, 2)], [stock(96, 48, 3)]), [
    sheet_of([placed(0, 1, 0, 0)]),
    sheet_of([pin], 3),
  ])
  [only] = repack(before, 0, 5000).sheets else panic("both fit on one sheet")
  expect only.id.number == 3 and only.placements.has(pin)
}

test "a job with no parts or no stock can be repacked" {
  job = each(job_of([], [stock(96, 48)]), job_of([part(9, 9)], []))
  expect repack(Plan.empty(job), 0, 1000).sheets.is_empty()
}

test "whatever is pinned stays, and no panel goes missing" (
  parts: List<AnyPart>,
  on_hand: List<AnyStock>,
  pin_bits: u32,
) {
  job = any_job(parts, on_hand)
  var sheets = fill.complete(job, []).sheets, bits = pin_bits
  for edit sheet in sheets {
    for edit placement in sheet.placements {
      placement.is_pinned = bits % 2 == 1
      bits /= 2
    }
  }

  before = Plan.of(job, sheets)
  after = repack(before, 0, 2000)
  expect after.pinned_sheets() == before.pinned_sheets()
  expect placed_panels(after.sheets).size + after.unplaced().size
    == job.parts.sum(row => row.quantity)
}

// `repack` panics if a search proposes a layout that can't be sawn, so these look for one.
test "any plan can be repacked, with its pins as they were" (drawn: AnyPlan, seed: u8) {
  before = drawn.plan()
  after = repack(before, seed, 3000)
  expect after.pinned_sheets() == before.pinned_sheets()
  expect placed_panels(after.sheets).size + after.unplaced().size
    == before.job.parts.sum(row => row.quantity)
}

table Extreme | length: Int {
  least       | 1
  tiny        | 2
  half        | max_length / 2
  nearly_most | max_length - 1
  most        | max_length
}

data ExtremeRow { length: Extreme, width: Extreme, grain: Grain, is_pair: Bool }

test "a job with the smallest and largest lengths there are can be repacked around pins" (
  parts: [ExtremeRow; 3],
  on_hand: [ExtremeRow; 2],
  blade: Extreme?,
  offcut: Extreme,
) {
  job = Job {
    settings: Settings {
      unit: :millimeters,
      kerf: blade?.length else 0,
      offcut_length: offcut.length,
      offcut_width: 1,
    },
    parts: parts.map(row => Part {
      ..part(1, 1, if row.is_pair { 2 } else { 1 }, row.grain),
      length: row.length.length,
      width: row.width.length,
    }),
    stock: on_hand.map(row => Stock {
      ..stock(1, 1, if row.is_pair { 2 } else { 1 }),
      length: row.length.length,
      width: row.width.length,
    }),
  }

  var sheets = fill.complete(job, []).sheets
  for edit sheet in sheets { sheet.placements[sheet.placements.size - 1].is_pinned = true }
  before = Plan.of(job, sheets)
  after = repack(before, 0, 2000)
  expect after.pinned_sheets() == before.pinned_sheets()
}
