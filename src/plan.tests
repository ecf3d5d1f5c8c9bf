import ./helpers { job_of, part, placed, sheet_of, sides_and_back, stock, trimmed }
import ./length { inch }

fn two_doors() -> Job { job_of([part(40, 20, 2)], [stock(96, 48, 2)]) }

test "a plan knows its offcuts, and what isn't placed" {
  plan = Plan.of(two_doors(), [sheet_of([placed(0, 2, 0, 0)]), sheet_of([], 2)])
  expect plan.sheets.size == 1
  expect plan.unplaced() == [Panel { part: 0, number: 1 }]
  expect plan.offcuts(0)
    == [Rect.at(41 * inch, 0, 55 * inch, 48 * inch), Rect.at(0, 21 * inch, 40 * inch, 27 * inch)]
}

test "a sliver isn't an offcut" {
  expect Plan.of(job_of([part(96, 44)], [stock(96, 48)]), [sheet_of([placed(0, 1, 0, 0)])])
    .all_offcuts()
    .is_empty()
  expect Plan.of(job_of([part(96, 43)], [stock(96, 48)]), [sheet_of([placed(0, 1, 0, 0)])])
      .all_offcuts().size
    == 1
}

test "each kind of bad layout is refused" {
  job = two_doors()
  first = placed(0, 1, 0, 0)
  expect Plan.of(job, [sheet_of([first], 3)]) fails :unknown_sheet
  expect Plan.of(job, [sheet_of([placed(0, 3, 0, 0)])]) fails :unknown_panel
  expect Plan.of(job, [sheet_of([placed(1, 1, 0, 0)])]) fails :unknown_panel
  expect Plan.of(job, [sheet_of([first]), sheet_of([first], 2)]) fails :repeated
  expect Plan.of(job, [sheet_of([first]), sheet_of([placed(0, 2, 0, 0)])]) fails :repeated
  expect Plan.of(job, [sheet_of([Placement { ..first, is_turned: true }])]) fails :against_grain
  expect Plan.of(job, [sheet_of([first, placed(0, 2, 40, 0)])]) fails :cannot_be_sawn
  expect Plan.of(job, [sheet_of([placed(0, 1, 57, 0)])]) fails :cannot_be_sawn
}

test "a panel on another material is refused, and blank matches only blank" {
  var job = sides_and_back()
  (job.parts[0].material, job.stock[0].material) = each(("oak", "ash"), ("", "ash"), ("oak", ""))
  expect Plan.of(job, [sheet_of([placed(0, 1, 0, 0)])]) fails :wrong_material
}

test "a panel may lie right against the trim, but not in it, and a leftover has none" {
  (x, y) = (each(1, 2, 54, 55), each(1, 2, 26, 27))
  var job = trimmed(two_doors(), 2 * inch)
  sheets = [sheet_of([placed(0, 1, x, y)])]
  if x is 2 | 54 and y is 2 | 26 {
    expect Plan.of(job, sheets) succeeds
  } else {
    expect Plan.of(job, sheets) fails :in_the_trim
  }

  job.stock[0].kind = :leftover
  expect Plan.of(job, sheets).sawings == Plan.of(trimmed(job, 0), sheets).sawings
}

test "the cuts start from the whole sheet, and the offcuts stop at the trim, however wide it is" {
  plan = Plan.of(trimmed(two_doors(), 6 * inch), [sheet_of([placed(0, 1, 6, 6)])])
  expect plan.sawings[0].cuts[0].board == Rect.at(0, 0, 96 * inch, 48 * inch)
  expect plan.offcuts(0) == [
    Rect.at(47 * inch, 6 * inch, 43 * inch, 36 * inch),
    Rect.at(6 * inch, 27 * inch, 40 * inch, 15 * inch),
  ]
}
