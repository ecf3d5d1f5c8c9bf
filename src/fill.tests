import ./any_plan { AnyJob }
import ./helpers {
  birch, job_of, maple, part, part_in, part_sized, placed, sheet_of, sides_and_back, stock,
  stock_in, thin_blade, trimmed,
}
import ./job { Grain }
import ./length { inch }

test "the blade's width decides what fits" {
  expect complete(job_of([part(47, 23, 4)], [stock(95, 47)]), []).unplaced().is_empty()
  expect complete(job_of([part(47, 23, 4)], [stock(94, 47)]), []).unplaced().size == 2
}

test "a panel is turned only if its grain allows" {
  expect complete(job_of([part(20, 60)], [stock(96, 48)]), []).unplaced().size == 1
  grain = each(Grain.widthwise, Grain.either)
  expect complete(job_of([part(20, 60, 1, grain)], [stock(96, 48)]), []).unplaced().is_empty()
}

test "a gap is used first, then a leftover, and then a new sheet" {
  job = job_of([part(60, 48), part(30, 40, 3)], [stock(96, 48, 3), stock(30, 40, 1, :leftover)])
  plan = complete(job, [sheet_of([placed(0, 1, 0, 0)])])
  sheets = [1, 2, 3].map(
    number => plan.sheets[plan.find(Panel { part: 1, number })?.0 else panic("it's placed")].id
  )
  expect sheets == [
    SheetId { stock: 0, number: 1 },
    SheetId { stock: 1, number: 1 },
    SheetId { stock: 0, number: 2 },
  ]
}

test "a panel is left off only if there's no room for it" (drawn: AnyJob) {
  job = drawn.job()
  plan = complete(job, [])
  for panel in plan.unplaced() {
    left_off = job.parts[panel.part]
    expect fresh_sheet(job, plan.sheets, left_off) is none
    expect plan.sheets.all(sheet => gaps_for(job, left_off, sheet.id, sheet.placements).is_empty())
  }
}

test "each panel goes on its own material, though one sheet would hold them all" {
  plan = complete(sides_and_back(), [])
  expect plan.sheets.map(sheet => (sheet.id.stock, sheet.placements.size)) == [(0, 2), (1, 1)]
}

test "the sheets come one material after another, as the stock first lists them" {
  job = job_of(
    [part_in(birch, 40, 40, 3), part_in(maple, 40, 40, 3)],
    [
      stock_in(maple, 96, 48),
      stock_in(birch, 96, 48),
      stock_in(birch, 40, 40, 1, :leftover),
      stock_in(maple, 40, 40, 1, :leftover),
    ],
  )
  expect complete(job, []).sheets.map(sheet => sheet.id.stock) == [0, 3, 1, 2]
}

test "a panel as large as the trimmed sheet takes four cuts, even if the blade is wider than the trim" {
  (trim, length, width) = each((inch / 4, "95 1/2", "47 1/2"), (inch / 16, "95 7/8", "47 7/8"))
  plan = complete(job_of([part_sized(length, width)], [stock(96, 48)], thin_blade, trim), [])
  expect plan.sheets == [sheet_of([Placement { ..placed(0, 1, 0, 0), x: trim, y: trim }])]
  expect plan.sawings[0].cuts.size == 4 and plan.all_offcuts().is_empty()
}

test "a sheet that's trimmed away holds nothing, and a leftover loses nothing" {
  job = job_of([part(40, 26, 2)], [stock(96, 48), stock(40, 26, 1, :leftover)])
  expect complete(trimmed(job, each(24, 25, 49, 999) * inch), []).sheets
    == [Sheet { id: SheetId { stock: 1, number: 1 }, placements: [placed(0, 1, 0, 0)] }]
}

type TrimInches = Int where 0 <= it <= 23

test "trimmed sheets are filled just as smaller sheets would be" (drawn: AnyJob, trim: TrimInches) {
  wanted = AnyJob { ..drawn, ruler: :inches }.job().parts
  var expected = complete(job_of(wanted, [stock(96 - 2 * trim, 48 - 2 * trim, 2)]), []).sheets
  for edit sheet in expected {
    for edit placement in sheet.placements {
      placement.x += trim * inch
      placement.y += trim * inch
    }
  }

  expect complete(job_of(wanted, [stock(96, 48, 2)], trim: trim * inch), []).sheets == expected
}
