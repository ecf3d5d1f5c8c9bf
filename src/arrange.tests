import ./any_plan { AnyDrop, AnyJob, AnyPlan, PartRow }
import ./helpers { birch, job_of, part, placed, sheet_of, sides_and_back, stock }
import ./length { inch }

const first_sheet = SheetId { stock: 0, number: 1 }

// Three panels in a row, of which the first is pinned.
fn row_of_three() -> Plan {
  Plan.of(job_of([part(30, 20, 3)], [stock(96, 48, 2)]), [
    sheet_of([placed(0, 1, 0, 0, is_pinned: true), placed(0, 2, 31, 0), placed(0, 3, 62, 0)]),
  ])
}

test "a loose panel makes way, and the others stay" {
  plan = put_down(row_of_three(), first_sheet, placed(0, 3, 40, 10))
  placements = plan.sheets[0].placements
  expect placements.has(placed(0, 1, 0, 0, is_pinned: true))
    and placements.has(placed(0, 3, 40, 10))
  expect plan.unplaced().is_empty() and not placements.has(placed(0, 2, 31, 0))
}

test "a panel can go to an unused sheet" {
  plan = put_down(row_of_three(), SheetId { stock: 0, number: 2 }, placed(0, 3, 0, 0))
  expect plan.sheets.map(sheet => sheet.placements.size) == [2, 1]
}

test "a pin, the sheet's edge and the grain don't make way" {
  plan = row_of_three()
  expect put_down(plan, first_sheet, placed(0, 2, 30, 0)) fails :too_close([
    Panel { part: 0, number: 1 },
  ])
  expect put_down(plan, first_sheet, placed(0, 2, 67, 0)) fails :off_the_sheet
  expect put_down(plan, first_sheet, Placement {
    ..placed(0, 2, 40, 0),
    is_turned: true,
  }) fails :against_grain
}

test "the last blade of a pinwheel is refused by pins, and pushes a loose panel out" {
  job = job_of([part(60, 15, 2), part(35, 32, 2)], [stock(96, 48, 2)])
  is_pinned = each(false, true)
  three: List<Placement> = [
    placed(0, 1, 0, 0, is_pinned),
    placed(1, 1, 61, 0, is_pinned),
    placed(0, 2, 36, 33, is_pinned),
  ]
  plan = Plan.of(job, [sheet_of(three)])
  if is_pinned {
    expect put_down(plan, first_sheet, placed(1, 2, 0, 16)) fails :no_cut_between([_, _, _])
  } else {
    expect make_room(plan, first_sheet, placed(1, 2, 0, 16)).size == 3
  }
}

test "a wider blade moves only the loose panels that it has to" {
  before = row_of_three()
  var job = before.job
  job.settings.kerf = 2 * inch
  placements = change_job(before.sheets, job).sheets[0].placements
  expect placements.size == 3 and placements.has(placed(0, 3, 62, 0)) and placements[0].is_pinned
}

test "an edit that a pin couldn't survive is refused" {
  before = row_of_three()
  var job = copy before.job
  match each(0..3) {
    0 => job.parts[0].length = 97 * inch
    1 => job.parts[0].grain = :widthwise
    else => job.stock[0].width = 19 * inch
  }

  expect change_job(before.sheets, job) fails :would_move_pin(Panel { part: 0, number: 1 })
  expect remove_stock(before, 0) fails :would_move_pin(_)
}

test "a smaller quantity takes off the last panels" {
  before = row_of_three()
  var job = before.job
  job.parts[0].quantity = 2
  expect change_job(before.sheets, job).sheets[0].placements == before.sheets[0].placements[..2]
}

test "removing a row leaves the later rows' panels where they were" {
  job = job_of([part(10, 10), part(30, 20)], [stock(20, 20), stock(96, 48)])
  sheet = Sheet {
    id: SheetId { stock: 1, number: 1 },
    placements: [placed(0, 1, 0, 0), placed(1, 1, 50, 9, is_pinned: true)],
  }

  plan = remove_stock(remove_part(Plan.of(job, [sheet]), 0), 0)
  expect plan.sheets == [sheet_of([placed(0, 1, 50, 9, is_pinned: true)])]
  expect plan.job == job_of([part(30, 20)], [stock(96, 48)])
}

// The claims say what an accepted change does to the pins, and refusing them all would meet those.
test "a drop is refused only if it couldn't be sawn with just the pins" (
  drawn: AnyPlan,
  drop: AnyDrop,
) {
  plan = drawn.plan()
  (id, placement) = drop.target(plan)
  there = plan.sheets.filter(sheet => sheet.id == id).flat_map(sheet => sheet.pins())
  needed = Sheet { id, placements: there.filter(pin => pin.panel != placement.panel) + [placement] }
  if is_plan(plan.job, [needed]) {
    expect put_down(plan, id, placement) succeeds
  } else {
    expect put_down(plan, id, placement) fails _
  }
}

fn is_plan(job: Job, sheets: [Sheet]) -> Bool {
  _ = Plan.of(job, sheets) catch _ { return false }
  true
}

type Row = part(u8) | stock(u8) | settings

test "an edit is refused only if the pins couldn't stay" (
  drawn: AnyPlan,
  row: Row,
  other: AnyJob,
  other_part: PartRow,
) {
  plan = drawn.plan()
  entered = AnyJob { ..other, ruler: drawn.job.ruler }.job([other_part])
  var job = copy plan.job
  match row {
    :part(index) => job.parts[index % plan.job.parts.size] = entered.parts[0]
    :stock(index) => job.stock[index % plan.job.stock.size] = entered.stock[0]
    :settings => job.settings = entered.settings
  }

  if is_plan(job, plan.pinned_sheets()) {
    expect change_job(plan.sheets, job).pinned_sheets() == plan.pinned_sheets()
  } else {
    expect change_job(plan.sheets, job) fails :would_move_pin(_)
  }
}

test "a panel can't be put down on another material" {
  plan = fill.complete(sides_and_back(), [])
  expect put_down(plan, first_sheet, placed(1, 1, 60, 0)) fails :wrong_material
}

test "a change of material moves loose panels to that material, and a pin refuses it" {
  before = fill.complete(sides_and_back(), [])
  pinned = put_down(before, first_sheet, placed(0, 1, 0, 0, is_pinned: true))
  var job = copy before.job
  if each(true, false) { job.parts[0].material = birch } else { job.stock[0].material = birch }
  expect change_job(pinned.sheets, job) fails :would_move_pin(Panel { part: 0, number: 1 })

  after = change_job(before.sheets, job)
  expect after.sheets.all(sheet => sheet.id.material(job) == birch)
  expect after.sheets.last() is some(sheet) and sheet.placements.has(before.sheets[1].placements[0])
}
