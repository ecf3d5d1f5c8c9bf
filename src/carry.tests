import ./any_plan { AnyPlan }
import ./fill
import ./helpers { job_of, part, placed, sheet_of, sides_and_back, stock, trimmed, wood_of }
import ./length { inch }

const a1 = Panel { part: 0, number: 1 }

// A1 is in the corner, and A2 is further along the top edge.
fn two_panels(is_pinned: Bool = false) -> Plan {
  job = job_of(
    [part(30, 20, 2, :either), part(99, 9)],
    [stock(96, 48, 3), stock(9, 9), stock(22, 40)],
  )
  Plan.of(job, [sheet_of([placed(0, 1, 0, 0), placed(0, 2, 38, 0, is_pinned)])])
}

fn holding_a1(plan: Plan) -> Carry { pick_up(plan, a1) else panic("it's placed") }

test "steps stop at a blade's width from a neighbor, and at the edge" {
  plan = two_panels()
  var carry = holding_a1(plan), stops = List<Int>()
  for _ in 0..6 {
    carry.slide(plan, :x, true, 20 * inch)
    stops.push(carry.placement.x / inch)
  }

  expect stops == [7, 20, 40, 60, 66, 66]
  carry.slide(plan, :x, false, none)
  expect carry.placement.x == 7 * inch
}

test "it says what would have to make way, or which pin won't" {
  is_pinned = each(false, true)
  plan = two_panels(is_pinned)
  var carry = holding_a1(plan)
  carry.slide(plan, :x, true, none)
  expect carry.outlook(plan) == :fits([])
  carry.slide(plan, :x, true, inch)
  a2: List<Panel> = [Panel { part: 0, number: 2 }]
  expect carry.outlook(plan) == if is_pinned { :refused(:too_close(a2)) } else { :fits(a2) }
}

test "turning at the edge keeps it on the sheet" {
  plan = two_panels()
  var carry = holding_a1(plan)
  for _ in 0..2 { carry.slide(plan, :y, true, none) }
  carry.turn(plan)
  expect carry.placement.is_turned and carry.placement.y == 18 * inch
}

test "it skips a sheet that's too small, and turns to fit another" {
  plan = two_panels()
  var carry = holding_a1(plan)
  carry.change_sheet(plan, true)
  expect carry.sheet == SheetId { stock: 0, number: 2 }
  carry.change_sheet(plan, true)
  expect carry.sheet.stock == 2 and carry.placement.is_turned
  expect carry.turn(plan) fails :off_the_sheet
}

test "a panel that no sheet would hold can't be picked up" {
  expect pick_up(two_panels(), Panel { part: 1, number: 1 }) is none
}

test "it skips the sheets of other materials" {
  plan = fill.complete(sides_and_back(), [])
  var carry = holding_a1(plan)
  is_forward = each(true, false)
  for number in [2, 1, 2] {
    carry.change_sheet(plan, is_forward)
    expect carry.sheet == SheetId { stock: 0, number }
  }

  back = pick_up(Plan.empty(plan.job), Panel { part: 1, number: 1 })
  expect back?.sheet == SheetId { stock: 1, number: 1 }
}

test "it's pulled in from the trim of a whole sheet, and reaches a leftover's very edge" {
  job = job_of([part(30, 20, 1, :either)], [stock(96, 32), stock(40, 26, 1, :leftover)])
  plan = Plan.empty(trimmed(job, 2 * inch))
  var carry = pick_up(plan, a1) else panic("a sheet would hold it")
  expect carry.placement == placed(0, 1, 2, 2)
  expect carry.turn(plan) fails :off_the_sheet
  carry.change_sheet(plan, true)
  for axis in Axis.all { carry.slide(plan, axis, false, none) }
  expect carry.placement == placed(0, 1, 0, 0)
  carry.change_sheet(plan, true)
  expect carry.placement == placed(0, 1, 2, 2)
}

type Motion = step(Axis, Bool) | slide(Axis, Bool) | turn | change_sheet(Bool)

test "however it's carried, it's never over an edge or in the trim" (
  drawn: AnyPlan,
  motions: List<Motion>,
) {
  plan = drawn.plan()
  var carry = pick_up(plan, a1) else return
  for motion in motions {
    match motion {
      :step(axis, is_forward) => carry.slide(plan, axis, is_forward, 6 * inch)
      :slide(axis, is_forward) => carry.slide(plan, axis, is_forward, none)
      :turn => carry.turn(plan) catch _ {}
      :change_sheet(is_forward) => carry.change_sheet(plan, is_forward)
    }

    expect wood_of(plan.job, carry.sheet.stock).contains(carry.placement.rect(plan.job))
  }
}
