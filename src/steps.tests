import ./any_plan { AnyJob }
import ./fill
import ./helpers { job_of, part, placed, sheet_of, stock }

fn sentences(plan: Plan) -> List<Text> {
  all_steps(plan).map(step => step.instruction(plan).sentence())
}

test "each cut says which piece to pick up, where to cut and what comes free" {
  plan = Plan.of(job_of([part(47, 20, 2)], [stock(96, 48)]), [
    sheet_of([placed(0, 1, 0, 0), placed(0, 2, 48, 0)]),
  ])
  expect sentences(plan) == [
    "Rip the 96 × 48 piece (whole sheet) at 20 from the top. Frees offcut.",
    "Crosscut the 96 × 20 piece (top of cut 1) at 47 from the left. Frees A1.",
    "Crosscut the 48 × 20 piece (right of cut 2) at 47 from the left. Frees A2.",
  ]
}

test "a trim is measured on the side that's kept" {
  plan = Plan.of(job_of([part(94, 48)], [stock(96, 48)]), [sheet_of([placed(0, 1, 2, 0)])])
  expect sentences(plan)
    == ["Crosscut the 96 × 48 piece (whole sheet) at 94 from the right. Frees A1."]
}

test "the steps free each panel and offcut once" (drawn: AnyJob) {
  plan = fill.complete(drawn.job(), [])
  var expected: List<Text> = plan.all_offcuts().map(_ => "offcut")
  for index, sheet in plan.sheets {
    // A panel that's a whole sheet needs no step.
    if plan.sawings[index].cuts.is_empty() { continue }
    expected.append(sheet.placements.map(placement => placement.panel.label()))
  }

  expect all_steps(plan).flat_map(step => step.instruction(plan).frees).sorted()
    == expected.sorted()
}
