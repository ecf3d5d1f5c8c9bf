import ./helpers { AnyPart, AnyStock, any_job, job_of, part, placed, sheet_of, stock }

// The reason for each part that's short, once everything that fits has been added to this sheet.
fn messages(parts: [Part], take placements: List<Placement> = []) -> List<Text> {
  plan = fill.complete(job_of(copy parts, [stock(96, 48)]), [sheet_of(placements)])
  shortfalls(plan).map(shortfall => shortfall.reason.message())
}

test "a part that no stock could hold says why" {
  expect messages([part(97, 10), part(20, 60)])
    == ["larger than any stock", "would fit only against its grain"]
  expect shortfalls(Plan.empty(job_of([part(9, 9)], [])))[0].reason == :no_stock
}

test "stock can run out, or just not have been used yet" {
  expect messages([part(60, 40, 3)]) == ["no room left: repack or add stock"]
  expect shortfalls(Plan.empty(job_of([part(9, 9)], [stock(9, 9)])))[0].reason == :not_packed
}

test "only the pin that's in the way is named" {
  pins: List<Placement> = [
    placed(0, 1, 0, 0, is_pinned: true),
    placed(0, 2, 40, 20, is_pinned: true),
  ]
  expect messages([part(10, 10, 2), part(80, 40)], pins) == ["pinned A2 is in the way"]
}

test "every pin that has to go is named" {
  pins: List<Placement> = [
    placed(0, 1, 25, 20, is_pinned: true),
    placed(0, 2, 60, 20, is_pinned: true),
  ]
  expect messages([part(10, 10, 2), part(80, 40)], pins) == ["pinned A1, A2 are in the way"]
}

test "a pin that only spoils the fit of the others is named too" {
  expect messages([part(47, 23, 4)], [placed(0, 1, 10, 0, is_pinned: true)])
    == ["pinned A1 is in the way"]
}

test "a pin isn't blamed for a sheet that would be full anyway" {
  expect messages([part(47, 23, 5)], [placed(0, 1, 0, 0, is_pinned: true)])
    == ["no room left around pinned A1: repack, unpin or add stock"]
}

test "every unplaced panel has a reason" (parts: List<AnyPart>, on_hand: List<AnyStock>) {
  plan = fill.complete(any_job(parts, on_hand), [])
  found = shortfalls(plan)
  expect found.flat_map(shortfall => shortfall.panels) == plan.unplaced()
  expect found.all(shortfall => shortfall.reason is not :not_packed)
}

test "a pin isn't blamed if there's no spot for it that would help" {
  expect messages([part(60, 40, 2)], [placed(0, 1, 0, 0, is_pinned: true)])
    == ["no room left around pinned A1: repack, unpin or add stock"]
}
