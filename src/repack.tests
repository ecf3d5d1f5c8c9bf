import random { Rng }
import ./any_plan { AnyJob, AnyPlan, MixedPlan, alone }
import ./geometry { Axis, Rect }
import ./helpers {
  birch, job_of, maple, part, placed, sample_twice, sheet_of, stock, thin_blade, wood_of,
}
import ./job { Grain, Job, Part, Settings, Stock }
import ./layout { placed_panels }
import ./length { max_length }
import ./sample

test "the sample's two cabinets come out of two sheets" {
  plan = repack(Plan.empty(sample.cabinets()), 0, 500_000)
  expect plan.stock_used().sheets == 2 and plan.unplaced().is_empty()
}

test "a pin keeps its sheet even when the sheets before it are no longer needed" {
  pin = placed(0, 2, 50, 10, is_pinned: true)
  before = Plan.of(job_of([part(30, 20, 2)], [stock(96, 48, 3)]), [
    sheet_of([placed(0, 1, 0, 0)]),
    sheet_of([pin], 3),
  ])
  [only] = repack(before, 0, 5000).sheets else panic("both fit on one sheet")
  expect only.id.number == 3 and only.placements.has(pin)
}

test "a job with no parts or no stock can be repacked" {
  job = each(job_of([], [stock(96, 48)]), job_of([part(9, 9)], []))
  expect repack(Plan.empty(job), 0, 1000).sheets.is_empty()
}

// Pins the first panel if the lowest bit is set, and so on.
fn pinned_by_bits(plan: Plan, pin_bits: u32) -> Plan {
  var sheets = plan.sheets, bits = pin_bits
  for edit sheet in sheets {
    for edit placement in sheet.placements {
      placement.is_pinned = bits % 2 == 1
      bits /= 2
    }
  }

  Plan.of(plan.job, sheets)
}

// `repack` panics if a search proposes a layout that can't be sawn, so these look for one.
test "any plan can be repacked, with its pins as they were" (
  drawn: AnyPlan,
  pin_bits: u32,
  seed: u8,
) {
  before = each(drawn.plan(), pinned_by_bits(fill.complete(drawn.job.job(), []), pin_bits))
  after = repack(before, seed, 3000)
  expect after.pinned_sheets() == before.pinned_sheets()
  expect placed_panels(after.sheets).size + after.unplaced().size
    == before.job.parts.sum(row => row.quantity)
}

test "each material is packed and scored exactly as it would be alone" (
  drawn: MixedPlan,
  seed: u8,
) {
  before = drawn.plan()
  after = repack(before, seed, 2000)
  for material in before.job.materials() {
    separate = repack(alone(before, material), seed, 2000)
    expect alone(after, material) == separate and after.score_of(material) == separate.score()
  }
}

test "a material's search is as long as its own panels call for" {
  var job = sample_twice()
  job.parts[5].quantity = 60
  before = Plan.empty(job)
  material = each(maple, birch)
  expect alone(repack(before, 0, 20_000), material) == repack(alone(before, material), 0, 20_000)
}

test "each material keeps the better of two layouts, and the first if they tie" (drawn: MixedPlan) {
  was = drawn.plan()
  found = repack(was, 1, 0)
  kept = best_of_each_material([found, was])
  for material in was.job.materials() {
    (first, second) = (alone(found, material), alone(was, material))
    expect alone(kept, material) == if second.score() < first.score() { second } else { first }
  }
}

table Extreme | length: Int {
  least       | 1
  tiny        | 2
  half        | max_length / 2
  nearly_most | max_length - 1
  most        | max_length
}

data ExtremeRow { length: Extreme, width: Extreme, grain: Grain, is_pair: Bool }

test "a job with the smallest and largest lengths there are can be repacked around pins" (
  parts: [ExtremeRow; 3],
  on_hand: [ExtremeRow; 2],
  blade: Extreme?,
  trim: Extreme?,
  offcut: Extreme,
) {
  job = Job {
    settings: Settings {
      unit: :millimeters,
      kerf: blade?.length else 0,
      offcut_length: offcut.length,
      offcut_width: 1,
      trim: trim?.length else 0,
    },
    parts: parts.map(row => Part {
      ..part(1, 1, if row.is_pair { 2 } else { 1 }, row.grain),
      length: row.length.length,
      width: row.width.length,
    }),
    stock: on_hand.map(row => Stock {
      ..stock(1, 1, if row.is_pair { 2 } else { 1 }),
      length: row.length.length,
      width: row.width.length,
    }),
  }

  var sheets = fill.complete(job, []).sheets
  for edit sheet in sheets { sheet.placements[sheet.placements.size - 1].is_pinned = true }
  before = Plan.of(job, sheets)
  after = repack(before, 0, 2000)
  expect after.pinned_sheets() == before.pinned_sheets()
}

// The best of this many repacks, each from the last.
fn repacked(plan: Plan, count: Size, effort: Size) -> Plan {
  var best = copy plan
  for seed in 0..count {
    best = best_of_each_material([repack(best, seed, effort), best])
  }

  best
}

test "leftovers save a sheet, however many sheets are on hand" {
  job = job_of(
    [part(34, 11, 18), part(22, 22, 9), part(28, 12, 18), part(22, 4, 18)],
    [
      stock(96, 48, each(4, 30)),
      stock(36, 15, 7, :leftover),
      stock(47, 8, 8, :leftover),
      stock(28, 15, 8, :leftover),
    ],
    thin_blade,
  )
  plan = repacked(fill.complete(job, []), 3, 200_000)
  expect plan.unplaced().is_empty() and plan.stock_used().sheets <= 3
}

fn drawers_and_strips() -> Job {
  job_of([part(20, 5, 30)], [stock(96, 48), stock(22, 6, 30, :leftover)], thin_blade)
}

test "thirty leftovers are used to save one sheet" {
  plan = repack(Plan.empty(drawers_and_strips()), 0, 100_000)
  expect plan.sheets.size == 30 and plan.stock_used().sheets == 0
}

test "a sheet that leftovers would save isn't just swapped for one of another size" {
  var job = drawers_and_strips()
  job.stock.push(stock(60, 60, 2))
  expect repack(Plan.empty(job), 0, 100_000).stock_used().sheets == 0
}

test "leftovers are kept if a pin means that the sheet is cut anyway" {
  pin = placed(0, 1, 0, 0, is_pinned: true)
  plan = repack(Plan.of(drawers_and_strips(), [sheet_of([pin])]), 0, 100_000)
  expect plan.sheets.map(sheet => sheet.placements.size) == [30]
  expect plan.sheets[0].placements.has(pin)
}

// Some 40 to 80 panels, 15 to 40 odd leftovers, and sheets to spare.
fn kitchen(seed: Int) -> Job {
  var rng = random.new(seed), job = job_of([], [stock(96, 48, 30)], thin_blade)
  for _ in 0..8 + rng.below(5) {
    job.parts.push(part(14 + rng.below(24), 4 + rng.below(20), 2 + rng.below(9)))
  }

  for _ in 0..15 + rng.below(26) {
    job.stock.push(stock(14 + rng.below(36), 5 + rng.below(20), 1, :leftover))
  }

  job
}

// slow/spare_sheets.py does the same with the full effort.
test "sheets to spare make at most one kitchen in ten use more than it would without them" {
  set_time_limit(120s)
  var wasteful_count = 0
  for seed in 0..20 {
    var job = kitchen(seed)
    plan = repacked(fill.complete(job, []), 3, 100_000)
    expect plan.unplaced().is_empty()
    match plan.stock_used().sheets {
      0 => continue
      1 => _ = job.stock.remove(0)
      used => job.stock[0].count = used - 1
    }

    if repacked(fill.complete(job, []), 3, 100_000).unplaced().is_empty() { wasteful_count += 1 }
  }

  expect wasteful_count <= 2
}

// The first parts are pinned at these spots, on the first of two sheets.
fn with_pins_at(parts: [Part], spots: [(Int, Int)]) -> Plan {
  var pins = List<Placement>()
  for index, (x, y) in spots { pins.push(placed(index, 1, x, y, is_pinned: true)) }
  fill.complete(job_of(copy parts, [stock(96, 48, 2)], thin_blade), [sheet_of(pins)])
}

test "a few panels that can be sawn from around the pins are put there" {
  before = match each(0..4) {
    0 => with_pins_at([part(30, 20), part(36, 30), part(32, 22)], [(0, 0)])
    1 => with_pins_at([part(24, 22), part(43, 33), part(41, 15)], [(0, 0)])
    2 => with_pins_at([part(38, 10), part(26, 17), part(41, 21), part(46, 28)], [(0, 0)])
    else =>
      with_pins_at([part(23, 21), part(20, 30), part(44, 16), part(48, 11)], [(73, 27), (21, 0)])
  }

  after = repack(before, 0, 20_000)
  expect after.sheets.size == 1 and after.unplaced().is_empty()
  expect after.pinned_sheets() == before.pinned_sheets()
}

// Saws the wood at random into this many pieces, or fewer if it's too small.
fn sawn_up(wood: Rect, kerf: Int, count: Size, edit rng: Rng) -> List<Rect> {
  var pieces: List<Rect> = [wood]
  for _ in 1..count {
    (piece, axis) = (pieces.swap_remove(rng.below(pieces.size)), Axis.all[rng.below(2)])
    at = piece.start(axis) + (piece.end(axis) - piece.start(axis)) * (2 + rng.below(7)) / 10
    sides = [piece.before(axis, at), piece.after(axis, at + kerf)]
    if sides.any(side => side.is_empty()) { pieces.push(piece) } else { pieces.extend(sides) }
  }

  rng.shuffle(edit pieces)
  pieces
}

// Half the time it's all of the room. Returns where it starts, and its size.
fn some_of(start: Int, room: Int, edit rng: Rng) -> (Int, Int) {
  spare = if rng.below(2) == 0 { 0 } else { room * rng.below(6) / 10 }
  (start + spare * rng.below(3) / 2, room - spare)
}

type PinCount = Int where 1 <= it <= 2
type LooseCount = Int where 1 <= it <= 3

// A layout that's known to fit the first sheet, since each panel is cut from a piece of it.
fn on_one_sheet(
  drawn: AnyJob,
  pin_count: PinCount,
  loose_count: LooseCount,
  edit rng: Rng,
) -> Plan? {
  var job = Job { ..drawn.job(), parts: [] }, placements = List<Placement>()
  wood = wood_of(job, 0)
  if wood.is_empty() { return none }
  for index, piece in sawn_up(wood, job.settings.kerf, pin_count + loose_count, edit rng) {
    (x, along) = some_of(piece.left, piece.length(), edit rng)
    (y, across) = some_of(piece.top, piece.width(), edit rng)
    is_turned = rng.below(2) == 0
    (length, width) = if is_turned { (across, along) } else { (along, across) }
    grain: Grain = if rng.below(2) == 0 {
      :either
    } else if is_turned {
      :widthwise
    } else {
      :lengthwise
    }

    job.parts.push(Part { ..part(1, 1, 1, grain), length, width })
    placements.push(Placement { ..placed(index, 1, 0, 0, index < pin_count), x, y, is_turned })
  }

  Plan.of(job, [sheet_of(placements)]) catch flaw { panic("it was sawn: {flaw.message}") }
}

test "up to three panels that can be sawn from around one or two pins are all put on that sheet" (
  drawn: AnyJob,
  pin_count: PinCount,
  loose_count: LooseCount,
  seed: u32,
) {
  var rng = random.new(seed)
  for _ in 0..10 {
    known = on_one_sheet(drawn, pin_count, loose_count, edit rng) else return
    after = repack(known, 0, 2000)
    expect after.sheets.size == 1 and after.unplaced().is_empty()
    expect after.pinned_sheets() == known.pinned_sheets()
  }
}
