// Changes that the user makes by hand. Each gives a new plan or is refused. Panels that aren't
// pinned make way where they have to, and pinned ones never do.
import ./fill
import ./geometry { Axis, Rect }
import ./guillotine
import ./job { Job, Settings, allows }
import ./layout { Panel, Placement, Sheet, SheetId, has_same_pins, has_same_pins_except, lies_on }
import ./plan { Plan }

pub type Refusal =
  | off_the_sheet
  | against_grain
  | wrong_material
  | too_close(List<Panel>)       // it would overlap these pins, or leave no room for the blade
  | no_cut_between(List<Panel>)  // it would lock together with these pins
  | would_move_pin(Panel)

// What an edit did to the panels. If some slid and others had to find room, it's the latter.
pub type Movement = stayed | slid | found_room

pub data Edited { plan: Plan, movement: Movement }

pub fn Refusal.message(self) -> Text {
  match self {
    :off_the_sheet => "It doesn't fit on this sheet that way round."
    :against_grain =>
      "Turning it would put it against its grain. Press e to change the part's grain."
    :wrong_material => "This sheet is another material."
    :too_close(pins) => "Pinned {layout.labels(pins)} would be in the way."
    :no_cut_between(pins) => "No edge-to-edge cut would free it from pinned {layout.labels(pins)}."
    :would_move_pin(pin) => "Pinned {pin.label()} couldn't stay where it is. Unpin it first."
  }
}

// Why the panel couldn't lie this way round anywhere on the sheet, however large it was.
fn wrong_wood(job: Job, sheet: SheetId, placement: Placement) -> Refusal? {
  part = job.parts[placement.panel.part]
  if part.material != sheet.material(job) { return :wrong_material }
  if allows(part.grain, placement.is_turned) { none } else { :against_grain }
}

// Why the panel can't lie here along with `others`, which have to be possible to saw.
fn refusal(job: Job, sheet: SheetId, others: [Placement], placement: Placement) -> Refusal? {
  rect = placement.rect(job)
  kerf = job.settings.kerf
  if wrong_wood(job, sheet, placement) is some(reason) { return reason }
  if not sheet.usable(job).contains(rect) { return :off_the_sheet }

  touching = others.filter(other => not other.rect(job).is_clear_of(rect, kerf))
  if not touching.is_empty() { return :too_close(touching.map(other => other.panel)) }

  tangle = guillotine.tangled_with(rect, others.map(other => other.rect(job)), kerf)
  if tangle.is_empty() { return none }
  :no_cut_between(others.filter(other => tangle.has(other.rect(job))).map(other => other.panel))
}

// Adds to `kept` each of the candidates that can stay, giving the largest the first chance.
fn keep_what_fits(
  job: Job,
  sheet: SheetId,
  take kept: List<Placement>,
  candidates: [Placement],
) -> List<Placement> {
  claim every placement in old kept { result.has(placement) }
  claim every placement in result { (old kept).has(placement) or candidates.has(placement) }

  // Usually they all can, and one look at the whole sheet is much quicker than one for each panel.
  all = kept + candidates
  rects = all.map(placement => placement.rect(job))
  if all.all(placement => wrong_wood(job, sheet, placement) is none)
      and guillotine.find_sawing(sheet.usable(job), job.settings.kerf, rects) is not none {
    return all
  }

  for candidate in candidates.sorted_by(candidate => -candidate.rect(job).area()) {
    if refusal(job, sheet, kept, candidate) is none { kept.push(candidate) }
  }

  kept
}

// The other panels on a sheet, which may be an unused one.
pub fn neighbors(plan: Plan, sheet: SheetId, panel: Panel) -> List<Placement> {
  claim every other: Placement {
    result.has(other) == (lies_on(plan.sheets, sheet, other) and other.panel != panel)
  }

  found = plan.sheets.first_where(used => used.id == sheet) else return []
  found.placements.filter(placement => placement.panel != panel)
}

// What the sheet would hold if the panel were put down here.
pub fn make_room(plan: Plan, sheet: SheetId, placement: Placement) -> List<Placement>
    fails Refusal {
  claim if succeeds {
    result.has(placement) and every pin: Placement {
      if pin.is_pinned and pin != placement {
        result.has(pin) == (lies_on(plan.sheets, sheet, pin) and pin.panel != placement.panel)
      }
    }
  }

  job = plan.job
  others = neighbors(plan, sheet, placement.panel)
  pins = others.filter(other => other.is_pinned)
  if refusal(job, sheet, pins, placement) is some(reason) { fail reason }

  rect = placement.rect(job)
  loose = others.filter(
    other => not other.is_pinned and other.rect(job).is_clear_of(rect, job.settings.kerf)
  )
  keep_what_fits(job, sheet, pins + [placement], loose)
}

// Puts the panel here. Any that have to make way go wherever there's room.
pub fn put_down(plan: Plan, sheet: SheetId, placement: Placement) -> Plan fails Refusal {
  claim if succeeds {
    result.job == plan.job and lies_on(result.sheets, sheet, placement)
  }

  claim if succeeds {
    has_same_pins_except(result.sheets, plan.sheets, placement.panel)
  }

  var sheets = plan.sheets.filter(other => other.id != sheet)
  lift(edit sheets, placement.panel)
  prove every id: SheetId, pin: Placement {
    lies_on(sheets, id, pin)
      == (id != sheet and pin.panel != placement.panel and lies_on(plan.sheets, id, pin))
  }

  sheets.push(Sheet { id: sheet, placements: make_room(plan, sheet, placement) })
  fill.complete(plan.job, sheets)
}

fn lift(edit sheets: List<Sheet>, panel: Panel) {
  claim every id: SheetId, other: Placement {
    lies_on(sheets, id, other) == (other.panel != panel and lies_on(old sheets, id, other))
  }

  for edit sheet in sheets { sheet.placements.retain(each => each.panel != panel) }
  prove every i in 0..sheets.size {
    sheets[i].id == (old sheets)[i].id
      and sheets[i].placements == (old sheets)[i].placements.filter(each => each.panel != panel)
  }
}

// Carries the plan over to an edited job. Only raising the trim slides panels.
pub fn edit_job(plan: Plan, job: Job) -> Edited fails Refusal {
  claim if succeeds {
    result.plan.job == job and has_same_pins(result.plan.sheets, plan.sheets)
  }

  if job.settings.trim > plan.job.settings.trim {
    slid = slide_clear_of_trim(plan, job.settings)
    if slid != plan.sheets { return settle(slid, job, :slid) }
  }

  settle(plan.sheets, job, :stayed)
}

// `so_far` is what has already happened to these sheets' panels.
fn settle(sheets: [Sheet], job: Job, so_far: Movement) -> Edited fails Refusal {
  claim if succeeds {
    result.plan.job == job and has_same_pins(result.plan.sheets, sheets)
  }

  plan = change_job(sheets, job)

  // A merge may change just the order of the sheets.
  movement = if Set.of(plan.sheets) == Set.of(sheets) { so_far } else { :found_room }
  Edited { plan, movement }
}

// The plan's sheets, each with its panels slid in together to clear the trim in these settings. One
// that has a pin, or whose panels are spread too wide, is left for `change_job` to deal with.
fn slide_clear_of_trim(plan: Plan, settings: Settings) -> List<Sheet> {
  claim has_same_pins(result, plan.sheets)

  job = plan.job
  plan.sheets.map(sheet => slid_into(job, sheet, job.stock[sheet.id.stock].usable(settings)))
}

fn slid_into(job: Job, sheet: Sheet, bounds: Rect) -> Sheet {
  claim result.id == sheet.id and every pin: Placement {
    if pin.is_pinned { result.placements.has(pin) == sheet.placements.has(pin) }
  }

  if sheet.placements.any(placement => placement.is_pinned) { return sheet }
  rects = sheet.rects(job)
  across = least_shift(rects, bounds, :x) else return sheet
  down = least_shift(rects, bounds, :y) else return sheet
  Sheet {
    id: sheet.id,
    placements: sheet.placements.map(each => Placement {
      ..each,
      x: each.x + across,
      y: each.y + down,
    }),
  }
}

// Returns none if no one shift on this axis would bring them all within the bounds.
fn least_shift(rects: [Rect], bounds: Rect, axis: Axis) -> Int? {
  claim if result is some(least) { brings_within(least, rects, bounds, axis) }
  claim every shift: Int {
    if brings_within(shift, rects, bounds, axis) {
      result is some(least) and least.abs() <= shift.abs()
    }
  }

  low = rects.map(rect => bounds.start(axis) - rect.start(axis)).max() else return 0
  high = rects.map(rect => bounds.end(axis) - rect.end(axis)).min() else return 0
  if low <= high { Int(0).clamp(low, high) } else { none }
}

spec fn brings_within(shift: Int, rects: [Rect], bounds: Rect, axis: Axis) -> Bool {
  every rect in rects {
    match axis {
      :x => bounds.left <= rect.left + shift and rect.right + shift <= bounds.right
      :y => bounds.top <= rect.top + shift and rect.bottom + shift <= bounds.bottom
    }
  }
}

// Carries the layout over to an edited job, whose parts and stock are in the same positions.
pub fn change_job(sheets: [Sheet], job: Job) -> Plan fails Refusal {
  claim if succeeds { result.job == job and has_same_pins(result.sheets, sheets) }

  var carried = List<Sheet>()
  for sheet in sheets { carried.push(carry_over(sheet, job)) }
  prove has_same_pins(carried, sheets)
  fill.complete(job, carried)
}

fn carry_over(sheet: Sheet, job: Job) -> Sheet fails Refusal {
  claim if succeeds {
    result.id == sheet.id and every pin: Placement {
      if pin.is_pinned { result.placements.has(pin) == sheet.placements.has(pin) }
    }
  }

  is_wanted = sheet.placements.map(placement => {
    sheet.id.number <= job.stock[sheet.id.stock].count
      and placement.panel.number <= job.parts[placement.panel.part].quantity
  })

  var pins = List<Placement>(), loose = List<Placement>()
  for index, placement in sheet.placements {
    invariant pins == sheet.placements[..index].filter(each => each.is_pinned)
    invariant every each in loose { not each.is_pinned }

    if not placement.is_pinned {
      if is_wanted[index] { loose.push(placement) }
    } else if is_wanted[index] and refusal(job, sheet.id, pins, placement) is none {
      pins.push(placement)
    } else {
      fail Refusal.would_move_pin(placement.panel)
    }
  }

  Sheet { id: sheet.id, placements: keep_what_fits(job, sheet.id, pins, loose) }
}

// The part's panels go with it, pinned or not.
pub fn remove_part(plan: Plan, index: Size) -> Plan {
  claim result.job.parts == plan.job.parts[..index] + plan.job.parts[index + 1..]
  claim result.job.stock == plan.job.stock and result.job.settings == plan.job.settings
  claim has_pins_without_part(result.sheets, plan.sheets, index)

  var job = plan.job, sheets = plan.sheets
  _ = job.parts.remove(index)
  for edit sheet in sheets { sheet.placements = without_part(sheet.placements, index) }
  fill.complete(job, sheets)
}

fn without_part(take placements: List<Placement>, index: Size) -> List<Placement> {
  claim is_without_part(result, old placements, index)

  placements.retain(placement => placement.panel.part != index)
  for edit placement in placements {
    if placement.panel.part > index { placement.panel.part -= 1 }
  }

  placements
}

pub fn remove_stock(plan: Plan, index: Size) -> Plan fails Refusal {
  claim fails == any sheet in plan.sheets {
    sheet.id.stock == index and sheet.placements.any(placement => placement.is_pinned)
  }

  claim if succeeds {
    result.job.stock == plan.job.stock[..index] + plan.job.stock[index + 1..]
      and result.job.parts == plan.job.parts
      and result.job.settings == plan.job.settings
  }

  claim if succeeds { has_pins_without_stock(result.sheets, plan.sheets, index) }

  if plan.pinned_sheets().first_where(sheet => sheet.id.stock == index) is some(sheet) {
    fail Refusal.would_move_pin(sheet.placements[0].panel)
  }

  var job = plan.job, sheets = plan.sheets.filter(sheet => sheet.id.stock != index)
  _ = job.stock.remove(index)
  for edit sheet in sheets {
    if sheet.id.stock > index { sheet.id.stock -= 1 }
  }

  fill.complete(job, sheets)
}

// Where the row that was at `was` is, once the row at `removed` has gone.
spec fn has_moved_up(now: Int, was: Int, removed: Int) -> Bool {
  if was < removed { now == was } else { was > removed and now == was - 1 }
}

// The pins are just those of the other parts, and only their letters have changed.
pub spec fn has_pins_without_part(sheets: [Sheet], earlier: [Sheet], removed: Int) -> Bool {
  every id: SheetId, pin: Placement, part: Size {
    if pin.is_pinned and has_moved_up(part, pin.panel.part, removed) {
      lies_on(earlier, id, pin) == lies_on(sheets, id, with_part(pin, part))
    }
  }
}

spec fn is_without_part(placements: [Placement], earlier: [Placement], removed: Int) -> Bool {
  every was: Placement, part: Size {
    if has_moved_up(part, was.panel.part, removed) {
      earlier.has(was) == placements.has(with_part(was, part))
    }
  }
}

spec fn with_part(placement: Placement, part: Size) -> Placement {
  Placement { ..placement, panel: Panel { ..placement.panel, part } }
}

// The pins are just those that there were on the other rows of stock, on the same sheets.
pub spec fn has_pins_without_stock(sheets: [Sheet], earlier: [Sheet], removed: Int) -> Bool {
  every id: SheetId, pin: Placement, stock: Size {
    if pin.is_pinned and has_moved_up(stock, id.stock, removed) {
      lies_on(earlier, id, pin) == lies_on(sheets, SheetId { ..id, stock }, pin)
    }
  }
}
