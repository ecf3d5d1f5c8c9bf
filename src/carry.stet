// A panel that the user has picked up. It's no part of the plan until it's put down, so it can pass
// over places where it couldn't stay.
import ./arrange { Refusal }
import ./geometry { Axis }
import ./job { allows }
import ./layout { Panel, Placement, SheetId, unused_sheet }
import ./length { Length, Side }
import ./plan { Plan }

// It's always within the sheet and clear of its trim, and never against its grain.
pub type Carry { pub readonly sheet: SheetId, pub readonly placement: Placement }
  claim every pub method { is_same_panel(@placement, old @placement) }

// Wherever it has got to, it's the same panel, and it's pinned only if it was.
pub spec fn is_same_panel(now: Placement, was: Placement) -> Bool {
  now.panel == was.panel and now.is_pinned == was.is_pinned
}

// It's this panel, and it's pinned only if the plan has it pinned.
pub spec fn is_taken_from(plan: Plan, panel: Panel, carried: Placement) -> Bool {
  carried.panel == panel
    and carried.is_pinned == (plan.find(panel) is some((_, was)) and was.is_pinned)
}

// What would come of putting it down: the panels that would make way, or a refusal.
pub type Outlook = fits(List<Panel>) | refused(Refusal)

// The sheets that a panel can be carried to: those in use, and one unused sheet of each kind.
pub fn destinations(plan: Plan) -> List<SheetId> {
  var sheets = plan.sheets.map(sheet => sheet.id)
  for stock in 0..plan.job.stock.size {
    if unused_sheet(plan.job, plan.sheets, stock) is some(unused) { sheets.push(unused) }
  }

  sheets
}

// A panel that isn't placed starts in the corner of the first sheet that would hold it, if any
// would.
pub fn pick_up(plan: Plan, panel: Panel) -> Carry? {
  claim if result is some(held) { is_taken_from(plan, panel, held.placement) }

  if plan.find(panel) is some((index, placement)) {
    return Carry { sheet: plan.sheets[index].id, placement }
  }

  in_corner = Placement { panel, x: 0, y: 0, is_turned: false }
  destinations(plan).filter_map(sheet => onto(plan, sheet, in_corner)).first()
}

// The placement, turned and pulled in from the edges as far as this sheet requires.
fn onto(plan: Plan, sheet: SheetId, placement: Placement) -> Carry? {
  claim if result is some(held) { is_same_panel(held.placement, placement) }

  part = plan.job.parts[placement.panel.part]
  bounds = sheet.usable(plan.job)
  if not plan.job.stock[sheet.stock].can_hold(part, plan.job.settings) { return none }
  is_turned = placement.is_turned == part.fits_lying(bounds, placement.is_turned)
  shape = part.rect(0, 0, is_turned)
  x = placement.x.clamp(bounds.left, bounds.right - shape.length())
  y = placement.y.clamp(bounds.top, bounds.bottom - shape.width())
  Carry { sheet, placement: Placement { ..placement, x, y, is_turned } }
}

pub fn Carry.turn(edit self, plan: Plan) fails Refusal {
  part = plan.job.parts[@placement.panel.part]
  turned = Placement { ..@placement, is_turned: not @placement.is_turned }
  if not allows(part.grain, turned.is_turned) { fail Refusal.against_grain }
  if not part.fits_lying(@sheet.usable(plan.job), turned.is_turned) { fail Refusal.off_the_sheet }
  self = onto(plan, @sheet, turned) else panic("it fits")
}

// Goes on to the next sheet that would hold it, in either direction.
pub fn Carry.change_sheet(edit self, plan: Plan, is_forward: Bool) {
  choices = destinations(plan).filter_map(sheet => onto(plan, sheet, @placement))
  at = choices.find_where(choice => choice.sheet == @sheet) else panic("its own sheet holds it")
  self = choices[(at + if is_forward { 1 } else { -1 }).floor_mod(choices.size)]
}

// Moves to the next multiple of `step`, but stops short at the sheet's edge or trim, or a blade's
// width from a neighbor. With no `step`, it goes all the way to such a stop.
pub fn Carry.slide(edit self, plan: Plan, axis: Axis, is_forward: Bool, step: Side?) {
  job = plan.job
  rect = @placement.rect(job)
  (now, size) = (rect.start(axis), rect.end(axis) - rect.start(axis))
  bounds = @sheet.usable(job)
  (first, furthest) = (bounds.start(axis), bounds.end(axis) - size)

  var stops: List<Int> = [first, furthest]
  for neighbor in arrange.neighbors(plan, @sheet, @placement.panel) {
    stops.push(neighbor.rect(job).end(axis) + job.settings.kerf)
    stops.push(neighbor.rect(job).start(axis) - job.settings.kerf - size)
  }

  if step is some(size_of_step) {
    stops.push((now / size_of_step + 1) * size_of_step)
    stops.push((now - 1).floor_div(size_of_step) * size_of_step)
  }

  stops.retain(
    stop => first <= stop <= furthest and if is_forward { stop > now } else { stop < now }
  )
  nearest: Length = stops.min_by(stop => (stop - now).abs()) else return
  if axis is :x { @placement.x = nearest } else { @placement.y = nearest }
}

pub fn Carry.outlook(self, plan: Plan) -> Outlook {
  staying = arrange.make_room(plan, @sheet, @placement) catch reason { return :refused(reason) }
  kept = Set.of(staying.map(placement => placement.panel))
  others = arrange.neighbors(plan, @sheet, @placement.panel).map(placement => placement.panel)
  :fits(others.filter(panel => not kept.has(panel)))
}
