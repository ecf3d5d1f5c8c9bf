// Says why a part's panels aren't placed.
import ./fill
import ./job { Job, Part, Stock }
import ./layout { Panel, Placement, Sheet, is_called_for, is_placed, labels }
import ./plan { Plan }
import ./search

pub type Reason =
  | no_stock
  | too_large
  | only_against_grain
  | not_packed  // there's room, as there can be in a job file that was edited by hand
  // a repack may help if another sheet would have room with its unpinned panels lifted
  | pins_in_the_way(pins: List<Panel>, repack_may_help: Bool)
  // with the pins on the sheets that are large enough, which may not help
  | stock_is_full(List<Panel>)

// The unplaced panels of one part.
pub data Shortfall { part: Size, panels: List<Panel>, reason: Reason }

pub fn Reason.pins(self) -> [Panel] {
  match self {
    :pins_in_the_way(pins, _) | :stock_is_full(pins) => pins
    :no_stock | :too_large | :only_against_grain | :not_packed => []
  }
}

// Any pins after the first `max_pins` are only counted.
pub fn Reason.message(self, max_pins: Size = Size.largest()) -> Text {
  match self {
    :no_stock => "there's no stock yet"
    :too_large => "larger than any stock"
    :only_against_grain => "would fit only against its grain"
    :not_packed => "there's room, so repack"
    :pins_in_the_way(pins, repack_may_help) => {
      verb = if pins.size == 1 { "is" } else { "are" }
      advice = if repack_may_help { ": repack or unpin" } else { "" }
      "pinned {list_pins(pins, max_pins)} {verb} in the way{advice}"
    }
    :stock_is_full([]) => "no room left: repack or add stock"
    :stock_is_full(pins) =>
      "no room left around pinned {list_pins(pins, max_pins)}: repack, unpin or add stock"
  }
}

fn list_pins(pins: [Panel], max_pins: Size) -> Text {
  if pins.size <= max_pins { return labels(pins) }
  "{labels(pins[..max_pins])} and {(pins.size - max_pins).with_noun("more pin", "more pins")}"
}

pub fn shortfalls(plan: Plan) -> List<Shortfall> {
  // No panel goes missing: each that isn't on a sheet is listed under its own part, and no other
  // is.
  claim every panel: Panel {
    (is_called_for(plan.job, panel) and not is_placed(plan.sheets, panel))
      == any shortfall in result { shortfall.panels.has(panel) }
  }

  claim every shortfall in result { shortfall.panels.all(panel => panel.part == shortfall.part) }

  plan.unplaced()
    .group_by(panel => panel.part)
    .map((part, panels) => { Shortfall { part, panels, reason: reason_for(plan, part) } })
}

fn reason_for(plan: Plan, index: Size) -> Reason {
  job = plan.job
  part = job.parts[index]
  if job.stock.is_empty() { return :no_stock }
  if not job.stock.any(stock => part.fits(stock.rect())) {
    any_way = Part { ..part, grain: :either }
    return if job.stock.any(stock => any_way.fits(stock.rect())) {
      :only_against_grain
    } else {
      :too_large
    }
  }

  large_enough = plan.sheets.filter(sheet => part.fits(sheet.id.rect(job)))
  if fill.fresh_sheet(job, plan.sheets, part) is not none
      or large_enough.any(sheet => has_room(job, part, sheet, sheet.placements)) {
    return :not_packed
  }

  // No repack can put the part on a sheet where the pins alone leave no room for it.
  blocked = large_enough.filter(sheet => not has_room(job, part, sheet, sheet.pins()))
  in_the_way = blocked.flat_map(sheet => pins_in_the_way(job, index, sheet))
  if not in_the_way.is_empty() {
    return :pins_in_the_way(in_the_way.map(pin => pin.panel), blocked.size < large_enough.size)
  }

  :stock_is_full(large_enough.flat_map(sheet => sheet.pins()).map(pin => pin.panel))
}

fn has_room(job: Job, part: Part, sheet: Sheet, placements: [Placement]) -> Bool {
  not fill.gaps_for(job, part, sheet.id, placements).is_empty()
}

// For a sheet whose pins alone leave no room for the part, returns ones that it would be enough to
// release, with none to spare.
fn pins_in_the_way(job: Job, index: Size, sheet: Sheet) -> List<Placement> {
  part = job.parts[index]
  pins = sheet.pins()

  // If no other spot for the pinned panels would help, then it's more stock that's needed.
  if not would_fit_unpinned(job, index, sheet) { return [] }

  var harmless = List<Placement>(), blocking = List<Placement>()
  for pin in pins {
    harmless.push(pin)
    if not has_room(job, part, sheet, harmless) {
      blocking.push(harmless.remove(harmless.size - 1))
    }
  }

  blocking
}

// This runs after every change, so it's only a quick look.
const effort = 50_000

// Whether a search can fit the sheet's pinned panels anywhere on it, along with one more of the
// part.
fn would_fit_unpinned(job: Job, index: Size, sheet: Sheet) -> Bool {
  indexes = sheet.pins().map(pin => pin.panel.part) + [index]
  parts = indexes.map(each => Part { ..job.parts[each], quantity: 1 })
  if parts.sum(part => part.area()) > sheet.id.rect(job).area() { return false }

  trial = Job {
    settings: job.settings,
    parts,
    stock: [Stock { ..job.stock[sheet.id.stock], count: 1 }],
  }

  search.pack(trial, [], 0, effort).sum(packed => packed.placements.size) == parts.size
}
