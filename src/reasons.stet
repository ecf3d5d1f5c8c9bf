// Says why a part's panels aren't placed.
import printf { replace_control_chars }
import ./fill
import ./geometry { Rect }
import ./guillotine
import ./job { Job, Part }
import ./layout { Panel, Placement, Sheet, is_called_for, is_placed, labels }
import ./plan { Plan }

pub type Reason =
  | no_stock
  | no_stock_of(material: Text)
  | too_large(material: Text)
  | only_without_trim
  | only_against_grain
  | not_packed  // there's room, as there can be in a job file that was edited by hand
  // a repack may help if another sheet would have room with its unpinned panels lifted
  | pins_in_the_way(pins: List<Panel>, repack_may_help: Bool)
  // with the pins on the sheets that are large enough, which may not help
  | stock_is_full(List<Panel>)

// The unplaced panels of one part.
pub data Shortfall { part: Size, panels: List<Panel>, reason: Reason }

pub fn Reason.pins(self) -> [Panel] {
  match self {
    :pins_in_the_way(pins, _) | :stock_is_full(pins) => pins
    :no_stock
      | :no_stock_of(_)
      | :too_large(_)
      | :only_without_trim
      | :only_against_grain
      | :not_packed => []
  }
}

// Any pins after the first `max_pins` are only counted.
pub fn Reason.message(self, max_pins: Size = Size.largest()) -> Text {
  match self {
    :no_stock => "there's no stock yet"
    :no_stock_of("") => "it has no material"
    :no_stock_of(material) => "no stock of {replace_control_chars(material)}"
    :too_large("") => "larger than any stock"
    :too_large(material) => "larger than any stock of {replace_control_chars(material)}"
    :only_without_trim => "would fit only without the edge trim"
    :only_against_grain => "would fit only against its grain"
    :not_packed => "there's room, so repack"
    :pins_in_the_way(pins, repack_may_help) => {
      verb = if pins.size == 1 { "is" } else { "are" }
      advice = if repack_may_help { "repack, unpin or add stock" } else { "unpin or add stock" }
      "pinned {list_pins(pins, max_pins)} {verb} in the way: {advice}"
    }
    :stock_is_full([]) => "no room left: repack or add stock"
    :stock_is_full(pins) =>
      "no room left around pinned {list_pins(pins, max_pins)}: repack, unpin or add stock"
  }
}

fn list_pins(pins: [Panel], max_pins: Size) -> Text {
  if pins.size <= max_pins { return labels(pins) }
  "{labels(pins[..max_pins])} and {(pins.size - max_pins).with_noun("more pin", "more pins")}"
}

pub fn shortfalls(plan: Plan) -> List<Shortfall> {
  // No panel goes missing: each that isn't on a sheet is listed under its own part, and no other
  // is.
  claim every panel: Panel {
    (is_called_for(plan.job, panel) and not is_placed(plan.sheets, panel))
      == any shortfall in result { shortfall.panels.has(panel) }
  }

  claim every shortfall in result { shortfall.panels.all(panel => panel.part == shortfall.part) }

  plan.unplaced()
    .group_by(panel => panel.part)
    .map((part, panels) => { Shortfall { part, panels, reason: reason_for(plan, part) } })
}

fn reason_for(plan: Plan, index: Size) -> Reason {
  job = plan.job
  part = job.parts[index]
  if job.stock.is_empty() { return :no_stock }
  on_hand = job.stock.filter(stock => stock.material == part.material)
  if on_hand.is_empty() { return :no_stock_of(part.material) }
  if not on_hand.any(stock => part.fits(stock.usable(job.settings))) {
    if on_hand.any(stock => part.fits(stock.rect())) { return :only_without_trim }
    any_way = Part { ..part, grain: :either }
    return if on_hand.any(stock => any_way.fits(stock.usable(job.settings))) {
      :only_against_grain
    } else {
      :too_large(part.material)
    }
  }

  large_enough = plan.sheets.filter(sheet => job.stock[sheet.id.stock].can_hold(part, job.settings))
  if fill.fresh_sheet(job, plan.sheets, part) is not none
      or large_enough.any(sheet => has_room(job, part, sheet, sheet.placements)) {
    return :not_packed
  }

  // No repack can put the part on a sheet where the pins alone leave no room for it.
  blocked = large_enough.filter(sheet => not has_room(job, part, sheet, sheet.pins()))
  if not blocked.is_empty() {
    in_the_way = blocked.flat_map(sheet => pins_in_the_way(job, part, sheet))
    return :pins_in_the_way(in_the_way.map(pin => pin.panel), blocked.size < large_enough.size)
  }

  :stock_is_full(large_enough.flat_map(sheet => sheet.pins()).map(pin => pin.panel))
}

fn has_room(job: Job, part: Part, sheet: Sheet, placements: [Placement]) -> Bool {
  not fill.gaps_for(job, part, sheet.id, placements).is_empty()
}

// For a sheet whose pins alone leave no room for the part, returns the smallest one that it would
// be enough to release, or else enough of them, with none to spare.
//
// This runs after every change. Finding a clear space is much quicker than `has_room`, which also
// asks whether it could be sawn out, so that comes last.
fn pins_in_the_way(job: Job, part: Part, sheet: Sheet) -> List<Placement> {
  pins = sheet.pins()
  in_rows = pins.sorted_by(pin => (pin.y, pin.x))
  candidates = each_clearing_a_space(job, part, [sheet.id.usable(job)], in_rows)
  for pin in candidates.sorted_by(pin => (pin.rect(job).area(), pin.panel.part, pin.panel.number)) {
    if has_room(job, part, sheet, pins.filter(other => other != pin)) { return [pin] }
  }

  (harmless, blocking) = divide_pins(job, part, sheet, _ => true)
  if has_room(job, part, sheet, harmless) { return blocking }
  divide_pins(job, part, sheet, kept => has_room(job, part, sheet, kept)).1
}

// What's left of the spaces around these pins, where it's large enough for the part.
fn spaces_left(job: Job, part: Part, spaces: [Rect], pins: [Placement]) -> List<Rect> {
  rects = pins.map(pin => pin.rect(job))
  guillotine.empty_spaces(spaces, rects, job.settings.kerf, space => part.fits(space))
}

// The pins whose release alone would leave one of the spaces large enough for the part.
fn each_clearing_a_space(
  job: Job,
  part: Part,
  spaces: [Rect],
  pins: [Placement],
) -> List<Placement> {
  if spaces.is_empty() { return [] }
  if pins.size <= 1 { return copy pins }
  (first, second) = (pins[..pins.size / 2], pins[pins.size / 2..])
  each_clearing_a_space(job, part, spaces_left(job, part, spaces, second), first)
    + each_clearing_a_space(job, part, spaces_left(job, part, spaces, first), second)
}

// Keeps each pin in turn if that leaves a space for the part, and `can_stay` accepts those kept so
// far. Returns the pins that were kept, and the rest.
fn divide_pins(
  job: Job,
  part: Part,
  sheet: Sheet,
  can_stay: fn([Placement]) -> Bool,
) -> (List<Placement>, List<Placement>) {
  var spaces: List<Rect> = [sheet.id.usable(job)]
  var harmless = List<Placement>(), blocking = List<Placement>()
  for pin in sheet.pins() {
    harmless.push(pin)
    left = spaces_left(job, part, spaces, [pin])
    if not left.is_empty() and can_stay(harmless) {
      spaces = left
    } else {
      blocking.push(harmless.remove(harmless.size - 1))
    }
  }

  (harmless, blocking)
}
