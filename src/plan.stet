// A job with a layout that can be sawn. The screen, the cut list and the saved job all come from a
// Plan, and `Plan.of` is the only way to make one.
import ./geometry { Rect }
import ./guillotine
import ./job { Job, Part, allows }
import ./layout { Panel, Placement, Sheet, has_same_pins, placed_panels, unplaced_panels }
import ./length { millimeter }
import ./saw { Sawing }
import ./score { Cost, Score, StockUsed }

// `sawings[i]` frees the panels of `sheets[i]`, in the same order, and then its offcuts.
pub type Plan {
  pub readonly job: Job,
  pub readonly sheets: List<Sheet>,
  pub readonly sawings: List<Sawing>,
}
  // Every sheet is one that's on hand, and has cuts that free its panels at their full size.
  claim @sawings.size == @sheets.size
  claim every i in 0..@sheets.size { is_cut_by(@job, @sheets[i], @sawings[i]) }

  // No panel lies on another material.
  claim every sheet in @sheets { is_one_material(@job, sheet) }

  // No panel or offcut has any wood from a whole sheet's trim.
  claim every i in 0..@sheets.size { is_clear_of_trim(@job, @sheets[i], @sawings[i]) }

  // No sheet is used twice, and no panel is cut twice.
  claim has_no_repeats(@sheets.map(sheet => sheet.id))
  claim has_no_repeats(placed_panels(@sheets))

pub table Flaw   | message: Str {
  unknown_sheet  | "it uses a sheet that isn't in stock"
  unknown_panel  | "it has a panel that isn't in the parts list"
  repeated       | "it has a sheet or a panel twice"
  against_grain  | "a panel lies against its grain"
  wrong_material | "a panel lies on another material"
  cannot_be_sawn | "a sheet can't be sawn with edge-to-edge cuts"
  in_the_trim    | "a panel lies in a sheet's edge trim"
}

// Leaves out any sheet that has nothing on it.
pub fn Plan.of(job: Job, proposed: [Sheet]) -> Plan fails Flaw {
  claim if succeeds {
    result.job == job and result.sheets == proposed.filter(sheet => sheet.placements.size > 0)
  }

  sheets = proposed.filter(sheet => sheet.placements.size > 0)
  if not (are_distinct(sheets.map(sheet => sheet.id)) and are_distinct(placed_panels(sheets))) {
    fail Flaw.repeated
  }

  var sawings = List<Sawing>()
  for sheet in sheets { sawings.push(saw_sheet(job, sheet)) }
  Plan { job, sheets, sawings }
}

// A plan with nothing placed.
pub fn Plan.empty(job: Job) -> Plan { Plan { job, sheets: [], sawings: [] } }

fn are_distinct<T: Key + Copy + Owned>(items: [T]) -> Bool {
  claim if result { has_no_repeats(items) }

  var seen = Set<T>()
  for item in items {
    if seen.has(item) { return false }
    seen.add(item)
  }

  true
}

fn saw_sheet(job: Job, sheet: Sheet) -> Sawing fails Flaw {
  claim if succeeds {
    is_cut_by(job, sheet, result)
      and is_one_material(job, sheet)
      and is_clear_of_trim(job, sheet, result)
  }

  stock = job.stock.get(sheet.id.stock) else fail Flaw.unknown_sheet
  if sheet.id.number > stock.count { fail Flaw.unknown_sheet }
  for placement in sheet.placements {
    part = job.parts.get(placement.panel.part) else fail Flaw.unknown_panel
    if placement.panel.number > part.quantity { fail Flaw.unknown_panel }
    if not allows(part.grain, placement.is_turned) { fail Flaw.against_grain }
    if part.material != stock.material { fail Flaw.wrong_material }
  }

  // The cuts start from the whole sheet, so the trim comes off like any other scrap.
  (rects, usable) = (sheet.rects(job), stock.usable(job.settings))
  sawing = guillotine.find_sawing(
    stock.rect(),
    job.settings.kerf,
    rects + find_offcuts(job, usable, rects),
  ) else fail Flaw.cannot_be_sawn
  if not sawing.wanted.all(piece => usable.contains(piece)) { fail Flaw.in_the_trim }
  sawing
}

// Takes the largest offcut that's worth keeping, then the largest that's left, and so on.
fn find_offcuts(job: Job, bounds: Rect, rects: [Rect]) -> List<Rect> {
  guillotine.divide_free_wood(
    bounds,
    rects,
    job.settings.kerf,
    gap => job.settings.is_worth_keeping(gap),
    guillotine.largest,
  )
}

// The offcuts of the sheet at this position, largest first.
pub fn Plan.offcuts(self, sheet: Size) -> [Rect] {
  @sawings[sheet].wanted[@sheets[sheet].placements.size..]
}

pub fn Plan.all_offcuts(self) -> List<Rect> {
  var all = List<Rect>()
  for sheet in 0..@sheets.size { all.extend(@offcuts(sheet)) }
  all
}

pub fn Plan.unplaced(self) -> List<Panel> { unplaced_panels(@job, @sheets) }

// The sheets that have pins, with nothing else on them.
pub fn Plan.pinned_sheets(self) -> List<Sheet> {
  claim has_same_pins(result, @sheets)
  claim every sheet in result {
    sheet.placements.size > 0 and sheet.placements.all(placement => placement.is_pinned)
  }

  @sheets
    .map(sheet => Sheet { id: sheet.id, placements: sheet.pins() })
    .filter(sheet => sheet.placements.size > 0)
}

pub fn Plan.stock_used(self) -> StockUsed { @stock_used_where(_ => true) }

pub fn Plan.stock_used_of(self, material: Str) -> StockUsed {
  @stock_used_where(each => each == material)
}

fn Plan.stock_used_where(self, is_counted: fn(Str) -> Bool) -> StockUsed {
  var used = StockUsed {}
  for sheet in @sheets {
    row = @job.stock[sheet.id.stock]
    if is_counted(row.material) { used.add(row) }
  }

  used
}

pub fn Plan.score(self) -> Score { @score_where(_ => true) }

// The score that this material would have as a job of its own.
pub fn Plan.score_of(self, material: Str) -> Score { @score_where(each => each == material) }

fn Plan.score_where(self, is_counted: fn(Str) -> Bool) -> Score {
  var unplaced_area = @job.parts
    .filter(part => is_counted(part.material))
    .sum(part => part.area() * i128(part.quantity))
  var offcuts = List<Rect>()
  for index, sheet in @sheets {
    if not is_counted(sheet.id.material(@job)) { continue }
    unplaced_area -= sheet.rects(@job).sum(rect => rect.area())
    offcuts.extend(@offcuts(index))
  }

  // Squaring makes one offcut worth more than its two halves.
  square_millimeter = i128(millimeter * millimeter)
  worth = offcuts.map(offcut => offcut.area() / square_millimeter).sum(area => area * area)
  Score {
    cost: Cost { unplaced_area, stock: @stock_used_where(is_counted) },
    offcut_penalty: -worth,
  }
}

// Returns the position of the panel's sheet, and where it lies there.
pub fn Plan.find(self, panel: Panel) -> (Size, Placement)? {
  claim if result is some((index, placement)) {
    index < @sheets.size and @sheets[index].placements.has(placement) and placement.panel == panel
  } else {
    not layout.is_placed(@sheets, panel)
  }

  for index, sheet in @sheets {
    if sheet.placements.first_where(placement => placement.panel == panel) is some(placement) {
      return (index, placement)
    }
  }

  none
}

spec fn has_no_repeats<T: Exact>(items: [T]) -> Bool {
  every i in 0..items.size {
    every j in 0..i { items[i] != items[j] }
  }
}

spec fn is_one_material(job: Job, sheet: Sheet) -> Bool {
  stock = job.stock.get(sheet.id.stock) else return false
  every placement in sheet.placements {
    job.parts.get(placement.panel.part) is some(part) and part.material == stock.material
  }
}

spec fn is_clear_of_trim(job: Job, sheet: Sheet, sawing: Sawing) -> Bool {
  stock = job.stock.get(sheet.id.stock) else return false
  stock.kind is :leftover or every piece in sawing.wanted {
    piece.left >= job.settings.trim
      and piece.top >= job.settings.trim
      and stock.length - piece.right >= job.settings.trim
      and stock.width - piece.bottom >= job.settings.trim
  }
}

spec fn is_cut_by(job: Job, sheet: Sheet, sawing: Sawing) -> Bool {
  job.stock.get(sheet.id.stock) is some(stock)
    and sheet.id.number <= stock.count
    and sawing.sheet == Rect { left: 0, top: 0, right: stock.length, bottom: stock.width }
    and sawing.kerf == job.settings.kerf
    and sawing.wanted.size >= sheet.placements.size
    and every i in 0..sheet.placements.size {
      is_as_ordered(job, sheet.placements[i], sawing.wanted[i])
    }
}

// The piece of wood is a panel that the job calls for, where the layout has it, with the right size
// and the right side along the grain.
spec fn is_as_ordered(job: Job, placement: Placement, piece: Rect) -> Bool {
  part = job.parts.get(placement.panel.part) else return false
  along_grain = piece.right - piece.left
  across_grain = piece.bottom - piece.top
  is_lengthwise = along_grain == part.length and across_grain == part.width
  is_widthwise = along_grain == part.width and across_grain == part.length
  placement.panel.number <= part.quantity
    and piece.left == placement.x
    and piece.top == placement.y
    and match part.grain {
      :lengthwise => is_lengthwise
      :widthwise => is_widthwise
      :either => is_lengthwise or is_widthwise
    }
}
