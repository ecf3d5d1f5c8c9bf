// Puts unplaced panels wherever there's room, without moving any other.
import ./geometry { Rect }
import ./guillotine
import ./job { Job, Part }
import ./layout {
  Panel, Placement, Sheet, SheetId, has_panels_of, has_pins_of, unplaced_panels, unused_sheet,
}
import ./plan { Plan }

// Makes a plan of sheets that are known to be sawable, with every panel on it that there's room
// for.
pub fn complete(job: Job, take sheets: List<Sheet>) -> Plan {
  claim result.job == job

  // It moves nothing, and pins nothing.
  claim has_panels_of(result.sheets, old sheets)
  claim has_pins_of(old sheets, result.sheets)

  sheets.retain(sheet => sheet.placements.size > 0)
  for panels in largest_part_first(job, unplaced_panels(job, sheets)) {
    invariant has_panels_of(sheets, old sheets) and has_pins_of(old sheets, sheets)

    place_all(job, edit sheets, job.parts[panels[0].part], panels.reversed())
  }

  put_in_order(job, edit sheets)
  Plan.of(job, sheets) catch flaw { panic("a layout went wrong: {flaw.message}") }
}

// How many sheets of this row `complete` would start for these panels, if the row never ran out and
// no other sheet had room.
pub fn sheets_needed(job: Job, stock: Size, panels: [Panel]) -> Size {
  require panels.all(panel => job.stock[stock].can_hold(job.parts[panel.part], job.settings))

  var sheets = List<Sheet>()
  for group in largest_part_first(job, panels) {
    part = job.parts[group[0].part]
    var waiting = copy group
    for edit sheet in sheets { fill_sheet(job, edit sheet, part, edit waiting) }
    while not waiting.is_empty() {
      // They're only counted, and may be more than a row can number.
      var sheet = Sheet { id: SheetId { stock, number: 1 }, placements: [] }
      fill_sheet(job, edit sheet, part, edit waiting)
      sheets.push(sheet)
    }
  }

  sheets.size
}

fn largest_part_first(job: Job, panels: [Panel]) -> List<List<Panel>> {
  panels.group_by(panel => panel.part).values().sorted_by(group => -job.parts[group[0].part].area())
}

// One material comes after another. In a fixed order, two layouts that look the same are equal.
fn put_in_order(job: Job, edit sheets: List<Sheet>) {
  claim has_panels_of(sheets, old sheets) and has_panels_of(old sheets, sheets)

  sheets.sort_by(sheet => (sheet.id.stock, sheet.id.number))
  layout.sort_by_material(job, edit sheets, sheet => sheet.id)
  for edit sheet in sheets {
    sheet.placements.sort_by(placement => (placement.panel.part, placement.panel.number))
  }
}

// `waiting` holds panels of this one part, the first of them last.
fn place_all(job: Job, edit sheets: List<Sheet>, part: Part, take waiting: List<Panel>) {
  claim has_panels_of(sheets, old sheets) and has_pins_of(old sheets, sheets)

  for edit sheet in sheets { fill_sheet(job, edit sheet, part, edit waiting) }
  while not waiting.is_empty() and fresh_sheet(job, sheets, part) is some(id) {
    var sheet = Sheet { id, placements: [] }
    fill_sheet(job, edit sheet, part, edit waiting)
    sheets.push(sheet)
  }
}

// The unused sheet that's cheapest to start on: a leftover if one will do, and then the smallest.
pub fn fresh_sheet(job: Job, sheets: [Sheet], part: Part) -> SheetId? {
  var choices = List<SheetId>()
  for index, stock in job.stock {
    if stock.can_hold(part, job.settings) and unused_sheet(job, sheets, index) is some(id) {
      choices.push(id)
    }
  }

  choices.min_by(id => (job.stock[id.stock].kind is :sheet, id.rect(job).area()))
}

// The gaps that would hold the part, if these were the only panels on the sheet.
pub fn gaps_for(job: Job, part: Part, sheet: SheetId, placements: [Placement]) -> List<Rect> {
  if sheet.material(job) != part.material { return [] }
  rects = placements.map(placement => placement.rect(job))
  if rects.sum(rect => rect.area()) + part.area() > sheet.usable(job).area() { return [] }
  guillotine.gaps(sheet.usable(job), rects, job.settings.kerf, gap => part.fits(gap))
}

fn fill_sheet(job: Job, edit sheet: Sheet, part: Part, edit waiting: List<Panel>) {
  claim sheet.id == old sheet.id
  claim every placement in old sheet.placements { sheet.placements.has(placement) }
  claim every placement in sheet.placements {
    if placement.is_pinned { (old sheet.placements).has(placement) }
  }

  kerf = job.settings.kerf
  while not waiting.is_empty() {
    gap = gaps_for(job, part, sheet.id, sheet.placements).min_by(gap => gap.area()) else return
    is_turned = capacity(gap, part, true, kerf) > capacity(gap, part, false, kerf)
    shape = part.rect(0, 0, is_turned)
    for column in 0..how_many(shape.length(), gap.length(), kerf) {
      for row in 0..how_many(shape.width(), gap.width(), kerf) {
        panel = waiting.pop() else return
        x = gap.left + column * (shape.length() + kerf)
        y = gap.top + row * (shape.width() + kerf)
        sheet.placements.push(Placement { panel, x, y, is_turned })
      }
    }
  }
}

fn capacity(gap: Rect, part: Part, is_turned: Bool, kerf: Int) -> i128 {
  if not part.fits_lying(gap, is_turned) { return 0 }
  shape = part.rect(0, 0, is_turned)
  i128(how_many(shape.length(), gap.length(), kerf))
    * i128(how_many(shape.width(), gap.width(), kerf))
}

// The last one in a row needs no cut after it.
fn how_many(size: Int, room: Int, kerf: Int) -> Int { (room + kerf) / (size + kerf) }
