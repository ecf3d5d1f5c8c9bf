// Where the panels lie. Anyone can propose a layout, and src/plan.stet decides whether it can be
// sawn.
import json { Json }
import ./geometry { Rect }
import ./job { Count, Job, part_letter }
import ./length { Length }

// One of a part's panels, such as the second door. `part` is a position in the job's parts.
pub data Panel { part: Size, number: Count }

// One of the sheets in a row of stock. It keeps its number for as long as it has a pin, since the
// user has chosen that very sheet for its figure.
pub data SheetId { stock: Size, number: Count }

pub data Placement { panel: Panel, x: Length, y: Length, is_turned: Bool, is_pinned: Bool = false }
pub data Sheet { id: SheetId, placements: List<Placement> }

pub Sheet is Json

pub fn Panel.label(self) -> Text { "{part_letter(@part)}{@number}" }

pub fn labels(panels: [Panel]) -> Text { panels.map(panel => panel.label()).join(", ") }

pub fn SheetId.title(self, job: Job) -> Text { "{job.stock[@stock].name} #{@number}" }
pub fn SheetId.rect(self, job: Job) -> Rect { job.stock[@stock].rect() }
pub fn SheetId.usable(self, job: Job) -> Rect { job.stock[@stock].usable(job.settings) }

pub fn SheetId.material(self, job: Job) -> Str { job.stock[@stock].material }

pub fn Placement.rect(self, job: Job) -> Rect { job.parts[@panel.part].rect(@x, @y, @is_turned) }

pub fn Sheet.rects(self, job: Job) -> List<Rect> {
  @placements.map(placement => placement.rect(job))
}

pub fn Sheet.pins(self) -> List<Placement> { @placements.filter(placement => placement.is_pinned) }

pub fn sheets_of(job: Job, sheets: [Sheet], material: Str) -> List<Sheet> {
  claim every id: SheetId, placement: Placement {
    lies_on(result, id, placement)
      == (is_made_of(job, id, material) and lies_on(sheets, id, placement))
  }

  sheets.filter(sheet => sheet.id.material(job) == material)
}

pub fn placed_panels(sheets: [Sheet]) -> List<Panel> {
  sheets.flat_map(sheet => sheet.placements.map(placement => placement.panel))
}

// The job's panels that aren't on any of these sheets, in order.
pub fn unplaced_panels(job: Job, sheets: [Sheet]) -> List<Panel> {
  claim every panel: Panel {
    result.has(panel) == (is_called_for(job, panel) and not is_placed(sheets, panel))
  }

  placed = Set.of(placed_panels(sheets))
  var unplaced = List<Panel>()
  for index, part in job.parts {
    for number in 1..=part.quantity {
      invariant every panel: Panel {
        unplaced.has(panel)
          == ((panel.part < index or (panel.part == index and panel.number < number))
            and is_called_for(job, panel)
            and not placed.has(panel))
      }

      panel = Panel { part: index, number }
      if not placed.has(panel) { unplaced.push(panel) }
    }
  }

  unplaced
}

// The first sheet in this row of stock that isn't among `sheets`, if the row has one.
pub fn unused_sheet(job: Job, sheets: [Sheet], stock: Size) -> SheetId? {
  var is_used = List.filled(job.stock[stock].count, false)
  for sheet in sheets {
    if sheet.id.stock == stock { is_used[sheet.id.number - 1] = true }
  }

  SheetId { stock, number: 1 + try is_used.find(false) }
}

// Sheets are shown and printed one material after another, as the stock first lists them. Those of
// one material keep their order, and any that isn't in stock goes last.
pub fn sort_by_material<T: Equal + Owned>(
  job: Job,
  edit sheets: List<T>,
  id_of: pure fn(T) -> SheetId,
) {
  claim every sheet: T { sheets.has(sheet) == (old sheets).has(sheet) }

  materials = job.materials()
  ranks = job.stock.map(stock => materials.find(stock.material) else panic("the job has it"))
  sheets.sort_by(sheet => ranks.get(id_of(sheet).stock) else ranks.size)
}

pub spec fn is_made_of(job: Job, id: SheetId, material: Str) -> Bool {
  job.stock.get(id.stock) is some(stock) and stock.material == material
}

pub spec fn is_called_for(job: Job, panel: Panel) -> Bool {
  job.parts.get(panel.part) is some(part) and panel.number <= part.quantity
}

pub spec fn is_placed(sheets: [Sheet], panel: Panel) -> Bool {
  any sheet in sheets { sheet.placements.any(placement => placement.panel == panel) }
}

// The panel is on that very sheet, at that spot and that way round, and is pinned or not as it
// says.
pub spec fn lies_on(sheets: [Sheet], id: SheetId, placement: Placement) -> Bool {
  any sheet in sheets { sheet.id == id and sheet.placements.has(placement) }
}

// Each panel in `earlier` is just as it was.
pub spec fn has_panels_of(sheets: [Sheet], earlier: [Sheet]) -> Bool {
  every was in earlier {
    every placement in was.placements { lies_on(sheets, was.id, placement) }
  }
}

// Each panel that's pinned in `earlier` is just as it was.
pub spec fn has_pins_of(sheets: [Sheet], earlier: [Sheet]) -> Bool {
  every was in earlier {
    every placement in was.placements {
      if placement.is_pinned { lies_on(sheets, was.id, placement) }
    }
  }
}

// No panel has been pinned or unpinned, and no pin has moved.
pub spec fn has_same_pins(sheets: [Sheet], earlier: [Sheet]) -> Bool {
  has_pins_of(sheets, earlier) and has_pins_of(earlier, sheets)
}

// No other panel has been pinned or unpinned, and no other pin has moved.
pub spec fn has_same_pins_except(sheets: [Sheet], earlier: [Sheet], panel: Panel) -> Bool {
  every id: SheetId, pin: Placement {
    if pin.is_pinned and pin.panel != panel {
      lies_on(sheets, id, pin) == lies_on(earlier, id, pin)
    }
  }
}
