// Short ways to write jobs and layouts in tests. Sizes are in inches, and the blade is 1 in wide.
import ./job { Count, Grain, Job, Part, Settings, Stock, StockKind }
import ./layout { Panel, Placement, Sheet, SheetId }
import ./length { inch }

pub fn part(length: Int, width: Int, quantity: Count = 1, grain: Grain = :lengthwise) -> Part {
  Part { name: "Part", length: length * inch, width: width * inch, quantity, grain }
}

pub fn stock(length: Int, width: Int, count: Count = 1, kind: StockKind = :sheet) -> Stock {
  Stock { name: "Ply", length: length * inch, width: width * inch, count, kind }
}

pub fn job_of(take parts: List<Part>, take on_hand: List<Stock>) -> Job {
  settings = Settings {
    unit: :inches,
    kerf: inch,
    offcut_length: 12 * inch,
    offcut_width: 4 * inch,
  }

  Job { settings, parts, stock: on_hand }
}

pub fn placed(index: Size, number: Count, x: Int, y: Int, is_pinned: Bool = false) -> Placement {
  Placement {
    panel: Panel { part: index, number },
    x: x * inch,
    y: y * inch,
    is_turned: false,
    is_pinned,
  }
}

// A sheet from the first row of stock.
pub fn sheet_of(take placements: List<Placement>, number: Count = 1) -> Sheet {
  Sheet { id: SheetId { stock: 0, number }, placements }
}
