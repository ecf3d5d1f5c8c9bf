// Short ways to write jobs and layouts in tests. Sizes and positions are in inches, but a blade or
// a trim is a Length, such as `inch / 4`. any_plan.tests has the generated ones.
import ./fill
import ./geometry { Rect }
import ./job { Count, Grain, Job, Part, Settings, Stock, StockKind }
import ./layout { Panel, Placement, Sheet, SheetId }
import ./length { Length, inch, parse }
import ./plan { Plan }
import ./sample

pub fn part(length: Int, width: Int, quantity: Count = 1, grain: Grain = :lengthwise) -> Part {
  Part { name: "Part", length: length * inch, width: width * inch, quantity, grain }
}

pub fn stock(length: Int, width: Int, count: Count = 1, kind: StockKind = :sheet) -> Stock {
  Stock { name: "Ply", length: length * inch, width: width * inch, count, kind }
}

// A job in inches, with the usual smallest offcut. Unless it's given another, its blade is 1 in
// wide, which keeps the sums easy.
pub fn job_of(
  take parts: List<Part>,
  take on_hand: List<Stock>,
  kerf: Length = inch,
  trim: Length = 0,
) -> Job {
  settings = Settings {
    unit: :inches,
    kerf,
    offcut_length: 12 * inch,
    offcut_width: 4 * inch,
    trim,
  }

  Job { settings, parts, stock: on_hand }
}

pub const thin_blade = inch / 8

pub const maple = "3/4 maple"
pub const birch = "1/4 birch"

pub fn part_in(material: Str, length: Int, width: Int, quantity: Count = 1) -> Part {
  Part { ..part(length, width, quantity), material }
}

pub fn stock_in(
  material: Str,
  length: Int,
  width: Int,
  count: Count = 1,
  kind: StockKind = :sheet,
) -> Stock {
  Stock { ..stock(length, width, count, kind), material }
}

// Two maple sides and a birch back, which one sheet would have room for.
pub fn sides_and_back() -> Job {
  job_of(
    [
      Part { ..part_in(maple, 30, 20, 2), name: "Side" },
      Part { ..part_in(birch, 30, 20), name: "Back" },
    ],
    [stock_in(maple, 96, 48, 2), stock_in(birch, 96, 48, 2)],
    thin_blade,
  )
}

// Each part after the pinned door is left off for another reason.
pub fn short_five_ways() -> Plan {
  job = job_of(
    [
      Part { ..part_in(maple, 30, 20), name: "Door" },
      Part { ..part_in(maple, 80, 24), name: "Top" },
      Part { ..part_in(birch, 50, 40, 2), name: "Back" },
      Part { ..part_in(birch, 80, 24), name: "Tall back" },
      Part { ..part_in("walnut", 20, 3), name: "Trim" },
      Part { ..part(20, 3), name: "Cleat" },
    ],
    [stock_in(maple, 96, 48), stock_in(birch, 60, 60)],
    thin_blade,
  )
  fill.complete(job, [sheet_of([placed(0, 1, 33, 14, is_pinned: true)])])
}

// The sample job in maple and again in birch, with the maple leftover listed last.
pub fn sample_twice() -> Job {
  once = sample.cabinets()
  [sheets, leftover] = once.stock else panic("it has two rows of stock")
  Job {
    settings: once.settings,
    parts: once.parts.map(row => Part { ..row, material: maple })
      + once.parts.map(row => Part { ..row, material: birch }),
    stock: [
      Stock { ..sheets, material: maple },
      Stock { ..sheets, material: birch },
      Stock { ..leftover, material: birch },
      Stock { ..leftover, material: maple },
    ],
  }
}

// For sizes such as 95 9/16.
pub fn part_sized(length: Str, width: Str, quantity: Count = 1) -> Part {
  Part { ..part(1, 1, quantity), length: inches(length), width: inches(width) }
}

pub fn inches(text: Str) -> Length {
  parse(text, :inches) catch _ { panic("it isn't a length") }
}

// The same job with another trim.
pub fn trimmed(job: Job, trim: Length) -> Job {
  Job { ..job, settings: Settings { ..job.settings, trim } }
}

// What the trim leaves of a sheet in this row. It's for models, so it doesn't ask `Stock.usable`.
pub fn wood_of(job: Job, index: Size) -> Rect {
  (row, trim) = (job.stock[index], job.settings.trim)
  match row.kind {
    :sheet => Rect.at(trim, trim, row.length - 2 * trim, row.width - 2 * trim)
    :leftover => Rect.at(0, 0, row.length, row.width)
  }
}

pub fn placed(index: Size, number: Count, x: Int, y: Int, is_pinned: Bool = false) -> Placement {
  Placement {
    panel: Panel { part: index, number },
    x: x * inch,
    y: y * inch,
    is_turned: false,
    is_pinned,
  }
}

// A sheet from the first row of stock.
pub fn sheet_of(take placements: List<Placement>, number: Count = 1) -> Sheet {
  Sheet { id: SheetId { stock: 0, number }, placements }
}
