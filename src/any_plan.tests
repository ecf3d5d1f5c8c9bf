// Generated jobs, in either unit, with any blade, trim and sizes of stock. Generated plans are
// those jobs as a user would leave them, with panels that have been moved, turned, pinned and
// repacked.
import ./arrange
import ./carry
import ./fill
import ./helpers { birch, maple, wood_of }
import ./job { Grain, Job, Part, Settings, Stock, StockKind }
import ./layout { Panel, Placement, SheetId }
import ./length { Unit, inch, millimeter }
import ./plan { Plan }
import ./repack { repack }

// Sizes are whole numbers of ticks, so that exact fits are common. The last two rulers are for
// sizes that were typed in one unit and are shown, rounded, in the other.
pub table Ruler | unit: Unit   | tick: Int       | real_blade: Int {
  inches        | :inches      | inch            | inch / 8
  sixteenths    | :inches      | 17 * inch / 16  | 98 * inch / 1000
  millimeters   | :millimeters | 25 * millimeter | 3 * millimeter
  decimals      | :millimeters | 25_050_000      | 2_400_000
  as_inches     | :inches      | 25 * millimeter | 3 * millimeter
  as_metric     | :millimeters | 65 * inch / 64  | inch / 8
}

pub type Blade = real | one_tick | three_ticks | knife

// A thin trim is less than a real blade. The widest could be an offcut, and leaves nothing of a
// small sheet.
pub type Trim = untrimmed | thin | one_tick | ten_ticks

type PartSide = Int where 1 <= it <= 60
type StockSide = Int where 3 <= it <= 96
type OffcutSide = Int where 1 <= it <= 24
type Few = Int where 1 <= it <= 4
type Twelfths = Int where 0 <= it <= 12

pub data PartRow { length: PartSide, width: PartSide, quantity: Few, grain: Grain }
pub data StockRow { length: StockSide, width: StockSide, count: Few, kind: StockKind }

// It has up to six parts, which may not fit, and up to three rows of stock, which may run out.
pub data AnyJob {
  ruler: Ruler,
  blade: Blade,
  trim: Trim,
  smallest_offcut: (OffcutSide, OffcutSide),
  parts: List<PartRow>,
  stock: StockRow?,  // none stands for one full sheet, so that most jobs have room for something
  more_stock: List<StockRow>,
}

// Like the arrow keys' smallest step, it can be measured in the job's unit.
fn fine_step(unit: Unit) -> Int {
  if unit is :inches { inch / 16 } else { millimeter }
}

// Each row of stock has a name of its own, such as "Ply 0". A test that needs some parts passes
// `first_parts`.
pub fn AnyJob.job(self, first_parts: [PartRow] = []) -> Job {
  tick = @ruler.tick
  kerf = match @blade {
    :real => @ruler.real_blade
    :one_tick => tick
    :three_ticks => 3 * tick
    :knife => 0
  }

  trim = match @trim {
    :untrimmed => 0
    :thin => fine_step(@ruler.unit)
    :one_tick => tick
    :ten_ticks => 10 * tick
  }

  (offcut_length, offcut_width) = (@smallest_offcut.0 * tick, @smallest_offcut.1 * tick)
  var job = Job {
    settings: Settings { unit: @ruler.unit, kerf, offcut_length, offcut_width, trim },
  }

  for row in (first_parts + @parts[..]).first_items(6) {
    PartRow { length, width, quantity, grain } = row
    job.parts.push(Part {
      name: "Part",
      length: length * tick,
      width: width * tick,
      quantity,
      grain,
    })
  }

  first_stock = @stock else StockRow { length: 96, width: 48, count: 1, kind: :sheet }
  for index, row in [first_stock] + @more_stock.first_items(2) {
    StockRow { length, width, count, kind } = row
    job.stock.push(Stock {
      name: "Ply {index}",
      length: length * tick,
      width: width * tick,
      count,
      kind,
    })
  }

  job
}

// A panel that's put down some way across and down a sheet. The numbers count round the choices.
pub data AnyDrop {
  part: u8,
  number: u8,
  sheet: u8,
  across: Twelfths,
  down: Twelfths,
  is_turned: Bool,
  is_pinned: Bool,
  ignores_trim: Bool,
}

// It's never against the grain, but it may hang over the sheet's edge, or land in the trim or on a
// pin.
pub fn AnyDrop.target(self, plan: Plan) -> (SheetId, Placement) {
  (job, sheets) = (plan.job, carry.destinations(plan))
  index = @part % job.parts.size
  part = job.parts[index]
  sheet = sheets[@sheet % sheets.size]
  is_turned = if part.grain is :either { @is_turned } else { part.grain is :widthwise }
  bounds = if @ignores_trim { sheet.rect(job) } else { wood_of(job, sheet.stock) }
  (shape, step) = (part.rect(0, 0, is_turned), fine_step(job.settings.unit))
  placement = Placement {
    panel: Panel { part: index, number: 1 + @number % part.quantity },
    x: bounds.left + along(bounds.length() - shape.length(), @across, step),
    y: bounds.top + along(bounds.width() - shape.width(), @down, step),
    is_turned,
    is_pinned: @is_pinned,
  }

  (sheet, placement)
}

// A drop that the program refuses leaves the plan as it was.
pub fn AnyDrop.apply(self, plan: Plan) -> Plan {
  (sheet, placement) = @target(plan)
  arrange.put_down(plan, sheet, placement) catch _ { plan }
}

fn along(room: Int, twelfths: Twelfths, step: Int) -> Int {
  if room <= 0 { 0 } else if twelfths == 12 { room } else { room * twelfths / 12 / step * step }
}

pub data AnyPlan {
  job: AnyJob,
  first_parts: [PartRow; 2],
  drops: [AnyDrop; 3],
  is_repacked: Bool,
  later_drops: List<AnyDrop>,
}

pub fn AnyPlan.plan(self) -> Plan { @arrange(@job.job(@first_parts)) }

fn AnyPlan.arrange(self, job: Job) -> Plan {
  var plan = fill.complete(job, [])
  for drop in @drops { plan = drop.apply(plan) }

  if @is_repacked { plan = repack(plan, 0, 1000) }
  for drop in @later_drops.first_items(6) { plan = drop.apply(plan) }

  plan
}

pub table Wood | material: Str {
  maple        | "3/4 maple"
  birch        | "1/4 birch"
  blank        | ""
}

// A plan of up to three materials, whose rows come in any order. Some may have no parts or no
// stock.
pub data MixedPlan {
  drawn: AnyPlan,
  other: AnyJob,
  other_parts: [PartRow; 2],
  parts: [Wood; 12],
  stock: [Wood; 6],
}

pub fn MixedPlan.plan(self) -> Plan {
  var job = @drawn.job.job(@drawn.first_parts)
  other = AnyJob { ..@other, ruler: @drawn.job.ruler }.job(@other_parts)
  job.parts.extend(other.parts)
  job.stock.extend(other.stock)
  for index, edit part in job.parts { part.material = @parts[index].material }
  for index, edit stock in job.stock { stock.material = @stock[index].material }
  @drawn.arrange(job)
}

// One material's share of a plan, as a job of its own.
pub fn alone(plan: Plan, material: Str) -> Plan {
  job = plan.job
  var sheets = plan.sheets.filter(sheet => job.stock[sheet.id.stock].material == material)
  for edit sheet in sheets {
    sheet.id.stock = job.stock[..sheet.id.stock].count(stock => stock.material == material)
    for edit placement in sheet.placements {
      placement.panel.part =
        job.parts[..placement.panel.part].count(part => part.material == material)
    }
  }

  Plan.of(job.only(material), sheets) catch flaw { panic("its share is no plan: {flaw.message}") }
}
