// What to buy. It's always worked out afresh from a plan, and is never part of the job's stock.
import printf { replace_control_chars }
import ./fill
import ./job { Job, max_count }
import ./layout { Panel }
import ./plan { Plan }
import ./reasons { Shortfall }

// So many more sheets for the row of stock at this position.
pub data Purchase { stock: Size, count: Size }

pub fn Purchase.material(self, job: Job) -> Str { job.stock[@stock].material }

pub fn Purchase.size(self, job: Job) -> Text {
  job.settings.unit.show_size(job.stock[@stock].length, job.stock[@stock].width)
}

pub fn Purchase.message(self, job: Job) -> Text {
  material = replace_control_chars(@material(job))
  of_what = if material.is_empty() { "" } else { " of {material}" }
  "Buy {@count.with_noun("sheet", "sheets")}{of_what}, {@size(job)}"
}

// There's at most one for each material, in their order. `shortfalls` are the plan's.
pub fn purchases(plan: Plan, shortfalls: [Shortfall]) -> List<Purchase> {
  plan.job.materials().filter_map(material => {
    stock = try row_to_buy(plan.job, material)
    count = count_to_buy(plan, stock, shortfalls)
    if count == 0 { none } else { Purchase { stock, count } }
  })
}

// If this is true of the shortfalls of two plans for one job, they have the same purchases.
pub fn is_same_shortage(now: [Shortfall], was: [Shortfall]) -> Bool {
  have_no_room(now)
    and have_no_room(was)
    and now.flat_map(shortfall => shortfall.panels) == was.flat_map(shortfall => shortfall.panels)
}

fn have_no_room(shortfalls: [Shortfall]) -> Bool {
  shortfalls.all(shortfall => shortfall.reason is not :not_packed)
}

// The material's largest row of whole sheets, or the earliest of those that tie.
fn row_to_buy(job: Job, material: Str) -> Size? {
  List
    .filled_by(job.stock.size, index => index)
    .filter(index => job.stock[index].material == material and job.stock[index].kind is :sheet)
    .min_by(index => -job.stock[index].rect().area())
}

fn count_to_buy(plan: Plan, stock: Size, shortfalls: [Shortfall]) -> Size {
  row = plan.job.stock[stock]
  fitting =
    shortfalls.filter(shortfall => row.can_hold(plan.job.parts[shortfall.part], plan.job.settings))
  panels = fitting.flat_map(shortfall => shortfall.panels)
  if have_no_room(fitting) { return fill.sheets_needed(plan.job, stock, panels) }

  // In a job file that was edited by hand, some panels may have room on the stock that's there. The
  // edit that adds the sheets would use that too, so this tries the edit itself.
  if left_after_adding(plan, stock, 0).is_empty() { return 0 }
  counts = List.filled_by(min(panels.size, max_count - row.count), count => count)
  added = counts.partition_point(count => not left_after_adding(plan, stock, count).is_empty())

  // Any that are still left need more than the row can have.
  added + fill.sheets_needed(plan.job, stock, left_after_adding(plan, stock, added))
}

// The panels that fit this row's sheets, but wouldn't be placed by adding so many.
fn left_after_adding(plan: Plan, stock: Size, count: Size) -> List<Panel> {
  var job = plan.job
  job.stock[stock].count += count
  fill.complete(job, plan.sheets)
    .unplaced()
    .filter(panel => job.stock[stock].can_hold(job.parts[panel.part], job.settings))
}
