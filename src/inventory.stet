// The stock that there will be once a job is cut. It's always worked out afresh from the stock that
// the job started with, so no number of saves can add an offcut twice.
import ./geometry { Rect }
import ./job { Count, Stock }
import ./plan { Plan }

// `sheet` is a position in the plan.
pub data Offcut { sheet: Size, rect: Rect, stock: Stock }

// How many sheets of this row of stock the plan doesn't touch.
pub fn unused_count(plan: Plan, index: Size) -> Int {
  plan.job.stock[index].count - plan.sheets.count(sheet => sheet.id.stock == index)
}

pub fn offcuts(plan: Plan) -> List<Offcut> {
  var found = List<Offcut>()
  for index, sheet in plan.sheets {
    name = "{plan.job.stock[sheet.id.stock].name.trim_suffix(" offcut")} offcut"
    for rect in plan.offcuts(index) {
      // The length stays the side along the grain, even if it's the shorter one.
      stock = Stock { name, length: rect.length(), width: rect.width(), count: 1, kind: :leftover }
      found.push(Offcut { sheet: index, rect, stock })
    }
  }

  found
}

pub fn stock_left(plan: Plan) -> List<Stock> {
  var left = List<Stock>()
  for index, stock in plan.job.stock {
    if Count.of(unused_count(plan, index)) is some(count) { left.push(Stock { ..stock, count }) }
  }

  left + offcuts(plan).map(offcut => offcut.stock)
}
