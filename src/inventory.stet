// The stock that there will be once a job is cut. It's always worked out afresh from the stock that
// the job started with, so no number of saves can add an offcut twice.
import ./geometry { Rect }
import ./job { Count, Stock }
import ./plan { Plan }

// `sheet` is a position in the plan.
pub data Offcut { sheet: Size, rect: Rect, stock: Stock }

// The stock table has the stock on hand, and then the job's offcuts.
pub type StockRow = on_hand(Stock) | offcut(Offcut)

pub fn row_count(plan: Plan) -> Size { plan.job.stock.size + plan.all_offcuts().size }

// `found` are the plan's offcuts, which are too slow to work out for every row.
pub fn row_at(plan: Plan, found: [Offcut], index: Size) -> StockRow? {
  if plan.job.stock.get(index) is some(stock) { return :on_hand(stock) }
  :offcut(try found.get(index - plan.job.stock.size))
}

pub fn StockRow.stock(self) -> read Stock {
  match self {
    :on_hand(stock) => stock
    :offcut(offcut) => offcut.stock
  }
}

// How many sheets of this row of stock the plan doesn't touch.
pub fn unused_count(plan: Plan, index: Size) -> Int {
  require index < plan.job.stock.size
  claim result >= 0

  spec taken = plan.sheets.filter(sheet => sheet.id.stock == index)
  proof pigeonhole_in_range(taken, sheet => sheet.id.number, 1, plan.job.stock[index].count + 1)
  plan.job.stock[index].count - plan.sheets.count(sheet => sheet.id.stock == index)
}

pub fn offcuts(plan: Plan) -> List<Offcut> {
  // They're the pieces that the cuts free besides the panels, each once.
  claim result.map(offcut => offcut.rect) == spare_pieces(plan, plan.sheets.size)

  // Each is one leftover of just that size, with its length along the grain.
  claim every offcut in result {
    offcut.stock.length == offcut.rect.right - offcut.rect.left
      and offcut.stock.width == offcut.rect.bottom - offcut.rect.top
      and offcut.stock.count == 1
      and offcut.stock.kind is :leftover
  }

  // Each is the material of the sheet that it's cut from.
  claim every offcut in result { is_cut_from_its_material(plan, offcut) }

  var found = List<Offcut>()
  for index, sheet in plan.sheets {
    source = plan.job.stock[sheet.id.stock]
    name = "{source.name.trim_suffix(" offcut")} offcut"
    for done, rect in plan.offcuts(index) {
      invariant found.map(offcut => offcut.rect)
        == spare_pieces(plan, index) + plan.offcuts(index)[..done]

      // The length stays the side along the grain, even if it's the shorter one.
      stock = Stock {
        name,
        length: rect.length(),
        width: rect.width(),
        count: 1,
        kind: :leftover,
        material: source.material,
      }

      found.push(Offcut { sheet: index, rect, stock })
    }
  }

  found
}

pub fn stock_left(plan: Plan) -> List<Stock> {
  // For each name, size, kind and material of stock, the count goes down by the sheets that are cut
  // up, and up by the offcuts.
  claim every sort: Stock {
    total(result, sort)
      == total(plan.job.stock, sort)
        - used(plan, plan.job.stock.size, sort)
        + offcuts(plan).count(offcut => is_alike(offcut.stock, sort))
  }

  var left = List<Stock>()
  for index, stock in plan.job.stock {
    invariant every sort: Stock {
      total(left, sort) == total(plan.job.stock[..index], sort) - used(plan, index, sort)
    }

    if Count.of(unused_count(plan, index)) is some(count) { left.push(Stock { ..stock, count }) }
  }

  left + offcuts(plan).map(offcut => offcut.stock)
}

// What's sawn from this many of the plan's sheets, apart from panels and scrap.
pub spec fn spare_pieces(plan: Plan, count: Int) -> [Rect] {
  (some(sheet), some(sawing)) =
    (plan.sheets.get(count - 1), plan.sawings.get(count - 1)) else return []
  spare_pieces(plan, count - 1) + sawing.wanted[sheet.placements.size..]
}

pub spec fn is_cut_from_its_material(plan: Plan, offcut: Offcut) -> Bool {
  (some(sheet), some(sawing)) =
    (plan.sheets.get(offcut.sheet), plan.sawings.get(offcut.sheet)) else return false
  sawing.wanted.has(offcut.rect)
    and plan.job.stock.get(sheet.id.stock) is some(source)
    and offcut.stock.material == source.material
}

pub spec fn is_alike(a: Stock, b: Stock) -> Bool {
  a.name == b.name
    and a.length == b.length
    and a.width == b.width
    and a.kind == b.kind
    and a.material == b.material
}

pub spec fn total(rows: [Stock], sort: Stock) -> Int {
  rows.sum(row => if is_alike(row, sort) { row.count } else { 0 })
}

// How many of the plan's sheets are of this sort, from the first `rows` rows of stock.
pub spec fn used(plan: Plan, rows: Int, sort: Stock) -> Int {
  row = plan.job.stock.get(rows - 1) else return 0
  used(plan, rows - 1, sort)
    + if is_alike(row, sort) { plan.sheets.count(sheet => sheet.id.stock == rows - 1) } else { 0 }
}
