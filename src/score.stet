// What makes one layout better than another. Each record is compared a field at a time, from the
// first, and lower is better.
import ./job { Stock }

// The stock that a layout cuts into. `area` is of all of it, untrimmed.
pub data StockUsed { sheets: Size = 0, leftovers: Size = 0, area: i128 = 0 }

// What comes before any offcut, both in a finished layout and in each step of the search.
pub data Cost { unplaced_area: i128, stock: StockUsed }

// `offcut_penalty` is lower for larger offcuts.
pub data Score { cost: Cost, offcut_penalty: i128 }

StockUsed is Ordered
Cost is Ordered
Score is Ordered

// Counts one piece from this row.
pub fn StockUsed.add(edit self, row: Stock) {
  match row.kind {
    :sheet => @sheets += 1
    :leftover => @leftovers += 1
  }

  @area += row.rect().area()
}
