// Figures about a plan, in words, for the screen and the cut list.
import ./plan { Plan }
import ./score { StockUsed }

// Such as "2 sheets + 1 leftover".
fn in_words(used: StockUsed) -> Text {
  sheets = used.sheets.with_noun("sheet", "sheets")
  leftovers = used.leftovers.with_noun("leftover", "leftovers")
  if used.leftovers == 0 {
    sheets
  } else if used.sheets == 0 {
    leftovers
  } else {
    "{sheets} + {leftovers}"
  }
}

// How much of the stock that's used ends up as neither a panel nor an offcut, to the nearest
// percent.
pub fn waste_percent(plan: Plan) -> Int {
  total = plan.stock_used().area
  if total == 0 { return 0 }
  kept = plan.sawings.sum(sawing => sawing.wanted.sum(piece => piece.area()))
  Int(((total - kept) * 100 + total / 2) / total)
}

pub fn one_line(plan: Plan) -> Text { "{in_words(plan.stock_used())}, {what_is_left(plan)}" }

// Counts any leftovers after the sheets, as in "2+1 sheets".
pub fn short_line(plan: Plan) -> Text {
  used = plan.stock_used()
  if used.sheets == 0 or used.leftovers == 0 { return one_line(plan) }
  "{used.sheets}+{used.leftovers} sheets, {what_is_left(plan)}"
}

fn what_is_left(plan: Plan) -> Text {
  "{plan.all_offcuts().size.with_noun("offcut", "offcuts")}, {waste_percent(plan)}% waste"
}
