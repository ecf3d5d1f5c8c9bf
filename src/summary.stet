// Figures about a plan, in words, for the screen and the cut list.
import ./plan { Plan }

// Such as "2 sheets + 1 leftover".
pub fn stock_used(plan: Plan) -> Text {
  whole = plan.whole_sheet_count()
  sheets = whole.with_noun("sheet", "sheets")
  leftovers = (plan.sheets.size - whole).with_noun("leftover", "leftovers")
  if whole == plan.sheets.size {
    sheets
  } else if whole == 0 {
    leftovers
  } else {
    "{sheets} + {leftovers}"
  }
}

// How much of the stock that's used ends up as neither a panel nor an offcut, to the nearest
// percent.
pub fn waste_percent(plan: Plan) -> Int {
  total = plan.stock_area()
  if total == 0 { return 0 }
  kept = plan.sawings.sum(sawing => sawing.wanted.sum(piece => piece.area()))
  Int(((total - kept) * 100 + total / 2) / total)
}

pub fn one_line(plan: Plan) -> Text {
  offcuts = plan.all_offcuts().size.with_noun("offcut", "offcuts")
  "{stock_used(plan)}, {offcuts}, {waste_percent(plan)}% waste"
}
