// Figures about a plan, in words, for the screen and the cut list.
import ./plan { Plan }

// Such as "2 sheets + 1 leftover".
pub fn stock_used(plan: Plan) -> Text {
  whole = plan.whole_sheet_count()
  sheets = whole.with_noun("sheet", "sheets")
  leftovers = (plan.sheets.size - whole).with_noun("leftover", "leftovers")
  if whole == plan.sheets.size {
    sheets
  } else if whole == 0 {
    leftovers
  } else {
    "{sheets} + {leftovers}"
  }
}

// How much of the stock that's used ends up as neither a panel nor an offcut, to the nearest
// percent.
pub fn waste_percent(plan: Plan) -> Int {
  total = plan.stock_area()
  if total == 0 { return 0 }
  kept = plan.sawings.sum(sawing => sawing.wanted.sum(piece => piece.area()))
  Int(((total - kept) * 100 + total / 2) / total)
}

pub fn one_line(plan: Plan) -> Text { "{stock_used(plan)}, {what_is_left(plan)}" }

// Counts any leftovers after the sheets, as in "2+1 sheets".
pub fn short_line(plan: Plan) -> Text {
  whole = plan.whole_sheet_count()
  if whole == 0 or whole == plan.sheets.size { return one_line(plan) }
  "{whole}+{plan.sheets.size - whole} sheets, {what_is_left(plan)}"
}

fn what_is_left(plan: Plan) -> Text {
  "{plan.all_offcuts().size.with_noun("offcut", "offcuts")}, {waste_percent(plan)}% waste"
}
