// Repacks everything that isn't pinned.
import ./fill
import ./layout { Sheet, has_pins_of }
import ./plan { Plan }
import ./search

const search_count = 3

// With this effort, a small job takes about half a second.
pub const full_effort = 12_000_000

// Returns the best of several searches. Another `seed` may find another layout.
pub fn repack(plan: Plan, seed: Size, effort: Size) -> Plan {
  claim result.job == plan.job
  claim has_pins_of(result.sheets, plan.sheets) and has_pins_of(plan.sheets, result.sheets)

  job = plan.job
  pinned = plan.pinned_sheets()

  // A larger job gets longer, up to as long as someone would wait at the keyboard.
  scale = (job.parts.sum(part => part.quantity) / 30).clamp(1, 4)
  found = List.filled_by(search_count, index => {
    fill.complete(job, search.pack(job, pinned, seed * search_count + index, effort * scale))
  })

  best = found.min_by(candidate => candidate.score()) else panic("there was a search")
  if not (keeps_pins(best.sheets, plan.sheets) and keeps_pins(plan.sheets, best.sheets)) {
    panic("the search changed a pin")
  }

  best
}

fn keeps_pins(sheets: [Sheet], earlier: [Sheet]) -> Bool {
  claim if result { has_pins_of(sheets, earlier) }

  earlier.all(was => was.placements.all(placement => {
    not placement.is_pinned
      or sheets.any(sheet => sheet.id == was.id and sheet.placements.has(placement))
  }))
}
