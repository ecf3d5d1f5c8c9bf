// Repacks everything that isn't pinned.
import parallel
import ./fill
import ./layout { Sheet }
import ./plan { Plan }
import ./search

// About a third of a second for each search.
pub const full_effort = 24_000_000

// Returns the best of several searches. Another `seed` may find another layout.
pub fn repack(plan: Plan, seed: Size, effort: Size) -> Plan {
  claim result.job == plan.job
  claim has_pins_of(result.sheets, plan.sheets) and has_pins_of(plan.sheets, result.sheets)

  job = plan.job
  pinned = plan.pinned_sheets()
  found = parallel.map([0, 1, 2, 3], index => {
    fill.complete(job, search.pack(job, pinned, seed * 4 + index, effort))
  })

  best = found.min_by(candidate => candidate.score()) else panic("there were four searches")
  if not (keeps_pins(best.sheets, plan.sheets) and keeps_pins(plan.sheets, best.sheets)) {
    panic("the search changed a pin")
  }

  best
}

fn keeps_pins(sheets: [Sheet], earlier: [Sheet]) -> Bool {
  claim if result { has_pins_of(sheets, earlier) }

  earlier.all(was => was.placements.all(placement => {
    not placement.is_pinned
      or sheets.any(sheet => sheet.id == was.id and sheet.placements.has(placement))
  }))
}

// Each panel that's pinned in `earlier` is pinned on the same sheet, at the same spot and the same
// way round.
pub spec fn has_pins_of(sheets: [Sheet], earlier: [Sheet]) -> Bool {
  every was in earlier {
    every placement in was.placements {
      if placement.is_pinned {
        any sheet in sheets { sheet.id == was.id and sheet.placements.has(placement) }
      }
    }
  }
}
