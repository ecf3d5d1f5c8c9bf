// Repacks everything that isn't pinned.
import ./fill
import ./layout { has_same_pins }
import ./plan { Plan }
import ./search

const search_count = 3

// With this effort, a small job takes about half a second.
pub const full_effort = 12_000_000

// Returns the best of several searches. Another `seed` may find another layout.
pub fn repack(plan: Plan, seed: Size, effort: Size) -> Plan {
  require effort <= full_effort
  claim result.job == plan.job
  claim has_same_pins(result.sheets, plan.sheets)

  // A proof would have to show that every layout which the search proposes can be sawn.
  tested claim never panics

  // A larger job gets longer, up to as long as someone would wait at the keyboard.
  scale = (plan.job.parts.sum(part => part.quantity) / 30).clamp(1, 4)
  var found = List<Plan>()
  for index in 0..search_count {
    found.push(search_once(plan, seed * search_count + index, effort * scale))
  }

  found.min_by(candidate => candidate.score()) else panic("there was a search")
}

fn search_once(plan: Plan, seed: Int, effort: Size) -> Plan {
  claim result.job == plan.job and has_same_pins(result.sheets, plan.sheets)

  fill.complete(plan.job, search.pack(plan.job, plan.pinned_sheets(), seed, effort))
}
